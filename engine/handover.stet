// Hands cue sheets and samples to the playing thread, without ever making it wait.
//
// Each buffer has a lock, and so does each of two sheets, but the player only takes locks that
// nobody else can be inside. It reads the *current* sheet, and the buffers that this sheet lists.
// Other threads write only the *spare* sheet, and buffers that the current one doesn't list. A
// sheet's sequel counts as part of it.
//
// One lock-free counter, the gauge, says which sheet is current:
// - The player adds 1 as it begins a block, and 1 as it ends it. It never has to try again.
// - Publishing adds 2, which swaps the sheets. That's a compare-and-swap, and it fails if the
//   player is inside a block, or has played one since the new sheet was planned.
//
// So half the gauge is the blocks played plus the sheets published. Each side knows its own share,
// and subtracts to learn the other's. And every published plan was made for exactly the block at
// which it takes effect, as if the threads had taken turns.

import serving
import ./order { Block }
import ./plan { max_buffers }
import ./sheet { Sequel, Sheet, Source }

const counters = serving.Counters.new(1)
const gauge = counters.id(0)

// What the player got for one block of the show.
pub type Output =
  | audio(Block)

  // A block was due, but wasn't ready. This is counted.
  | silence

  // The show is held, or the ordinary tracks have run out and a fixed one is waiting. This is
  // counted apart from silence.
  | dead_air

  // No track is left. This isn't counted, and a track that's added will play.
  | off_air

// These are defaults, since the player is called from the user's closure, which wouldn't see a
// `with` of ours. A list's first argument picks the element.
pub locked port Sheets = SheetSlot { post, source_at }
pub locked port Buffers = BufferSlot { resize, fill, copy_out }

default Sheets = List.filled(2, SheetSlot {})
default Buffers = List.filled(max_buffers, BufferSlot {})

type SheetSlot { sheet: Sheet = Sheet {}, sequel: Sequel? = none }

fn SheetSlot.post(edit self, _slot: Int, take sheet: Sheet, take sequel: Sequel?) {
  @sheet = sheet
  @sequel = sequel
}

fn SheetSlot.source_at(self, _slot: Int, time: Size) -> Source {
  if @sequel is some(sequel) and time >= sequel.start { return sequel.sheet.source_at(time) }
  @sheet.source_at(time)
}

// The label travels with the samples, so that the player reports what it really played.
type BufferSlot { block: Block = Block { track: 0, index: 0 }, samples: List<i16> = [] }

fn BufferSlot.resize(edit self, _buffer: Int, size: Size) { @samples = List.filled(size, i16(0)) }

fn BufferSlot.fill(edit self, _buffer: Int, block: Block, samples: [i16]) {
  @block = block
  @samples.copy_from(samples)
}

fn BufferSlot.copy_out(self, _buffer: Int, edit out: [i16]) -> Block {
  out.copy_from(@samples)
  @block
}

// The planning side. `origin` is where the gauge stood as this show began.
pub type Publisher { origin: Int, block_size: Size, published: Size = 0 }

// Sets the buffers aside for a new show, and makes `first` the current sheet.
pub fn Publisher.open(block_size: Size, take first: Sheet) -> Publisher {
  for buffer in 0..max_buffers {
    Buffers.resize(buffer, if buffer < first.dues.size { block_size } else { 0 })
  }

  Sheets.post(0, first, none)
  add_to_gauge(2)  // If the process has no counter to spare, this is the time to find out.
  Publisher { origin: ProcessCounters.count(gauge), block_size }
}

// Returns the first time that a new sheet could affect. A block that has begun counts as played.
pub fn Publisher.now(self) -> Size {
  (ProcessCounters.count(gauge) - @origin + 1) / 2 - @published
}

// Writes the spare sheet. Only one thread at a time may be between here and `publish`.
pub fn Publisher.prepare(self, take sheet: Sheet, take sequel: Sequel?) {
  Sheets.post((@published + 1) % 2, sheet, sequel)
}

// Makes the spare sheet current, if the player has played exactly `now` blocks.
pub fn Publisher.publish(edit self, now: Size) -> Bool {
  // The gauge only grows. So once it has reached `expected`, the limit tests that it's still there.
  expected = @origin + 2 * (now + @published)
  if ProcessCounters.count(gauge) != expected or not try_add_to_gauge(2, expected + 2) {
    return false
  }

  @published += 1
  true
}

// The playing side. A show has just one.
pub unique type Receiver {
  origin: Int,

  // The number of samples in a block.
  pub readonly block_size: Size,

  // The time of the next block, which is how many have been asked for.
  pub readonly now: Size = 0,
}

// Call this once for a show.
pub fn new_receiver(publisher: Publisher) -> Receiver {
  Receiver { origin: publisher.origin, block_size: publisher.block_size }
}

// Fills `out` with the show's next block, or with zeros if there isn't one ready. It never waits.
pub fn Receiver.next(edit self, edit out: [i16]) -> Output {
  require out.size == @block_size

  add_to_gauge(1)
  published = (ProcessCounters.count(gauge) - @origin) / 2 - @now
  output: Output = match Sheets.source_at(published % 2, @now) {
    :buffer(buffer) => :audio(Buffers.copy_out(buffer, edit out))
    :silence => :silence
    :dead_air => :dead_air
    :off_air => :off_air
  }

  add_to_gauge(1)
  @now += 1
  if output is not :audio(_) { out.fill(0) }
  output
}

// Returns a number that changes whenever a block is played or a sheet is published.
pub fn version() -> Int { ProcessCounters.count(gauge) }

fn add_to_gauge(amount: Int) {
  if not try_add_to_gauge(amount, Int.max_value()) { panic("the process is out of counters") }
}

fn try_add_to_gauge(amount: Int, limit: Int) -> Bool {
  if not ProcessCounters.take(gauge, amount, limit) { return false }
  ProcessCounters.keep(gauge, amount)  // Or the runtime would subtract it when this task ends.
  true
}
