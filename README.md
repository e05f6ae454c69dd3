# playout
This package plays a radio show whose presenter keeps changing the order of the songs while it's on
the air. It reads the audio ahead of time from your storage, however slow that is, so that the
thread that feeds the sound card never has to wait.

A *track* is a song or another recording, and is made of *blocks* that by default last 10 ms. The
*running order* lists the tracks to play. Your *player* thread asks for one block after another, and
your *presenter* thread edits the order. The package's *loader* threads keep a small, fixed set of
*buffers* filled with the blocks that are needed soonest. A block that isn't ready in time plays as
silence, and is counted. The show's time is the number of blocks that the player has asked for.

## Running a show
Run `stet add DIR radio/playout` in your project, where DIR is this folder. The package starts
threads, so then write `trusted` at the end of its line in your package.stet. Put this program in
src/main.stet, and run it with `stet run src/main.stet`.

```stet
import radio/playout { Edit, Player, Presenter, Settings, Storage, Track }
import radio/playout/simulated { SlowStorage }

fn main() {
  tracks = [Track { id: 1, blocks: 50 }, Track { id: 2, blocks: 50 }, Track { id: 3, blocks: 50 }]
  counts = with Storage = SlowStorage { latency: 15ms } {
    playout.run(Settings {}, tracks, play, present)
  }

  Console.print("{counts.played} blocks played, and {counts.silent} were silent")
}

// The playing thread. The show is over when this returns.
fn play(edit player: Player) {
  var samples = [i16(0); 480]
  while player.next(edit samples) is not :off_air {
    if Timer.sleep(10ms) is not :woke { return }  // Write the samples to a sound card here.
  }
}

// The presenter's thread. It starts along with the player's, so track 1 may not be on the air yet,
// and `:next` could put track 3 ahead of it. `:before(2)` is the same place either way.
fn present(presenter: Presenter) {
  news = Track { id: 9, blocks: 30 }
  for change in [Edit.move(3, :before(2)), :add(news, :at(80))] {
    _ = presenter.apply(change) catch refusal { Console.print("{refusal}") }
  }
}
```

It prints `160 blocks played, and 0 were silent`. Track 1 plays first, and then track 3, which loses
its last 20 blocks because the news begins at time 80. Track 2 follows the news, at time 110.

- `playout.run` starts the threads, and returns the show's counts once the player has returned. Call
  it from main's own task. The show begins when the buffers have filled, or after 2 seconds at most.
  That time is the *warm-up*, and `Settings` has its limit.
- `player.next` fills your samples with the next block, so call it at the pace of the audio. It
  returns `:audio(block)`, or `:silence` if the block wasn't ready. It returns `:dead_air` if a
  track is left but none is due yet, and `:off_air` if no track is left. In those three cases the
  samples are zeros.
- `presenter.apply` makes an edit between two blocks, and returns the time at which it took effect.
  An edit that's refused changes nothing.
- `presenter.status` lists the tracks in the order that they'll play, how much of each is ready, and
  the counts so far.
- `Storage` is the port that supplies the audio, and the example's plays made-up tunes. Yours needs
  one operation, `read(block, edit samples)`. Samples that it leaves alone are zeros.

A longer show is in demo/main.stet. Build it with `stet build demo/main.stet -o tmp/demo`, and run
tmp/demo to watch the buffers fill.

## Editing the order
| Edit | What it does |
|-|-|
| `:add(track, place)` | It adds a track. A place is `:next`, `:before(id)`, `:last` or `:at(time)`. |
| `:move(id, place)` | It moves a track that hasn't begun. |
| `:remove(id)` | It removes a track, even the one on the air. |
| `:start(id)` | It plays a track now, and drops the rest of the one on the air. |
| `:set_standby(id, on)` | It puts a track *on standby*, which keeps it ready to be started early. |
| `:hold(blocks)` | It stops the music while the presenter talks, for 0 to 2^32 - 1 blocks. |

**Fixed times.** A track that's placed `:at` a time is *fixed*, and begins at exactly that time. The
other tracks are *ordinary*. They play in order in the time that the fixed ones leave, and `:next`
and `:last` are places among them. One that's still playing at a fixed time is *cut* there, and the
rest of its blocks are *cut off*. Until then, edits can move or undo the cut. A fixed track becomes
ordinary if it's started, or moved to a place that isn't a time.

**Holds.** During a hold the player gets dead air. The song that was on the air is *held*, and
afterwards goes on from its next block, so the show carries on that much later. If no song is on the
air, the hold comes before the first one that's waiting. A new hold replaces what's left of the old
one, so `:hold(0)` ends it. Starting a track ends it too, and other edits leave it running. A hold
never stops or moves a fixed track, and a song that's still held at a fixed time is cut there.

## Keeping up with slow storage
**Early starts.** The next ordinary track, and any on standby, might be started early, and a held
song might go on at any moment. So the package *protects* the first 8 blocks of each such track,
which are its *opening*, and all that's left of a held song. It reads them as if they were to begin
8 blocks from now, unless they're due sooner. That distance is the *lead*, and the blocks that are
due within it are *about to play* and always come first.

The two numbers are the settings `openings.blocks` and `openings.lead`. Make each last at least two
reads. A lead that's less than the number of loaders counts as that number. With `n` tracks on
standby, `lead + blocks * (n + 2)` buffers have room for every opening, so the default of 48 allows
for three. A held song counts as one more while a fixed track is about to begin. With fewer buffers,
each opening is shorter. There can be up to 128 buffers.

**Choosing the loaders.** A read that begins early because its block is protected is a *guess*. At
most half of the loaders, rounded down but at least one, are on guesses at once. That's their
*share*, and the rest have to keep up alone. So divide the time of a read by that of a block, take
the next whole number above that, and double it. With 10 ms blocks, that's the default of 4 loaders
for 15 ms reads, 10 for 45 ms and 26 for 120 ms. More than 8 loaders raise the lead, so add buffers
to match.

**Failed reads.** A block whose read fails is read again after a wait, which grows with each
failure. It also gets a last try once it's about to play. NOTES.md has the exact rules.

**Limits.**
- If storage is slower than the show, listeners hear it until the buffers have drained, and then
  unbroken silence. A loader takes the block that's needed soonest even if it can't arrive in time.
- A read has no time limit, and is canceled only when its track leaves the order or the show ends.
  So one slow track can tie up every loader from when it's nearly due until it leaves.
- A lone loader may be on a guess, and the song on the air then has to wait for it.
- Storage that ignores being canceled keeps its loader. So does a call that blocks its thread, such
  as a plain read of a file on a stuck disk.

## What's proved
The proofs are about the running order and the choice of reads, one step at a time, and they stop
where the threads begin. They say which block is due and which is read next. They don't say that a
block is ready in time, or that `apply` ever gets its edit made.
- **Edits.** Each edit gives the order that it should. It's refused just when it names a missing
  track, repeats an id, would move, restart or go ahead of the track on the air, or has a bad time
  or a fixed track in its way. No track is in the order twice, and no waiting track is lost unless
  it's removed. The song on the air never jumps. However long an edit takes to work out, it gives
  the order that an instant edit would at the time that it takes effect.
- **Fixed times.** A fixed track has its exact time and its full length, unless an edit moves,
  starts or removes that very track. Ordinary tracks fill the time that's left, and are cut only
  where a fixed one begins.
- **Holds.** A hold is never refused, and lasts as long as was asked, unless another hold or a start
  ends it. No ordinary track plays during it, and a held song goes on exactly where it stopped.
- **Playing in order.** The player's instructions point only to a ready buffer that has the block
  that's due. They give silence only if no buffer has it ready, and dead air or off air just as
  described above. Every block that has passed, and wasn't off air, is counted once.
- **Soonest first.** Of the blocks that still have to be read, a free loader gets the one that's
  needed soonest, and is turned away only if no buffer can be spared. Protected blocks count as
  needed early, unless guesses have their share of the loaders, which they never exceed. A block
  that's about to play is read before any that plays after it, and is never given up for one, though
  it may have to wait for a loader.
- **Buffers.** No two buffers have the same block, and one that's being filled is neither played nor
  given to another loader. A block is given up only if no buffer is empty, it's the one that's
  needed last, and the new one is needed earlier. Otherwise it loses its buffer only when its time
  passes or its track leaves the order. A cut-off block is read only as a guess.
- **Failed and canceled reads.** A failed block that keeps its buffer waits as NOTES.md says, and is
  then read by need like any other. A read is marked as canceled just when its track leaves the
  order, and its block is then thrown away.

The compiler also checks that `player.next` doesn't sleep or call storage. Indexes, sums and the
size of the player's slice are checked at run time, as is that an edit was worked out from an order
that agrees with the buffers. The proofs say nothing of a call that fails such a check.

## What's only tested
Everything about threads is only tested. That includes that the player never spins or waits for a
lock, that the right samples play, that a slow edit takes effect promptly and at the time that it
reports, and that a canceled read is interrupted. So are the reason that a refusal gives, the
status, the totals of failed reads and of blocks given up, the end of the warm-up, and the advice
above on loaders and buffers.

Whole shows are simulated with news, holds and storage that's slow, stuck or failing. Random shows
are compared with a plain model of the rules, in simulation and on real threads. Other scripts
freeze threads inside their locks, edit orders of a million tracks, and build and run the example
above. `stet prove --thorough` runs the proofs, and `stet test --thorough --scripts` runs the tests.

## How it works
The loaders and the presenter take turns (engine/desk.stet) to change one *plan* (engine/plan.stet),
which has the running order (engine/order.stet) and says which block each buffer has. After each
change they publish a *sheet* that says when each ready buffer plays. The player reads only the
current sheet, which a lock-free counter selects, so it's always the other threads that wait or try
again (engine/handover.stet).

An edit is worked out before its turn is taken, so a slow one delays nobody else. If it's then too
late to make around a fixed time, it's *booked* for a block that's still to come
(engine/agenda.stet), and each sheet has a *sequel* that takes over at that block. It's proved that
the plan makes a booked edit at exactly its time unless it's taken back, and only tested that the
player follows.

On a four-core virtual machine, bench/main.stet finds that a block takes the player about 2 µs. An
edit takes about 40 µs among 100 tracks, and 2 ms among 100,000.

| To add a test of | Use |
|-|-|
| What listeners hear in a simulated show | `Show`, in checks/studio.tests |
| Each decision of the plan, against the model | `Judge`, in checks/rules.tests |
| Threads that race through random edits | `Trial`, in checks/witness.stet |
| Slow edits on real threads | `play_show`, in checks/bulletins.stet |

These share checks/random_edits.stet, which draws edits, and checks/replay.stet, which replays them
on the model. The model and the claims' definitions are kept apart from the code that they check.
