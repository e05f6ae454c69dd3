# playout
A radio playout engine. Give it a running order and your storage, and its loader threads keep a
small, fixed set of buffers filled with the blocks that are needed soonest, however often the
presenter reshuffles the show. The playing thread never waits for them. A block that isn't ready
plays as silence, and is counted. A track can be fixed at a time, so that the news is on the hour,
and the show can be held while the presenter talks.

## Using it
Add the package with `stet add DIR radio/playout`, where DIR is this folder. It starts threads and
uses a lock-free counter, so write `trusted` at the end of its line in your package.stet.

```stet
import radio/playout { Edit, Player, Presenter, Settings, Storage, Track }
import radio/playout/simulated { SlowStorage }

fn main() {
  tracks = [Track { id: 1, blocks: 50 }, Track { id: 2, blocks: 50 }, Track { id: 3, blocks: 50 }]
  counts = with Storage = SlowStorage { latency: 15ms } {
    playout.run(Settings {}, tracks, play, present)
  }

  Console.print("{counts.played} blocks played, and {counts.silent} were silent")
}

// The playing thread. The show is over when this returns.
fn play(edit player: Player) {
  var samples = [i16(0); 480]
  while player.next(edit samples) is not :off_air {
    if Timer.sleep(10ms) is not :woke { return }  // Write the samples to a sound card here.
  }
}

// The presenter's thread. It starts along with the player's, so track 1 may not be on the air yet,
// and `:next` could put track 3 ahead of it. `:before(2)` is the same place either way.
fn present(presenter: Presenter) {
  news = Track { id: 9, blocks: 30 }
  for change in [Edit.move(3, :before(2)), :add(news, :at(80))] {
    _ = presenter.apply(change) catch refusal { Console.print("{refusal}") }
  }
}
```

demo/main.stet is a longer show with the news in it, which draws the buffers as they're revised.
Build it with `stet build demo/main.stet -o tmp/demo`, and run tmp/demo.

| Call | What it does |
|-|-|
| `run(settings, tracks, play, present)` | Runs a show on its own threads. Call it from main's own task. |
| `player.next(edit samples)` | Gets the next block: `:audio(block)`, `:silence`, `:dead_air` or `:off_air`. These calls are the show's clock, so make them at the pace of the audio. |
| `presenter.apply(edit)` | Makes an edit between two blocks, and returns the time at which it took effect. |
| `presenter.status()` | Returns the tracks in the order that they'll play, the counts so far, and `hold_left`. Of each track it says whether it's fixed, how many blocks are cut off, and how many are ready. |
| `Storage.read(block, edit samples)` | The port that you provide. Samples that it leaves alone are zeros. `simulated` has a slow one with made-up tunes. |

An edit is `:add(track, place)`, `:move(id, place)`, `:remove(id)`, `:start(id)`,
`:set_standby(id, on)` or `:hold(blocks)`. A place is `:next`, `:before(id)`, `:last` or
`:at(time)`.

**Fixed times.** A track that's added or moved `:at` a time is *fixed*, and begins at exactly that
time, on the clock that `apply` returns. Until it's on the air it can be moved to another time, and
any other move, or a start, makes it *ordinary* again. Ordinary tracks keep their order, and `:next`
and `:last` are places among them. They play in the time that the fixed ones leave. One that's still
playing at a fixed time is cut there, and has then finished. Above, track 3 follows track 1, and
the news plays at times 80 to 109. So track 3 loses its last 20 blocks, and track 2 begins at 110.
Until a cut is reached, edits can move or undo it.

If the ordinary tracks run out while a fixed one is waiting, the player gets zeros and `:dead_air`,
which is counted apart from silence. `:off_air` means that no track is left.

After the other reasons, an edit is refused with `:bad_time(time)` if its time has passed when it
would take effect, or is 2^32 or more blocks after that. Then it's refused with `:in_the_way(id)`,
naming the earliest fixed track, if it would make one fixed track overlap another, put a track
before a fixed one, or start a track while a different fixed one has the very next block.

**Holds.** `:hold(blocks)` stops the music for a spoken link, for 0 to 2^32 - 1 blocks. From the
time that `apply` returns, the player gets zeros and `:dead_air` for that long. The song on the air
then goes on from its next block, and the show carries on in the same order, that much later. If no
song is on the air, the hold comes before the first one that's waiting.
- A new hold replaces what's left of the one before, so `:hold(0)` ends it. Starting a track ends it
  too, and drops the held song. Other edits leave it running.
- A held song is still on the air. It can be removed, but not moved or started, and the next track
  is the one after it. Blocks keep their buffers, and are needed at their new times.
- A held song might go on at any moment, so all that it has left is protected as an opening is, even
  if it's cut off. Its next block counts as needed `openings.lead` blocks from now, the one after
  that a block later, and so on, or each at its place in the order if that's sooner.
- While no track is left, the player gets `:off_air`, and the hold runs down all the same.
- **A hold never stops or moves a fixed track.** That plays at its time, or plays on if it's on the
  air, and the hold runs down meanwhile. A song that's still held at that time is cut there.
- In the status, `hold_left` is how many blocks of the hold are left. A held song's `start` moves
  later with the rest, so each block that it has still to play is due at its start plus its index.
  That start may be after `now`, but the song is still listed first.

**Cut-off blocks** are those beyond a cut. They're only read if they're in a protected opening or a
held song, and then as guesses. Any others that are in buffers stay there in case the cut is undone,
but are the first to be given up.

**Openings.** The next ordinary track, and any on standby, might be started early. So the first
`openings.blocks` blocks of each count as needed as if it were to start `openings.lead` blocks from
now, and a lead that's less than the number of loaders counts as that number. Set both to cover at
least two reads, since every loader may have just begun one. With `n` tracks on standby,
`lead + blocks * (n + 2)` buffers hold every opening, so the defaults allow for three. A held song
counts as one more while a fixed track is about to begin. With fewer buffers, each track gets a
shorter opening. There can be up to 128 buffers.

**Guesses.** A read that begins ahead of its block's place in the order, because that block is in
such an opening or a held song, is a guess. At most half of the loaders, rounded down but at least
one, are on guesses at once. The others follow the running order, so with two or more loaders, a
slow track on standby can't take them all from the song on the air.

**Failed reads.** A block whose read fails keeps its buffer, and is missing again once 8 blocks of
the show have passed. Each further failure doubles the wait, up to 1,024 blocks. It also gets a last
try: its wait ends once it's due in fewer than `openings.lead` blocks, unless the read that failed
began when it was already that close. If it isn't ready in time, it's one counted silence.

**Canceled reads.** Once a track has left the order, by being removed, dropped or finished, the
waits of its reads are canceled, as they are when the show ends. Such a read isn't counted as
failed, and its samples never play. Its loader and its buffer are free when it returns. So **storage
that ignores being canceled keeps its loader**, and so does a call that blocks its thread, such as a
plain read of a file on a stuck disk. No other read is interrupted, and none has a time limit.

**Choosing the loaders.** Half of them may be held up by guesses, and the other half have to keep up
alone. So divide the time of a read by that of a block, take the next whole number above that, and
double it. With 10 ms blocks, that's 4 loaders for 15 ms reads, 10 for 45 ms and 26 for 120 ms. More
than 8 loaders raise the default lead, so add buffers to match. A lone loader may be on a guess, and
the song on the air then has to wait for it.

**Storage that's slower than the show** is a limit. A free loader takes the block that's needed
soonest even if it can't arrive in time. So listeners hear the show until the buffers have drained,
and then unbroken silence, not a stutter, for as long as storage stays that slow. With the defaults,
10 ms blocks and 45 ms reads, that's after about three seconds. And a single slow track can still
hold up every loader from when its place in the order is near until it leaves the order, since those
reads aren't guesses.

## How the player avoids waiting
The loaders and the presenter take turns to revise one plan (engine/plan.stet). Each revision is
published as a cue sheet, which says when each ready buffer plays. One lock-free counter selects the
current sheet, and a revision that the player has overtaken is worked out again. So it's always the
other threads that wait or retry. engine/handover.stet has the details. An edit is worked out before
the presenter takes a turn, so a slow one doesn't hold up the loaders either.

bench/main.stet times it. On a four-core virtual machine, with cold caches, a block takes the player
about 2 µs. An edit takes about 30 µs among 100 tracks, 180 µs among 10,000 and 1.5 ms among
100,000. The show plays on meanwhile. The edit starts over if a track begins or ends in that time,
so it only stalls if the tracks are all shorter than that. A start that's made late takes the time
from the song that the next fixed track cuts, so no fixed track moves. If too little of that song is
left, the start is worked out again for a block that's still to come, and *booked* for it
(engine/agenda.stet). Each sheet then has a sequel that takes over at that block, so the edit takes
effect however busy the presenter's thread is, and whatever bursts the player takes. The same goes
for a late hold, which is also booked if it would last beyond a fixed time.

## What's proved, and what's tested
The proofs are about the running order and the plan, one step at a time, and they stop where the
threads begin. So they say which block is due and which is read next, but not that a block is ready
in time, or that `apply` ever gets its edit made. These are proved:
- **Edits.** Each edit gives the order that it should. It's refused just when it names a missing
  track, repeats an id, would move, restart or go ahead of the track on the air, or has a bad time
  or a fixed track in its way. No track is in the order twice, and no waiting track is lost unless
  it's removed. The song on the air never jumps, and is stopped for good only if it's removed,
  another is started, or a fixed track cuts it.
- **Slow edits.** However many blocks play while an edit is worked out, it gives the order that an
  instant edit would at the time that it takes effect. It has to be worked out again just if:
  - another edit was made meanwhile, or a track or a hold began or ended
  - the time for which it fixes a track has passed
  - being that late would push a track as far as a fixed time
  - it's a hold that's late, and would last beyond a fixed track's start.
- **Booked edits.** An edit that's booked is made at exactly its time, however far the clock jumps,
  unless it's taken back. No other edit gets ahead of it. That the player turns to the sequel at
  that time is only tested.
- **Fixed times.** A fixed track is laid out whole, at exactly its time, and overlaps no other
  track. No edit changes its times, however slow, unless it moves, starts or removes that very
  track, and no loader's step changes the order. Each ordinary track begins as soon as the one
  before it has ended, any hold is over and no fixed track is playing, and is cut only where a fixed
  one begins.
- **Holds.** A hold is never refused, and lasts just as long as was asked from the time that it
  takes effect. Only another hold or a start changes when it ends. No ordinary track has a block due
  during it, and it stops no fixed one. When a held song goes on, the block that's due is exactly
  the one where it stopped, however slow the edit was. Until then, all that it has left counts as
  needed from `lead` blocks on, or at its place if that's sooner, whether or not it's cut off.
- **Playing in order.** Each buffer's block is timed for its place in the current order, and no two
  buffers hold the same block. A cue sheet sends the player only to a ready buffer whose block is
  the one that's due, and so never to a cut-off one. It gives silence only if a block is due and no
  buffer has it ready. It gives `:dead_air` just if no block is due and a track is left, and
  `:off_air` just if no track is left.
- **Soonest first.** A loader's job is the missing block that's needed soonest. A held song, and the
  openings of the next track and those on standby, count as needed early, unless guesses have their
  share of the loaders. A loader is turned away only if no buffer can be spared for any missing
  block.
- **The lead.** A block that's due within `lead` blocks from now is read before any that plays after
  it, and can take a buffer from one. It's never given up for one. It may still have to wait for a
  loader, since no read is interrupted for it. The lead is at least the number of loaders. Dead air
  counts toward it, so news that's about to play comes before a held song.
- **Guesses.** No more than their share are ever under way. A read that begins as a guess stays one
  until it ends, even if its block is removed or comes due. A cut-off block is read, or read again,
  only in a protected opening or a held song, and only as a guess.
- **Failed reads.** A failed block keeps its buffer, and isn't read again before its wait is over
  unless it loses that buffer. The wait is 8 blocks of the show, and doubles with each failure up to
  1,024. It also ends once the block is due in fewer than `lead` blocks, unless the read that failed
  began that close. After it, the block is missing like any other, and is read into the same buffer.
  It's never passed over for a block that counts as needed later. Each failure that a loader reports
  adds one to the count, unless that read was canceled.
- **Canceled reads.** A read is marked as canceled just when its track leaves the order, and stays
  so even if the id is reused. Its buffer is then empty once it returns. That the loader notices the
  mark, and interrupts storage, is only tested.
- **Giving up blocks.** A block that has no buffer gets an empty one if there is one. Otherwise it
  displaces the block that's needed last, and only if it's needed strictly earlier. Cut-off blocks
  that aren't protected are needed after all others. In a tie a cut-off block is given up
  first, and those go from the last track and index back. An edit itself frees a block only if its
  track leaves the order or is cut at once. Time passing frees only the blocks that it has passed,
  and those of finished tracks, and counts none as given up.
- **Counting.** Every block that has passed, and wasn't off air, is counted once: as played, silent
  or dead air.
- **Loaders' buffers.** A buffer that a loader has isn't given to another, or listed on a sheet.

The compiler checks that `player.next` doesn't sleep or call storage. That it never spins, and that
nobody else is holding the two locks that it takes, is only tested, as is all else about threads:
- Whole shows are raced in simulation and on real threads, and compared with a plain model
  (checks/). That covers the handover of sheets, that the right samples play, that the counts match
  what the player got, and that an edit which another has got ahead of is worked out again.
- Whole shows are simulated on storage that's slow, stuck or failing (checks/storage.tests). That
  covers what listeners then hear, when reads are canceled, and the advice on choosing the loaders.
- Whole shows with the news are simulated (checks/news.tests). On real threads, tracks are started
  among 100,000 while twenty fixed ones keep their times (test/fixed_times.stet).
- Whole shows with holds are simulated (checks/holds.tests), which covers that a song is ready when
  its hold is ended early. On real threads, a show of 100,000 tracks is held again and again around
  fixed ones, and compared with the model (test/holds.stet).
- On real threads, writers freeze inside a sheet's or a buffer's lock until the player has gone on
  (test/freezes.stet). Each buffer is also played while the locks of all the others are held, and
  again while the spare sheet's is (test/locks.stet).
- Among a million tracks, edits take effect while the show plays, and the loaders keep up even while
  edits are being retried (test/long_order.stet). Busy loaders don't keep an edit from its turn. A
  slow start takes effect even if the tracks around a fixed time are one block long. Holds take
  effect promptly while a display polls the status, or the player takes uneven bursts
  (test/prompt_holds.stet). Booked edits are simulated with bursts, cancels and a second task's
  edits (engine/desk.tests).
- The example above is built and run 160 times, and with each of its threads starting late
  (test/readme_example.sh).

Also only tested are which reason a refusal gives, the totals of blocks given up and of failed
reads, `status`, the end of the warm-up, and how many buffers it takes to hold every opening.

Indexes, sums and the size of the player's slice are checked at run time. So is that an edit was
worked out from an order that agrees with the buffers. The proofs say nothing of a call that fails
such a check.
