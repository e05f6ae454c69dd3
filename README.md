# playout
A radio playout engine. Give it a running order and your storage, and its loader threads keep a
small, fixed set of buffers filled with the blocks that are needed soonest, however often the
presenter reshuffles the show. The playing thread never waits for them. A block that isn't ready
plays as silence, and is counted.

## Using it
Add the package with `stet add DIR radio/playout`, where DIR is this folder. It starts threads and
uses a lock-free counter, so write `trusted` at the end of its line in your package.stet.

```stet
import radio/playout { Player, Presenter, Settings, Storage, Track }
import radio/playout/simulated { SlowStorage }

fn main() {
  tracks = [Track { id: 1, blocks: 50 }, Track { id: 2, blocks: 50 }, Track { id: 3, blocks: 50 }]
  counts = with Storage = SlowStorage { latency: 15ms } {
    playout.run(Settings {}, tracks, play, present)
  }

  Console.print("{counts.played} blocks played, and {counts.silent} were silent")
}

// The playing thread. The show is over when this returns.
fn play(edit player: Player) {
  var samples = [i16(0); 480]
  while player.next(edit samples) is not :off_air {
    if Timer.sleep(10ms) is not :woke { return }  // Write the samples to a sound card here.
  }
}

// The presenter's thread.
fn present(presenter: Presenter) {
  _ = presenter.apply(:move(3, :next)) catch refusal { Console.print("{refusal}") }
}
```

demo/main.stet is a longer show, which draws the buffers as they're revised. Build it with
`stet build demo/main.stet -o tmp/demo`, and run tmp/demo.

| Call | What it does |
|-|-|
| `run(settings, tracks, play, present)` | Runs a show on its own threads. Call it from main's own task. |
| `player.next(edit samples)` | Gets the next block: `:audio(block)`, `:silence` or `:off_air`. These calls are the show's clock, so make them at the pace of the audio. |
| `presenter.apply(edit)` | Makes an edit between two blocks, and returns the time at which it took effect. |
| `presenter.status()` | Returns the running order, how much of each track is ready, and the counts so far. |
| `Storage.read(block, edit samples)` | The port that you provide. `simulated` has a slow one with made-up tunes. |

An edit is `:add(track, place)`, `:move(id, place)`, `:remove(id)`, `:start(id)` or
`:set_standby(id, on)`. A place is `:next`, `:before(id)` or `:last`.

**Openings.** The next track, and any on standby, might be started early. So the first
`openings.blocks` blocks of each count as needed as if it were to start `openings.lead` blocks from
now. Set both to cover at least two reads, since every loader may have just begun one. With `n`
tracks on standby, `lead + blocks * (n + 2)` buffers hold every opening, so the defaults allow for
three. With fewer buffers, each track gets a shorter opening. There can be up to 128 buffers.

## How the player avoids waiting
The loaders and the presenter take turns to revise one plan (engine/plan.stet). Each revision is
published as a cue sheet, which says when each ready buffer plays. One lock-free counter selects the
current sheet, and a revision that the player has overtaken is worked out again. So it's always the
other threads that wait or retry. engine/handover.stet has the details. An edit is worked out before
the presenter takes a turn, so a slow one doesn't hold up the loaders either.

bench/main.stet times it. On a four-core virtual machine, with cold caches, a block takes the player
about 2.5 µs. An edit takes about 35 µs among 100 tracks, and 260 µs among 10,000. It has to fit
between two blocks to take effect, so with 1 ms blocks, edits start to lag at about 100,000 tracks.
In a much longer order, one may be retried until the player pauses. The show plays on meanwhile.

## What's proved, and what's tested
Proved, of each step of the plan:
- A loader's job displaces a block only for one that's needed strictly earlier. A block that's due
  within the lead is displaced only for one that's due to play before it.
- An edit leaves each block in its buffer, timed for its track's new place, unless that track has
  left the order. A refused edit changes nothing. Tracks are laid out with no gap or overlap.
- Time passing frees only the blocks whose time has passed, and counts every block of the order
  that has passed as either played or silent.
- A buffer that a loader has isn't given to another loader, or listed on a sheet. A sheet gives
  silence only when no ready buffer is due.

The compiler checks that `player.next` has no sleep, storage call or other wait. It takes two locks,
and that nobody else is ever holding them is only tested. So are the following:
- That edits give the right order, that a free loader takes the missing block that's needed soonest,
  that the right tracks' openings count as needed early and are kept, and that the right samples
  play. Random shows are compared with a plain model (checks/).
- Everything about threads. Whole shows are raced in simulation, and on real threads that freeze
  inside a sheet's or a buffer's lock (test/freezes.stet). Each buffer is played while the locks of
  all the others are held, and again while the spare sheet's is (test/locks.stet).

Indexes, sums and the size of the player's slice are checked at run time.
