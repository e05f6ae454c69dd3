# Notes

## Rules that must always hold
1. Listeners hear exactly the current running order: never a wrong, repeated, stale or cut-off
   block.
2. A block that isn't ready in time is silence for that one block. Every block that isn't off air is
   counted once: as played, silent or dead air.
3. The playing thread never waits for a loader, however slow or stuck that loader is.
4. A free loader takes the missing block that's needed soonest. While guesses have their share of
   the loaders, each missing block counts as needed at its place in the order. A cut-off block has
   no such place, so it's read only as a guess, in a protected opening or a held song.
5. A prepared block is given up only for one that's needed earlier, or when its track is removed. A
   cut-off block is also freed when its track finishes, which isn't counted as giving it up.
6. The opening of a track that might be started early is kept ready, and so is a held song, but
   never at the cost of the audio that's about to play, such as the news. That's about buffers and
   the order of reads, so a lone loader that's on a slow guess may keep the news waiting.
7. The loaders go on getting their turns, however long the order is, and however often the
   presenter's edits are retried.
8. An edit takes effect without the player having to pause, even if it takes many blocks to work
   out. It may stall only among tracks that are all shorter than that. A track that it starts is
   played from its first block.
9. However slow or broken the tracks that might be started early are, guesses never occupy more than
   half of the loaders, rounded down but at least one.
10. A failed block is never read again before its wait is over, unless it lost its buffer, and
    afterwards it's never passed over for a block that's needed later.
11. A fixed track begins at exactly its time and is never cut short, unless an edit moves, starts or
    removes that very track. Slow edits, slow storage and holds never shift it.
12. When a held song goes on, it's from exactly the block where it stopped, however slow the edit
    was.
13. A track that has left the order soon frees its loaders, unless storage ignores being canceled.
14. A block whose read failed while it was still far off is missing again by the time that it's
    about to play.

## Other rules
- The tracks that might be started early are the next one and those on standby that aren't yet on
  the air. The next one is the first ordinary track that begins later than now, and a held song has
  already begun. Their openings are needed `lead` blocks from now, or at their place in the order if
  that's sooner. Only those `lead` blocks count as "about to play", even if they're dead air.
- A lead that's less than the number of loaders counts as that number.
- A free loader takes the block that's needed soonest even if it can't arrive in time. Storage
  that's slower than the show is a limit, and no blocks are skipped to catch up.
- A read is a guess if, when it begins, its block counts as needed sooner than its place in the
  order, because it's protected. It stays one until it ends, whatever edits are made.
- While guesses have their share, a protected block is still read when its place in the order
  comes up, and that read isn't a guess. Blocks that are in buffers keep their protection.
- A track is on the air once its first block has played. It can then be removed, but not moved or
  started again, and nothing can be put before it.
- `:start` drops the rest of the track that's on the air. The tracks that it jumps keep their order.
- A cut is reached once the last block before it has played, even if that's a hold's dead air. The
  track that it cuts has then finished, so removing the fixed track doesn't bring it back, even
  before that has begun.
- A fixed track that's moved doesn't count as being in its own way, unless it's put before itself.
- A slow edit that starts a track may find that its lateness has pushed another past a fixed time.
  It then waits for a later block, twice as far ahead as it was late, and takes effect there. So
  does a slow hold that has done the same, or that would last beyond a fixed track's start.
  Other edits wait behind it. It's taken back if its task is canceled before that block, and worked
  out again if the player stands still for 100 ms.
- A song that's held until a fixed time has all of its remaining blocks cut off. They're protected
  all the same, even if `openings.blocks` is 0. A song that hasn't begun isn't held, and has only
  its opening protected.
- An id names a track's audio too, and can be in the order only once. It's free again once that
  track has finished or been removed, and its audio is then read afresh.
- Of two blocks that are needed at the same time, the one that's due to play first is loaded first.
  Neither displaces the other. So if the first has no buffer to go into, and the second is a failed
  block that has kept its own, the second is read.
- In such a tie, a block that will play goes before a cut-off one, and still doesn't displace it.
- When a block has to be given up, it's the one that's needed last. Cut-off blocks that aren't
  protected count as needed after all others, by their tracks' order and then by index.
- A read is canceled once its track has left the order, by being removed, dropped or finished, even
  if the id is reused at once. It keeps its loader and its buffer until it returns, and its samples
  never play. No other read is interrupted, even if its block's time has passed or it's cut off.
- A block whose read failed keeps its buffer. It counts as missing again once 8 blocks of the show
  have passed since that read ended, and each further failure doubles the wait, up to 1,024 blocks.
  It then takes its turn by need, may be a guess, and is read into the same buffer. If it comes due
  first, it's one counted silence.
- A failed block's wait also ends once it's about to play, unless the read that failed began when it
  was already that close. If an edit puts it off again before that last try begins, it goes back to
  its wait. A last try that fails doubles the wait like any other.
- A failed block holds on to its buffer just as a prepared one would, with any protection
  even while guesses have their share. If it loses the buffer, its failures are forgotten.
- Every failed read is counted, unless the show is over, or its track has left the order, before its
  loader can report it.
- When no track is left, the player gets `:off_air`, which isn't counted. When only fixed tracks are
  left and none is due, it gets `:dead_air`, which is counted apart from silence. Either way the
  show goes on, and an ordinary track that's added starts at once, or when the hold ends.
- The show starts once the buffers have filled, or after `warm_up` if storage is slower than that.
  A failed block that's waiting doesn't put it off. Waits count blocks of the show, so nothing is
  read again during the warm-up, and a failure among the very first blocks is heard as silence.
