# Notes
README.md explains the terms.

## Rules that must always hold
1. Listeners hear exactly the current running order: never a wrong, repeated, stale or cut-off
   block. A track that's started plays from its first block, and a held song goes on from exactly
   the block where it stopped, however slow the edit was.
2. A block that isn't ready in time is silence for that one block. Every block that isn't off air is
   counted once: as played, silent or dead air.
3. The playing thread never waits for a loader, however slow or stuck that loader is.
4. A free loader takes the missing block that's needed soonest. While guesses have their share of
   the loaders, each missing block counts as needed at its place in the order. A cut-off block has
   no such place, so it's read only as a guess.
5. A prepared block is given up only for one that's needed earlier, or when its track is removed. A
   cut-off block is also freed when its track finishes, which isn't counted as giving it up.
6. The opening of a track that might be started early is kept ready, and so is a held song, but
   never at the cost of the audio that's about to play, such as the news. That's about buffers and
   the order of reads, so a lone loader that's on a slow guess may keep the news waiting.
7. However slow or broken the tracks that might be started early are, guesses never occupy more than
   half of the loaders, rounded down but at least one.
8. The loaders go on getting their turns, however long the order is, and however often the
   presenter's edits are tried again.
9. An edit takes effect without the player having to pause, even if it takes many blocks to work
   out. It may stall only among tracks that are all shorter than that.
10. A fixed track begins at exactly its time and is never cut short, unless an edit moves, starts or
    removes that very track. Slow edits, slow storage and holds never shift it.
11. A failed block is never read again before its wait is over, unless it lost its buffer, and
    afterwards it's never passed over for a block that's needed later. If its read failed while it
    was still far off, its wait is over by the time that it's about to play.
12. A track that has left the order soon frees its loaders, unless storage ignores being canceled.

## Other rules
### Edits
- A track is on the air once its first block has played, and stays so while it's held. It can then
  be removed, but not moved or started again, and nothing can be put before it. The tracks that a
  start jumps keep their order.
- An id names a track's audio too, and can be in the order only once. It's free again once that
  track has finished or been removed, and its audio is then read afresh.
- A refusal first names a track that's unknown, repeated or on the air. Next comes `:bad_time`, for
  a time that has passed when the edit would take effect, or is 2^32 or more blocks after that. Last
  comes `:in_the_way`, with the earliest fixed track that the edit would overlap or put a track
  before, or that has the very next block when another track is started. A fixed track that's moved
  isn't in its own way, unless it's put before itself.
- A cut is reached once the last block before it has played, even if that's a hold's dead air. The
  track that it cuts has then finished, so removing the fixed track doesn't bring it back, even
  before that has begun.
- The show goes on while it's off the air or in dead air, and an ordinary track that's added starts
  at once, or when the hold ends. A hold runs down even while the show is off the air, or a fixed
  track plays.
- In the status, a held song is still listed first. Its `start` moves later by the hold, even past
  `now`, so that each block that it has left is due at its start plus its index.
- A slow edit is worked out again if another edit was made meanwhile, a track or a hold began or
  ended, or the time that it fixes has passed. A late start takes its time from the song that the
  next fixed track cuts.
- An edit whose lateness would push a track as far as a fixed time is booked, twice as far ahead as
  it was late. So is a late hold that would last beyond a fixed track's start. Other edits wait
  behind it. It's taken back if its task is canceled before that block, and worked out again if the
  player stands still for 100 ms.

### Reads and buffers
- The next track is the first ordinary one that begins later than now, and a track on standby is
  protected until it's on the air. Dead air counts toward the lead.
- A held song is protected even if it's cut off, or `openings.blocks` is 0. A song that hasn't begun
  isn't held, and has only its opening protected.
- A guess stays one until it ends, whatever edits are made. While guesses have their share, a
  protected block is still read when its place in the order comes up, and that read isn't a guess.
  Blocks that are in buffers keep their protection.
- Of two blocks that are needed at the same time, the one that's due to play first is loaded first,
  and a cut-off one last. Neither displaces the other. So if the first has no buffer to go into, and
  the second is a failed block that has kept its own, the second is read.
- Cut-off blocks keep their buffers in case the cut is undone. Those that aren't protected count as
  needed after all others, by their tracks' order and then by index, so they're given up first.
- A read is canceled once its track has been removed, dropped or finished, even if the id is reused
  at once. It keeps its loader and its buffer until it returns, and its samples never play. A read
  isn't canceled just because its block's time has passed, or that block is cut off.
- A block whose read failed keeps its buffer just as a prepared one would, and its failures are
  forgotten if it loses that. It waits for 8 blocks of the show from the end of the read, and each
  further failure doubles the wait, up to 1,024. The wait also ends for a last try once the block is
  about to play, unless the read that failed began that close, and resumes if an edit puts the block
  off before that try begins. The block is then read into the same buffer, and may be a guess. Each
  failure is counted, unless the show is over or its track has left the order before it's reported.
- A failed block that's waiting doesn't prolong the warm-up. Waits count blocks of the show, so
  nothing is read again during it, and a failure among the very first blocks is heard as silence.
