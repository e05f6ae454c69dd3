# Reviews

## 2027-01-07, at 3ae422c
Unless a case says otherwise, the settings are the defaults, a block plays every 10 ms, and a read
takes 15 ms. Times count blocks. "The longest hold" is `:hold((1 << 32) - 1)`.

**Tried, with nothing wrong found:**
- 1,500 simulated shows with random edits, holds, fixed times, failed reads and extreme settings.
  What was heard, each refusal's reason, the status and the counts all matched the plain model.
- 30,000 plans with edits made late or ahead of time, and the largest lengths and times. None
  panicked.
- 567 shows with the loaders that README.md advises, reads of 1 to 199 ms, up to 20 tracks on
  standby, and a hold that runs out by itself. None had any silence.
- On real threads: about 157,000 raced edits against the model, up to 128 loaders, a player that
  takes its blocks in bursts, storage that reads files or never yields, an empty order, one show
  after another, and the demo.

### Bugs
**1. In a very long order, a hold stalls while another task uses the presenter.**
- Input: on real threads, with 1 ms reads, the order is 1,000,000 tracks of 18,000 blocks, and a
  track of 3,000 blocks is fixed at 360,000. `present` runs two tasks. One calls `status()` and
  sleeps 20 ms, over and over, as a display would. The other makes the longest hold.
- Right answer: the hold takes effect promptly, as it does in under 100 ms with no second task.
  Several tasks may use a Presenter at once, and rule 8 in NOTES.md lets an edit stall only among
  tracks that are all shorter than it takes to work out. These are three minutes long.
- What it did: in one run, `apply` hadn't returned after 14.6 s, when the show ended, and the music
  never stopped. In another, holds took 4.9 s and 5.6 s.
- It happened in two of three runs in which the first task added a track `:last` instead. Moves,
  starts and holds that end before the fixed time then took about 30 ms. It also happened to
  `:hold(100)` with the fixed track at 20, and so on the air, and among 300,000 tracks with 1 ms
  blocks and a 2 ms sleep (13 s). It didn't among 200,000 tracks with 10 ms blocks.

**2. README.md's example sometimes plays a different show from the one that it describes.** This is
minor, but callers will copy it.
- Input: the example under "Using it", built as a program that adds the package, and run repeatedly.
- Right answer: README.md says that "track 3 loses its last 20 blocks", so the order is 1, 3, the
  news, 2.
- What it did: 4 runs of 160 printed "158 blocks played, and 2 were silent", and the rest had no
  silence. In the one of those that also printed the status, track 3 started at 0, and it was track
  1 that lost its last 20 blocks.

### For the owner to decide
Each of these follows the rules in NOTES.md, but could hurt listeners.
1. **Should a held song keep its next blocks, in case the hold is ended early?** The ticket and
   README.md say "Blocks keep their buffers", but loaders may then take them for other blocks. In
   these shows, songs have 1,000 blocks, the hold begins at 50, and `:hold(0)` ends it at 150.
   - With the longest hold, and the news fixed a whole hour ahead, block 50 is never heard. With
     120 ms reads, 26 loaders and 66 buffers, blocks 50 to 60 aren't. With no news, nothing is lost.
   - If that news takes 1 s a read, and the hold is ended at 560, the song plays for 16 blocks and
     is then silent for 75, although the news is still an hour away.
   - With no fixed track, five tracks on standby and a hold of 1,000, block 50 is never heard. With
     four on standby, nothing is lost. NOTES.md doesn't name this case.
2. **Should a fixed track play over a spoken link?** With a long one fixed at 100, `:hold(50)` at
   120 is accepted, and gives no dead air at all. It's the first open question in NOTES.md.
3. **Should a song that's held at a fixed time be dropped?** With the news at 100, `:hold(51)` at 50
   loses the song's other 950 blocks. It's the second open question.
4. **Should a read that fails in the warm-up be tried again before the show starts?** If storage
   fails only during the warm-up, the show starts all the same, and its first 9 blocks are silent.
5. **Should loaders skip blocks that can't arrive in time?** An earlier ticket said no, for storage
   that's slower than the show. It also affects storage that only just keeps up: with 39 ms reads
   and 4 loaders, a track that's started from cold loses its first 115 blocks. README.md advises 8
   loaders there.

## 2027-01-07, a second review, at 6350371
The code hasn't changed since the review above, whose findings still stand, and whose defaults apply
here too. This one looked where that didn't.

**Tried, with nothing wrong found:**
- 560 simulated shows with the loaders, openings and buffers that README.md advises, and reads of 1
  to 120 ms. Each started a track early, removed the song or the news on the air, or ended a hold
  early. None had any silence.
- The advised loaders on real threads, up to 82 of them, with blocks as short as 0.67 ms and reads
  as long as 400 ms. Also whole shows on a single core. None had any silence.
- Edits under deadlines so short that some were canceled, which then changed nothing. Edits and
  reads inside `tasks.isolated`, reads that panic there, and a presenter that never yields.
- A deadline on `run`, and 300 shows in a row whose player fails while reads are stuck. A show
  inside another doesn't compile.
- A show of over 2^31 blocks, and memory over 3 million edits, which stayed under 5 MB.
- 500,000 tracks on standby with ids that differ only in their high bits, and 20,000 fixed tracks.

### Bugs
**1. In a very long order, a hold stalls if the player takes its blocks in uneven bursts.** Unlike
the stall above, this needs no second task.
- Input: on real threads, with 1 ms reads, the order is 1,500,000 tracks of 18,000 blocks, and a
  track of 3,000 blocks is fixed at 360,000. The player feeds a sound card that asks for 1,200
  samples every 25 ms, so it calls `next` three times and twice by turns. `present` has one task,
  which sleeps about 250 ms, makes the longest hold, ends it with `:hold(0)`, and repeats.
- Right answer: each hold takes effect promptly. It does, in under 200 ms, if the card asks for 480,
  960, 1,024 or 1,440 samples at a time. The player keeps the pace of the audio, as README.md asks.
  Rule 8 in NOTES.md lets an edit stall only among tracks that are all shorter than it takes to work
  out, and these are three minutes long.
- What it did: in all six runs, a hold had been waiting for over 5 s when the show ended, with the
  music still playing. In the longest run, one hold took 7.3 s, and the next hadn't been made after
  52 s. `:hold(1000)`, which ends before the fixed time, took about 30 ms.
- The size that it takes will depend on the machine. Here it didn't happen among 1,000,000 tracks,
  where other edits take under 25 ms. With a `block_size` of 64 and a card that asks for 480 samples
  every 10 ms, holds took up to 8 s among 800,000 tracks.

### For the owner to decide
Each of these follows the rules in NOTES.md, but could hurt listeners.
1. **Should removing a track free the loaders that are stuck on it?** A read is never interrupted,
   and has no time limit, so one file that hangs can spoil the rest of the show. In these shows,
   songs have 1,100 blocks, and reads of track 9 never end.
   - Track 9 is added next at 50, and removed at 1,080, before it's due. Everything from 1,100 on is
     silent, though all the other tracks can be read.
   - Track 9 is added on standby at 50, and removed at 60. Its two guesses never end, so no other
     guess can begin. Track 4 is put on standby at 70 and started at 1,000, and loses its first 5
     blocks. Without track 9, it loses none.
2. **Should a failed block get a last try just before it's due?** Its wait can run past that, so
   protecting an opening can be what loses it. The news is fixed at 3,000, and its reads fail until
   2,500, as if its file arrived five seconds early. It plays in full, but if it's on standby, its
   first 8 blocks are silent. After dead air, its first 48 are. A song that's next loses 8 too.
3. **Should a request begin if a fixed track will cut it at once?** With songs of 100 blocks and the
   news at 101, track 2 plays for one block and has then finished. The ticket for fixed times asked
   for that, and only `cut_off` in the status warns of it.
