// How soon each block is needed. That's at its place in the order, or sooner if it's protected.

part of plan

// Protects the tracks that might be started early, which are the next one and those on standby. The
// first `blocks` blocks of each count as needed as if it were to start `lead` blocks from now. So
// the `lead` blocks that are about to play always come before any of them. A lead that's less than
// the number of loaders counts as that number. Storage that keeps up may take that many blocks over
// a read, and the openings would otherwise keep the buffers until it was too late to begin one.
//
// A held song might go on at any moment, so all that it has left is protected in the same way.
pub data Openings { blocks: Size = 8, lead: Size = 8 }

// What it takes to work out any block's need at one moment, without a search of the order.
data Outlook {
  now: Size,
  next_start: Size?,
  held_song: Entry?,
  hold_end: Size,
  openings: Openings,
  may_guess: Bool,
}

fn Plan.outlook(self) -> Outlook {
  claim is_outlook_of(self, result)

  guesses = @buffers.count(buffer => buffer.current_read() is some(read) and read.is_guess)
  Outlook {
    now: @now,
    next_start: @order.next_after(@now)?.start,
    held_song: @order.held_song(@now),
    hold_end: @order.hold.end,
    openings: @openings,
    may_guess: guesses < max(@loaders / 2, 1),
  }
}

// The time at which this block is needed.
fn Outlook.need(self, cue: Cue) -> Int {
  start = cue.track_start
  might_start_early = (cue.is_on_standby and start >= @now) or @next_start == start
  if @held_song?.start == start {
    min(cue.place(), @now + @openings.lead + cue.due - @hold_end)
  } else if might_start_early and cue.block.index < @openings.blocks {
    min(cue.place(), @now + @openings.lead + cue.block.index)
  } else {
    cue.place()
  }
}

// The time at which a missing block counts as needed. While guesses have their share of the
// loaders, that's at its place in the order. It isn't read if this is `no_time`.
fn Outlook.want(self, cue: Cue) -> Int {
  if @may_guess { @need(cue) } else { cue.place() }
}

fn Outlook.is_about_to_play(self, cue: Cue) -> Bool { cue.place() < @now + @openings.lead }

// Whether a failed block may be read again.
fn Outlook.is_wait_over(self, cue: Cue, failure: Failure) -> Bool {
  @now >= failure.ended + failure.read.wait_if_failed
    or (@is_about_to_play(cue) and not failure.read.began_close)
}

// Orders blocks by need. Of two that are needed together, the one that's due to play first wins.
// Two that are cut off go by their tracks' order, and then by index.
fn Outlook.is_sooner(self, a: Cue, b: Cue) -> Bool { rank(@need(a), a) < rank(@need(b), b) }

// Orders missing blocks by when they count as needed, with ties broken as in `is_sooner`.
fn Outlook.is_wanted_sooner(self, a: Cue, b: Cue) -> Bool { rank(@want(a), a) < rank(@want(b), b) }

fn rank(need: Int, cue: Cue) -> (Int, Int, Int, Int) {
  (need, cue.place(), cue.track_start, cue.block.index)
}

// During a hold, the song on the air is needed as if it were to go on `lead` blocks from now, or at
// its place in the order if that's sooner. No other track on the air is needed ahead of its place.
pub proof fn held_song_is_protected(plan: Plan, entry: Entry, cue: Cue) {
  require plan.order.entries().has(entry) and is_of_entry(cue, entry, plan.order)
  require entry.start < plan.now and not has_passed(cue, plan.now)

  spec blocks_ahead = cue.block.index - plan.order.blocks_before(entry, plan.now)

  claim blocks_ahead >= 0
  claim time_needed(plan, cue)
    == if plan.now < plan.order.hold.end and plan.order.ordinary_entries().has(entry) {
      min(place_of(cue), plan.now + plan.openings.lead + blocks_ahead)
    } else {
      place_of(cue)
    }

  proof only_the_song_is_held(plan.order)
}

// No block is left to wait through its own time on the strength of a read that began far off. Once
// it's about to play, it's missing, and is wanted at its place whatever the guesses are doing.
pub proof fn old_failures_cost_nothing(plan: Plan) {
  claim every buffer in plan.buffers {
    if buffer is :assigned(cue, :unreadable(failure))
        and not failure.read.began_close
        and place_of(cue) < plan.now + plan.openings.lead {
      is_missing(plan, cue) and has_room(plan, cue) and time_wanted(plan, cue) == cue.due
    }
  }
}
