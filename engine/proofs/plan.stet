part of plan

// Each buffer covers just one time, so there's a gap within any longer run.
proof fn covers_at_most_its_size(buffers: [Buffer], start: Int, track: Int?) {
  claim any time in start..start + buffers.size + 1 { not is_covered(buffers, time, track) }

  times = range_list(start, start + buffers.size + 1)
  dues = buffers.map(buffer => due_of(buffer))
  if every time in times { is_covered(buffers, time, track) } {
    pigeonhole(times, time => time, dues)
  }
}

spec fn due_of(buffer: Buffer) -> Int {
  if buffer is :assigned(cue, _) { cue.due } else { -1 }
}

// A block that will play and its time name each other, so a search by time finds the blocks with no
// buffer. Within one track, that's so of the cut-off blocks too.
proof fn unbuffered_is_uncovered(plan: Plan) {
  claim every cue: Cue {
    if is_in_order(cue, plan.order) and not is_cut_off(cue) {
      has_buffer(plan, cue) == is_covered(plan.buffers, cue.due, none)
    }
  }

  claim every cue: Cue {
    if is_in_order(cue, plan.order) {
      has_buffer(plan, cue) == is_covered(plan.buffers, cue.due, cue.block.track)
    }
  }
}
