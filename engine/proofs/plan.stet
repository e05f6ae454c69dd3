part of plan

// A list has too few numbers to fill a run that's longer than itself.
proof fn has_a_gap(numbers: [Int], start: Size) {
  claim any number in start..start + numbers.size + 1 { not numbers.has(number) }

  run = range_list(start, start + numbers.size + 1)
  if every number in run { numbers.has(number) } { pigeonhole(run, number => number, numbers) }
}

// A block that will play and its time name each other, so a search by time finds the blocks with no
// buffer.
proof fn times_name_blocks(plan: Plan) {
  claim every cue: Cue {
    if is_in_order(cue, plan.order) and not is_cut_off(cue) {
      is_index_buffered(plan.buffers, cue.block.track, cue.block.index)
        == is_time_buffered(plan.buffers, cue.due)
    }
  }
}
