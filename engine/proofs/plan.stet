part of plan

// Each buffer covers just one time, so there's a gap within any longer run.
proof fn covers_at_most_its_size(buffers: [Buffer], start: Int) {
  claim any time in start..start + buffers.size + 1 { not is_covered(buffers, time) }

  times = range_list(start, start + buffers.size + 1)
  dues = buffers.map(buffer => due_of(buffer))
  prove every position, buffer in buffers { dues[position] == due_of(buffer) }
  if every time in times { is_covered(buffers, time) } { pigeonhole(times, time => time, dues) }
}

spec fn due_of(buffer: Buffer) -> Int {
  if buffer is :holds(cue, _) { cue.due } else { -1 }
}
