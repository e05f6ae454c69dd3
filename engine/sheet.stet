// A cue sheet tells the player what to play, for the rest of the show. It stays right as time
// passes, so the player can go on with an old one for as long as nobody posts another.

pub data Sheet {
  // For each buffer that's ready, the time at which it plays.
  dues: List<Size?> = [],

  // The time at which the running order runs out.
  end: Size = 0,
}

pub type Source = buffer(Size) | silence | off_air

pub fn Sheet.source_at(self, time: Size) -> Source {
  claim match result {
    :buffer(buffer) => buffer < @dues.size and @dues[buffer] == time
    :silence => time < @end and not @dues.has(time)
    :off_air => time >= @end and not @dues.has(time)
  }

  claim never allocates
  claim terminates

  if @dues.find(time) is some(buffer) { return :buffer(buffer) }
  if time < @end { :silence } else { :off_air }
}

// Returns how many blocks in a row are ready, from `start` up to `end`.
pub fn Sheet.ready_run(self, start: Size, end: Size) -> Size {
  var time = start
  while time < end and @dues.has(time) { time += 1 }
  time - start
}
