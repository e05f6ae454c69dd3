// A cue sheet tells the player what to play, for the rest of the show. It stays right as time
// passes, so the player can go on with an old one for as long as nobody posts another.

pub data Sheet {
  // For each buffer that's ready, the time at which it plays.
  dues: List<Size?> = [],

  // The time at which the running order runs out.
  end: Size = 0,

  // Those times are on the order's clock, which is this far behind the show's.
  lag: Size = 0,
}

pub type Source = buffer(Size) | silence | off_air

pub fn Sheet.source_at(self, show_time: Size) -> Source {
  require show_time >= @lag
  spec due = show_time - @lag

  claim match result {
    :buffer(buffer) => buffer < @dues.size and @dues[buffer] == due
    :silence => due < @end and not @dues.has(due)
    :off_air => due >= @end and not @dues.has(due)
  }

  claim never allocates
  claim terminates

  time: Size = show_time - @lag
  if @dues.find(time) is some(buffer) { return :buffer(buffer) }
  if time < @end { :silence } else { :off_air }
}

// Returns how many blocks in a row are ready, from `start` up to `end` on the order's clock.
pub fn Sheet.ready_run(self, start: Size, end: Size) -> Size {
  var time = start
  while time < end and @dues.has(time) { time += 1 }
  time - start
}
