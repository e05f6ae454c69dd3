// A cue sheet tells the player what to play, for the rest of the show. It stays right as time
// passes, so the player can go on with an old one for as long as nobody posts another.

import ./order { Lane, is_due }

pub data Sheet {
  // For each buffer that's ready, the time at which it plays.
  dues: List<Size?> = [],

  // The ordinary tracks play from the end of any hold until they run out. The fixed ones may play
  // before or after that too.
  hold_end: Size = 0,
  end: Size = 0,
  fixed: Frozen<Lane> = Frozen.of(Lane.new([])),
}

// A sheet that takes over from another at this time.
pub data Sequel { start: Size, sheet: Sheet }

pub type Source = buffer(Size) | silence | dead_air | off_air

pub fn Sheet.source_at(self, time: Size) -> Source {
  claim match result {
    :buffer(buffer) => buffer < @dues.size and @dues[buffer] == time
    :silence => not @dues.has(time) and (@hold_end <= time < @end or is_due(@fixed.entries, time))
    :dead_air => not @dues.has(time)
      and not (@hold_end <= time < @end or is_due(@fixed.entries, time))
      and (time < @end or any entry in @fixed.entries { entry.start > time })
    :off_air => not @dues.has(time)
      and time >= @end
      and every entry in @fixed.entries { entry.end <= time }
  }

  claim never allocates
  claim terminates

  if @dues.find(time) is some(buffer) { return :buffer(buffer) }
  if @hold_end <= time < @end { return :silence }
  entry = @fixed.remaining(time).first() else return if time < @end { :dead_air } else { :off_air }
  if entry.start <= time { :silence } else { :dead_air }
}
