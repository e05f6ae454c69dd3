// Made-up audio, and slow storage to read it from.

pub module

import ./playout { Block, Storage }

// At 48 kHz, a note lasts a quarter of a second.
const note_samples = 12_000

// The periods, in samples, of a pentatonic scale from middle C.
const periods = [184, 164, 146, 122, 109, 92]

// Fills `samples` with this block of its track's tune, whose notes are drawn from a scale. It
// depends only on the block and its size, so a test can tell whether it heard the right one.
pub fn compose(block: Block, edit samples: [i16]) {
  for offset, edit sample in samples {
    position = block.index * samples.size + offset
    period = periods[pick(block.track, position / note_samples)]
    elapsed = position % note_samples

    // A triangle wave that fades over each note.
    wave = (4 * (elapsed % period) - 2 * period).abs() - period
    sample = i16(wave * (note_samples - elapsed) / period)
  }
}

fn pick(track: Int, note: Int) -> Int {
  mixed = ((u64.wrap(track) *% 0x9e37_79b9_7f4a_7c15) ^ u64.wrap(note)) *% 0xbf58_476d_1ce4_e5b9
  Int(mixed >> 32) % periods.size
}

// Provides Storage. Reads don't slow each other down.
pub data SlowStorage {
  // Each read takes `latency`, and a random part of `jitter`.
  latency: Duration = 15ms,
  jitter: Duration = 0s,

  // Out of every thousand reads, about this many take `stall` longer, and this many fail.
  stalls_per_thousand: Size = 0,
  stall: Duration = 500ms,
  failures_per_thousand: Size = 0,
}

pub SlowStorage is Storage {
  fn read(self, block: Block, edit samples: [i16]) -> Storage.read uses Random, Timer {
    stall = if Random.below(1000) < @stalls_per_thousand { @stall } else { 0s }
    delay = @latency + @jitter * Random.below(1000) / 1000 + stall
    if Timer.sleep(delay) is :timed_out | :canceled | :malformed { return :canceled }
    if Random.below(1000) < @failures_per_thousand { return :failed }
    compose(block, edit samples)
    :done
  }
}
