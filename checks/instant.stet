// Storage that costs nothing, for the scripts and the benchmark, which time only the engine.

import ../playout { Block, Storage }

pub data InstantStorage {}

pub InstantStorage is Storage {
  fn read(self, _block: Block, edit _samples: [i16]) -> Storage.read { :done }
}
