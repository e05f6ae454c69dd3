// Checks on real threads that each buffer and each sheet has a lock of its own. For every buffer in
// turn, another thread takes the locks of all the other buffers, or of the spare sheet, and doesn't
// let go until the player has played that buffer.

import cores
import ../checks/signal { Signal }
import ../engine/handover { Buffers, Publisher, Sheets }
import ../engine/order { Block }
import ../engine/plan { max_buffers }
import ../engine/sheet { Sheet }

type Locked = other_buffers | spare_sheet

fn main() -> u8 {
  for buffer in 0..max_buffers {
    for locked in Locked.all {
      if not plays_despite(locked, buffer) {
        Console.print("the player waited to play buffer {buffer}, while {locked} was locked")
        return 1
      }
    }
  }

  Console.print("{max_buffers} buffers played while the other locks were taken")
  0
}

fn plays_despite(locked: Locked, buffer: Size) -> Bool {
  sheet = Sheet { dues: List.filled_by(max_buffers, i => if i == buffer { 0 } else { none }) }
  var publisher = Publisher.open(1, sheet)
  block = Block { track: buffer, index: 0 }
  Buffers.fill(buffer, block, [1])

  // Publishing swaps the sheets, so each of them gets its turn as the spare.
  if buffer % 2 == 1 {
    publisher.prepare(sheet, none)
    if not publisher.publish(0) { panic("nobody is playing yet") }
  }

  spare = 1 - buffer % 2
  others = List.filled_by(max_buffers, i => i).filter(other => other != buffer)
  round = Signal.blocks_played.count() + 1
  cores.each(2, thread => {
    if thread == 0 {
      // The runtime may not start the other thread until this one waits.
      while Signal.players_started.count() < round { _ = Timer.sleep(50us) }
      was_played = match locked {
        :other_buffers => atomic Buffers[..others] {
          for other in others { Buffers.fill(other, block, [0]) }
          stay_until_played(round)
        }
        :spare_sheet => atomic Sheets[spare] {
          Sheets.post(spare, Sheet {}, none)
          stay_until_played(round)
        }
      }

      if not was_played { fail Waited {} }
    } else {
      var player = handover.new_receiver(publisher), out = [i16(0)]
      Signal.players_started.raise()
      if not Signal.locks_taken.spin_until(round) { panic("the locks were never taken") }
      if player.next(edit out) != :audio(block) { panic("the buffer didn't play") }
      Signal.blocks_played.raise()
    }
  }) catch Waited(_) {
    return false
  }

  true
}

data Waited {}

fn stay_until_played(round: Int) -> Bool {
  Signal.locks_taken.raise()
  Signal.blocks_played.spin_until(round)
}
