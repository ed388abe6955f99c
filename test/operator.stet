// Replays two of a large operator's mornings at full size. The expected totals came from the
// runtime as it was before any tuning, and cover every action and every part of every shortfall.

import joins { Waiting }
import ../bench/operator/mornings { Totals, replay }
import ../bench/operator/network { Network }

const expected = Totals { departures: 3642, lacks: 219208519702, checksum: 17959157196797031622 }

fn digest(listed: [Waiting]) -> Int {
  var hash: u32 = 0
  for duty in listed {
    var text = "{duty.ticket.serial} {duty.fields}"
    for shortfall in duty.shortfalls {
      text.add("; {shortfall.rule.number} {shortfall.slot}")
      for missing in shortfall.missing {
        text.add(", {missing.slot} {missing.channel.number} {missing}")
      }
    }

    for byte in text.bytes { hash = hash *% 16_777_619 +% u32(byte) }
  }

  hash
}

fn main() -> u8 {
  operator = Network.new()
  totals = replay(operator, 2, 2000, machine => digest(machine.waiting(operator.duties)))
  if totals == expected { return 0 }
  Log.line("got {totals}, but expected {expected}")
  1
}
