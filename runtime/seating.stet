// Decides whether several slots can each have a different message, by bipartite matching.

import ./buckets { Row }

// `choices` has the messages that would suit each slot.
pub fn can_seat_all(choices: [List<Row>]) -> Bool {
  var holders = Map<Row, Size>()
  for slot in 0..choices.size {
    var asked = Set<Row>()
    if not seat(slot, choices, edit holders, edit asked) { return false }
  }

  true
}

// Finds a message for a slot, even if the slot that holds it then has to find another.
// allow(may-not-terminate): each level asks for a message that's held, and none is asked for twice.
fn seat(
  slot: Size,
  choices: [List<Row>],
  edit holders: Map<Row, Size>,
  edit asked: Set<Row>,
) -> Bool {
  if choices[slot].first_where(row => not holders.has(row)) is some(free) {
    holders[free] = slot
    return true
  }

  for row in choices[slot] {
    if asked.add(row) and seat(holders[row], choices, edit holders, edit asked) {
      holders[row] = slot
      return true
    }
  }

  false
}
