// Decides whether several slots can each have a different message, by bipartite matching.

import ./buckets { Row }

// `choices` has the messages that would suit each slot.
pub fn can_seat_all(choices: [List<Row>]) -> Bool {
  claim result or every picks: List<Row> { not is_seating(picks, choices) }

  var holders = Map<Row, Size>()
  for slot in 0..choices.size {
    invariant hold_one_each(holders) and every _, holder in holders { holder < slot }

    var asked = Set<Row>()
    if not seat(slot, choices, edit holders, edit asked) {
      prove every picks: List<Row> { not is_seating(picks, choices) } by {
        too_few_to_share(
          picks,
          choices,
          asked.keys().map(row => holders[row]) + [slot],
          asked.keys(),
        )
      }

      return false
    }
  }

  true
}

// Finds a message for a slot, even if the slot that holds it then has to find another.
// allow(may-not-terminate): each level asks for a seated message, and none is asked for twice.
fn seat(
  slot: Size,
  choices: [List<Row>],
  edit holders: Map<Row, Size>,
  edit asked: Set<Row>,
) -> Bool {
  proved require hold_one_each(holders) and every row in asked { holders.has(row) }
  proved require every row, holder in holders { holder != slot or asked.has(row) }
  claim asked.has_all(old asked)
  claim if result { has_made_room(slot, old holders, holders, old asked) }
  claim if not result {
    identical(holders, old holders)
      and has_asked_for(slot, choices, asked)
      and are_stuck(holders, choices, old asked, asked)
  }

  if choices[slot].first_where(row => not holders.has(row)) is some(free) {
    holders[free] = slot
    return true
  }

  for done, row in choices[slot] {
    invariant identical(holders, old holders) and asked.has_all(old asked)
    invariant every earlier in 0..done { asked.has(choices[slot][earlier]) }
    invariant are_stuck(holders, choices, old asked, asked)

    if asked.add(row) and seat(holders[row], choices, edit holders, edit asked) {
      holders[row] = slot
      return true
    }
  }

  false
}

// The claims above are written in terms of these definitions.

// Each slot has its own message. One with a choice for every slot may have more that aren't listed.
pub spec fn is_seating(picks: [Row], choices: [List<Row>]) -> Bool {
  picks.size == choices.size and picks.all_distinct(row => row) and every slot, rows in choices {
    rows.has(picks[slot]) or (rows.size >= choices.size and rows.all_distinct(row => row))
  }
}

spec fn hold_one_each(holders: Map<Row, Size>) -> Bool {
  every row, holder in holders {
    every other, rival in holders { other == row or rival != holder }
  }
}

// The slot has gained at most one message, and only those that hadn't been asked have moved.
spec fn has_made_room(
  slot: Size,
  before: Map<Row, Size>,
  after: Map<Row, Size>,
  asked: Set<Row>,
) -> Bool {
  (every row, holder in after {
    before.get(row) == holder
      or (not asked.has(row)
        and (holder == slot
          or any left, mover in before { mover == holder and not asked.has(left) }))
  })
    and every row, holder in after {
      every other, rival in after {
        if other != row and rival == holder {
          holder == slot and (before.get(row) == slot or before.get(other) == slot)
        }
      }
    }
}

spec fn has_asked_for(slot: Size, choices: [List<Row>], asked: Set<Row>) -> Bool {
  slot < choices.size and every row in choices[slot] { asked.has(row) }
}

// Each message that was newly asked for is in a slot that has asked for all its own choices.
spec fn are_stuck(
  holders: Map<Row, Size>,
  choices: [List<Row>],
  before: Set<Row>,
  after: Set<Row>,
) -> Bool {
  every row in after {
    before.has(row) or (holders.get(row) is some(holder) and has_asked_for(holder, choices, after))
  }
}

// The easy half of Hall's theorem.
proof fn too_few_to_share(picks: [Row], choices: [List<Row>], slots: [Size], rows: [Row]) {
  require slots.size > rows.size and slots.all_distinct(slot => slot)
  require every slot in slots {
    slot < choices.size and every row in choices[slot] { rows.has(row) }
  }

  claim not is_seating(picks, choices)

  if is_seating(picks, choices) {
    pigeonhole_in_range(slots, slot => slot, 0, choices.size)
    prove every slot in slots { rows.has(picks[slot]) } by {
      if choices[slot].all_distinct(row => row) { pigeonhole(choices[slot], row => row, rows) }
    }

    pigeonhole(slots, slot => picks[slot], rows)
  }
}
