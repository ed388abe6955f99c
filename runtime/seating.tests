// Hall's theorem: the slots can be seated unless some of them have too few choices between them.
test "every way for three slots to choose among four messages" {
  rows: List<Row> = [0, 1, 2, 3]
  for code in 0..1 << 12 {
    masks = [code & 15, (code >> 4) & 15, code >> 8]
    var has_enough = true
    for group in 1..8 {
      var shared = 0
      for slot, mask in masks {
        if ((group >> slot) & 1) == 1 { shared |= mask }
      }

      if shared.count_ones() < group.count_ones() { has_enough = false }
    }

    expect can_seat_all(masks.map(mask => rows.filter(row => ((mask >> row) & 1) == 1)))
      == has_enough
  }
}
