test "the bits that two numbers share are within their range" (x: Int, y: Int, shift: u8) {
  a = i128(x) << (shift % 65)
  b = i128(y) << (shift % 65)
  expect holds_shared_bits(a, b, Range { low: a, high: a }, Range { low: b, high: b })
}

test "the bits that two numbers share are in range for every pair of small ranges" {
  scale = each(i128(1), i128(1) << 61, i128(1) << 62, i128(1) << 124)
  var ranges = List<(Int, Int)>()
  for low in -5..=4 {
    for high in low..=4 { ranges.push((low, high)) }
  }

  for (low, high) in ranges {
    for (other_low, other_high) in ranges {
      a = Range { low: low * scale, high: high * scale }
      b = Range { low: other_low * scale, high: other_high * scale }
      for x in low..=high {
        for y in other_low..=other_high { expect holds_shared_bits(x * scale, y * scale, a, b) }
      }
    }
  }
}

fn holds_shared_bits(x: i128, y: i128, a: Range, b: Range) -> Bool {
  range_of(:bit_and, a, b) is some(range) and range.low <= (x & y) <= range.high
}
