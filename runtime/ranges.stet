// The values that an expression can have, which decide whether its arithmetic fits the registers.

import ./rules { Operator }
import ./semantics { applied }

pub data Range { low: i128, high: i128 } where low <= high

pub const any_int = Range { low: Int.min_value(), high: Int.max_value() }

pub fn only(value: Int) -> Range { Range { low: value, high: value } }

// Returns none if the result might not fit a register.
pub fn range_of(operator: Operator, a: Range, b: Range) -> Range? {
  // The prover knows too little of `&` on two negative i128s, so that case is only tested.
  claim every x: i128 {
    every y: i128 {
      if result is some(range) and a.has(x) and b.has(y) {
        range.has(applied(operator, x, y)) or (operator == :bit_and and x < 0 and y < 0)
      }
    }
  }

  // It gives up only on what really overflows.
  claim (result is none)
    == (operator != :bit_and and any x in [a.low, a.high] {
      any y in [b.low, b.high] {
        not i128.min_value() <= applied(operator, x, y) <= i128.max_value()
      }
    })

  match operator {
    :add => Range { low: try a.low.checked_add(b.low), high: try a.high.checked_add(b.high) }
    :subtract => Range { low: try a.low.checked_sub(b.high), high: try a.high.checked_sub(b.low) }
    :multiply => either(try b.times(a.low), try b.times(a.high))
    :minimum => Range { low: min(a.low, b.low), high: min(a.high, b.high) }
    :maximum => Range { low: max(a.low, b.low), high: max(a.high, b.high) }
    :bit_and => shared_bits(a, b)
  }
}

fn Range.times(self, factor: i128) -> Range? {
  first = try @low.checked_mul(factor)
  last = try @high.checked_mul(factor)
  Range { low: min(first, last), high: max(first, last) }
}

fn either(a: Range, b: Range) -> Range {
  Range { low: min(a.low, b.low), high: max(a.high, b.high) }
}

fn shared_bits(a: Range, b: Range) -> Range {
  if a.low >= 0 and b.low >= 0 { return Range { low: 0, high: min(a.high, b.high) } }
  if a.low >= 0 { return Range { low: 0, high: a.high } }
  if b.low >= 0 { return Range { low: 0, high: b.high } }

  // Two negative numbers can make a lower one, as -3 & -2 is -4. It's never below their sum, and
  // two Ints make an Int.
  var low = a.low.checked_add(b.low) else i128.min_value()
  if min(a.low, b.low) >= any_int.low { low = max(low, any_int.low) }
  Range { low, high: max(a.high, b.high) }
}

pub spec fn Range.has(self, value: Int) -> Bool { @low <= value <= @high }
