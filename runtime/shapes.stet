// Recognizes the conditions that a search can test without running their bytecode.

import ./rules { Condition, Expr, Slot }

// A field of the message in some slot, by their positions.
pub data Field { slot: Size, offset: Size }

// A field's bits, or none of them, with those in `flip` inverted.
pub data Mask { field: Field?, flip: Int }

pub type Shape =
  // The first plus the margin is at most the second. Where there's no field, 0 is meant.
  | ordered(Field?, Int, Field?)
  // Whether the two masks have to share a bit, or mustn't.
  | overlap(Mask, Mask, Bool)

pub fn shape_of(condition: Condition, locate: fn(Slot, Str) -> Field) -> Shape? {
  match condition {
    :compare(:equal, left, right) =>
      bit_test(left, right, locate) else bit_test(right, left, locate)
    :compare(comparison, left, right) => {
      (low, low_shift) = try shifted(left, locate)
      (high, high_shift) = try shifted(right, locate)
      ordered(low, low_shift - high_shift + Int(comparison == :less), high)
    }
    :opposite(inner) => match try shape_of(inner, locate) {
      :ordered(low, margin, high) => ordered(high, 1 - i128(margin), low)
      :overlap(a, b, is_wanted) => :overlap(a, b, not is_wanted)
    }
    :all_of(_) | :any_of(_) => none
  }
}

// The margin may have to move to the other side, so its negative has to fit an Int too.
fn ordered(low: Field?, margin: i128, high: Field?) -> Shape? {
  if low?.slot == high?.slot or margin.abs() > Int.max_value() { return none }
  :ordered(low, Int(margin), high)
}

// Splits a sum into at most one field and a constant.
fn shifted(expr: Expr, locate: fn(Slot, Str) -> Field) -> (Field?, i128)? {
  match expr {
    :constant(value) => (none, i128(value))
    :field(slot, name) => (some(locate(slot, name)), i128(0))
    :apply(:add, :field(slot, name), :constant(value))
      | :apply(:add, :constant(value), :field(slot, name)) =>
        (some(locate(slot, name)), i128(value))
    :apply(:subtract, :field(slot, name), :constant(value)) =>
      (some(locate(slot, name)), -i128(value))
    else => none
  }
}

// Recognizes `a & b == 0`, and `a & b == b`, which means that b shares no bit with a's inverse.
fn bit_test(masked: Expr, wanted: Expr, locate: fn(Slot, Str) -> Field) -> Shape? {
  :apply(:bit_and, left, right) = masked else return none
  a = try mask_of(left, locate)
  b = try mask_of(right, locate)
  shared = try mask_of(wanted, locate)
  if a.field?.slot == b.field?.slot { return none }
  if shared == a { return :overlap(a, Mask { ..b, flip: ~b.flip }, false) }
  if shared == b { return :overlap(Mask { ..a, flip: ~a.flip }, b, false) }
  if shared.field is none and shared.flip == 0 { :overlap(a, b, false) } else { none }
}

fn mask_of(expr: Expr, locate: fn(Slot, Str) -> Field) -> Mask? {
  match expr {
    :constant(value) => Mask { field: none, flip: value }
    :field(slot, name) => Mask { field: locate(slot, name), flip: 0 }
    :apply(_, _, _) => none
  }
}
