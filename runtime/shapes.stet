// Recognizes the conditions that a search can test without running their bytecode.

import ./declarations { Declarations }
import ./rules { Condition, Expr, Slot }
import ./semantics { Messages, is_about, is_met, offset_of, reads_only, value_of }

// A field of the message in some slot, by their positions.
pub data Field { slot: Size, offset: Size }

// A field's bits, or none of them, with those in `flip` inverted.
pub data Mask { field: Field?, flip: Int }

pub type Shape =
  // The first plus the margin is at most the second. Where there's no field, 0 is meant.
  | ordered(Field?, Int, Field?)
  // Whether the two masks have to share a bit, or mustn't.
  | overlap(Mask, Mask, Bool)

pub fn shape_of(condition: Condition, known: Declarations) -> Shape? {
  claim if result is some(shape) {
    shape.has_two_sides()
      and every messages: Messages { shape.holds(messages) == is_met(condition, known, messages) }
  }

  claim every slots: List<Slot> {
    if result is some(shape) and is_about(condition, slots) { shape.is_within(slots, known) }
  }

  match condition {
    :compare(:equal, left, right) => bit_test(left, right, known) else bit_test(right, left, known)
    :compare(comparison, left, right) => {
      (low, low_shift) = try shifted(left, known)
      (high, high_shift) = try shifted(right, known)
      ordered(low, low_shift - high_shift + Int(comparison == :less), high)
    }
    :opposite(inner) => match try shape_of(inner, known) {
      :ordered(low, margin, high) => ordered(high, 1 - i128(margin), low)
      :overlap(a, b, is_wanted) => :overlap(a, b, not is_wanted)
    }
    :all_of(_) | :any_of(_) => none
  }
}

// Returns the field that the message in `slot` is compared with, or none if that's a constant.
pub fn Shape.other_side(self, slot: Size) -> Field? {
  (a, b) = @sides()
  if a?.slot == slot { b } else { a }
}

pub fn Shape.sides(self) -> (Field?, Field?) {
  match self {
    :ordered(low, _, high) => (low, high)
    :overlap(a, b, _) => (a.field, b.field)
  }
}

// The margin may have to move to the other side, so its negative has to fit an Int too.
fn ordered(low: Field?, margin: i128, high: Field?) -> Shape? {
  if low?.slot == high?.slot or margin.abs() > Int.max_value() { return none }
  :ordered(low, Int(margin), high)
}

// Splits a sum into at most one field and a constant.
fn shifted(expr: Expr, known: Declarations) -> (Field?, i128)? {
  claim if result is some((field, shift)) {
    every messages: Messages {
      value_of(expr, known, messages) == value_in(field, messages) + shift
    }
  }

  claim every slots: List<Slot> {
    if result is some((field, _)) and reads_only(expr, slots) { is_declared(field, slots, known) }
  }

  match expr {
    :constant(value) => (none, i128(value))
    :field(slot, name) => (some(locate(slot, name, known)), i128(0))
    :apply(:add, :field(slot, name), :constant(value))
      | :apply(:add, :constant(value), :field(slot, name)) =>
        (some(locate(slot, name, known)), i128(value))
    :apply(:subtract, :field(slot, name), :constant(value)) =>
      (some(locate(slot, name, known)), -i128(value))
    else => none
  }
}

// Recognizes `a & b == 0`, and `a & b == b`, which means that b shares no bit with a's inverse.
fn bit_test(masked: Expr, wanted: Expr, known: Declarations) -> Shape? {
  claim if result is some(shape) {
    shape.has_two_sides() and every messages: Messages {
      shape.holds(messages)
        == (value_of(masked, known, messages) == value_of(wanted, known, messages))
    }
  }

  claim every slots: List<Slot> {
    if result is some(shape) and reads_only(masked, slots) { shape.is_within(slots, known) }
  }

  :apply(:bit_and, left, right) = masked else return none
  a = try mask_of(left, known)
  b = try mask_of(right, known)
  shared = try mask_of(wanted, known)
  if a.field?.slot == b.field?.slot { return none }
  if shared == a { return :overlap(a, b.inverse(), false) }
  if shared == b { return :overlap(a.inverse(), b, false) }
  if shared.field is none and shared.flip == 0 { :overlap(a, b, false) } else { none }
}

fn Mask.inverse(self) -> Mask {
  claim every messages: Messages {
    every other: Mask {
      ((other.bits(messages) & result.bits(messages)) == 0)
        == ((other.bits(messages) & @bits(messages)) == other.bits(messages))
    }
  }

  Mask { ..self, flip: ~@flip }
}

fn mask_of(expr: Expr, known: Declarations) -> Mask? {
  claim if result is some(mask) {
    every messages: Messages { mask.bits(messages) == value_of(expr, known, messages) }
  }

  claim every slots: List<Slot> {
    if reads_only(expr, slots) { is_declared(result?.field, slots, known) }
  }

  match expr {
    :constant(value) => Mask { field: none, flip: value }
    :field(slot, name) => Mask { field: locate(slot, name, known), flip: 0 }
    :apply(_, _, _) | :now => none
  }
}

// The name has to have been checked.
pub fn locate(slot: Slot, name: Text, known: Declarations) -> Field {
  claim result.slot == slot.position and result.offset == offset_of(slot, name, known)

  offset = known.channels[slot.channel.number].fields.find(name) else panic("it was checked")
  Field { slot: slot.position, offset }
}

// The claims above are written in terms of these definitions.

pub spec fn Shape.holds(self, messages: Messages) -> Bool {
  match self {
    :ordered(low, margin, high) => value_in(low, messages) + margin <= value_in(high, messages)
    :overlap(a, b, is_wanted) => ((a.bits(messages) & b.bits(messages)) != 0) == is_wanted
  }
}

// Whether it compares a message with another, or with a constant.
pub spec fn Shape.has_two_sides(self) -> Bool { @sides().0?.slot != @sides().1?.slot }

pub spec fn Shape.own_side(self, slot: Size) -> Field? {
  if @sides().0?.slot == slot { @sides().0 } else { @sides().1 }
}

pub spec fn Shape.is_within(self, slots: [Slot], known: Declarations) -> Bool {
  is_declared(@sides().0, slots, known) and is_declared(@sides().1, slots, known)
}

spec fn is_declared(side: Field?, slots: [Slot], known: Declarations) -> Bool {
  field = side else return true
  slots.get(field.slot) is some(slot)
    and known.channels.get(slot.channel.number) is some(channel)
    and field.offset < channel.fields.size
}

pub spec fn Mask.bits(self, messages: Messages) -> Int { value_in(@field, messages) ^ @flip }

pub spec fn value_in(field: Field?, messages: Messages) -> Int {
  if field is some(known) { messages.field(known.slot, known.offset) } else { 0 }
}
