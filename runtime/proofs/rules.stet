// The calls that build values and conditions mean what their names say.

part of rules

pub proof fn values_are_as_named(left: Expr, right: Expr, known: Declarations, messages: Messages) {
  spec a = value_of(left, known, messages)
  spec b = value_of(right, known, messages)

  claim value_of(left.plus(right), known, messages) == a + b
  claim value_of(left.minus(right), known, messages) == a - b
  claim value_of(left.times(right), known, messages) == a * b
  claim value_of(left.min(right), known, messages) == min(a, b)
  claim value_of(left.max(right), known, messages) == max(a, b)
  claim value_of(left.masked_by(right), known, messages) == (a & b)
}

pub proof fn conditions_are_as_named(
  left: Expr,
  right: Expr,
  known: Declarations,
  messages: Messages,
) {
  spec a = value_of(left, known, messages)
  spec b = value_of(right, known, messages)

  claim is_met(left.equals(right), known, messages) == (a == b)
  claim is_met(left.differs_from(right), known, messages) == (a != b)
  claim is_met(left.below(right), known, messages) == (a < b)
  claim is_met(left.above(right), known, messages) == (a > b)
  claim is_met(left.at_most(right), known, messages) == (a <= b)
  claim is_met(left.at_least(right), known, messages) == (a >= b)
  claim is_met(left.has_bits(right), known, messages) == ((a & b) == b)
}

pub proof fn a_field_is_as_named(
  slot: Slot,
  offset: Size,
  known: Declarations,
  messages: Messages,
) {
  require slot.channel.number < known.channels.size

  spec names = known.channels[slot.channel.number].fields

  require offset < names.size and not names[..offset].has(names[offset])

  claim value_of(slot.field(names[offset]), known, messages)
    == messages.field(slot.position, offset)
}
