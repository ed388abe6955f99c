// The channels and the kinds of action that rules can refer to.

import ./sizes { max_parts, max_slots }

// A kind of message. It has the label of the rulebook that declared it, and only works with that
// book and its machines.
pub type Channel { pub readonly number: u32, pub readonly label: Int }
pub Channel is Equal

pub const no_channel = Channel { number: u32.max_value(), label: 0 }

// A kind of action, which a routine hands to the caller. It too belongs to one rulebook.
pub type ActionKind { pub readonly number: u32, pub readonly label: Int }
pub ActionKind is Equal

// The name of a channel or a kind of action, and the names of its values.
pub data Signature { name: Text, fields: List<Text> }

pub type BuildError =
  | duplicate_name(Text)
  // The name of a channel, and the field that it doesn't have.
  | unknown_field(Text, Text)
  // The name of a channel or an action, how many values it has, and how many it was given.
  | wrong_value_count(Text, Size, Size)
  | foreign_handle
  | no_slots
  | too_wide
  | too_many_slots
  | too_many_parts
  | time_in_condition
  // Each of these names the channel that was to be given an overdue channel.
  | overdue_is_itself(Text)
  | overdue_already_set(Text)

BuildError is Shown {
  fn text(self) -> Text {
    match self {
      :duplicate_name(name) => "the name {name} is used twice"
      :unknown_field(channel, field) => "{channel} has no field named {field}"
      :wrong_value_count(name, wanted, given) =>
        "{name} has {wanted.with_noun("field", "fields")}, but was given {given}"
      :foreign_handle => "a channel, an action or a slot comes from another rulebook or rule"
      :no_slots => "a rule has to wait for at least one message"
      :too_wide => "an expression could need more than 128 bits"
      :too_many_slots => "a rule can't have over {max_slots} slots"
      :too_many_parts => "a rule can't have over {max_parts.with_commas()} parts"
      :time_in_condition => "only a rule's routine can use the time"
      :overdue_is_itself(name) => "{name} can't be its own overdue channel"
      :overdue_already_set(name) => "{name} already has an overdue channel"
    }
  }
}

pub type Declarations {
  pub readonly label: Int,
  pub readonly channels: List<Signature> = [],
  pub readonly actions: List<Signature> = [],
  // Where a channel's messages go when they expire.
  pub readonly overdue: Map<Channel, Channel> = Map(),
}

pub fn Declarations.new(label: Int = 0) -> Declarations { Declarations { label } }

pub fn Declarations.add_channel(edit self, name: Str, fields: [Str]) -> Channel fails BuildError {
  Channel { number: declare(edit @channels, name, fields), label: @label }
}

pub fn Declarations.add_action(edit self, name: Str, fields: [Str]) -> ActionKind fails BuildError {
  ActionKind { number: declare(edit @actions, name, fields), label: @label }
}

pub fn Declarations.set_overdue(edit self, channel: Channel, overdue: Channel) fails BuildError {
  own = @channel(channel)
  other = @channel(overdue)
  if channel == overdue { fail :overdue_is_itself(own.name) }
  if own.fields.size != other.fields.size {
    fail :wrong_value_count(other.name, other.fields.size, own.fields.size)
  }

  if @overdue.has(channel) { fail :overdue_already_set(own.name) }
  @overdue[channel] = overdue
}

pub fn Declarations.has(self, channel: Channel) -> Bool {
  channel.label == @label and channel.number < @channels.size
}

pub fn Declarations.channel(self, channel: Channel) -> read Signature fails BuildError {
  if not @has(channel) { fail :foreign_handle }
  @channels[channel.number]
}

pub fn Declarations.action(self, kind: ActionKind) -> read Signature fails BuildError {
  if kind.label != @label { fail :foreign_handle }
  @actions.get(kind.number) else fail :foreign_handle
}

fn declare(edit known: List<Signature>, name: Str, fields: [Str]) -> u32 fails BuildError {
  claim succeeds == can_declare(name, fields, old known)
  claim if succeeds {
    was_declared(result, name, fields, old known, known)
  } else {
    known == old known
  }

  if known.any(other => other.name == name) { fail :duplicate_name(name) }
  for at, field in fields {
    if fields[..at].has(field) { fail :duplicate_name(field) }
  }

  number = u32(known.size)
  known.push(Signature { name, fields: fields.map(field => copy field) })
  number
}

// The claims above, and those on a rulebook, are written in terms of these definitions.

// The name is new, and no field is named twice.
pub spec fn can_declare(name: Str, fields: [Str], known: [Signature]) -> Bool {
  (every other in known { other.name != name })
    and every at, field in fields { not fields[..at].has(field) }
}

// The number is a new one, and stands for just this name and these fields.
pub spec fn was_declared(
  number: Int,
  name: Str,
  fields: [Str],
  before: [Signature],
  after: [Signature],
) -> Bool {
  number == before.size
    and after.size == number + 1
    and after[..number] == before
    and after[number].name == name
    and after[number].fields.size == fields.size
    and every at, field in fields { after[number].fields[at] == field }
}
