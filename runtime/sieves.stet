// Tests several conditions on a message at once, with no branch between them.
//
// A sieve has room for one test of each kind, and those that it doesn't use always pass. A test
// compares one of the message's fields with a value that's known before the scan of a bucket
// starts.

import ./semantics { Messages, item_at }
import ./shapes { Field, Shape, value_in }

// A position among the values that a search knows so far.
pub type Source = u32

// The value here is always 0.
pub const zero: Source = 0

data Test { field: u32 = 0, source: Source = zero, constant: Int }

const no_floor = Test { constant: Int.min_value() }
const no_ceiling = Test { constant: Int.max_value() }
const no_bits = Test { constant: 0 }

pub data Sieve {
  // The field is at least, or at most, the source plus the constant.
  floor: Test = no_floor,
  ceiling: Test = no_ceiling,
  // Likewise, with no source.
  fixed_floor: Test = no_floor,
  fixed_ceiling: Test = no_ceiling,
  // `field ^ flip` shares a bit with `source ^ constant` just if `overlaps`.
  bits: Test = no_bits,
  flip: Int = 0,
  overlaps: Bool = false,
}

// What a sieve's sources come to, for one scan.
pub data Limits { floor: Int, ceiling: Int, mask: Int }

// Returns none if no Int is within the limits.
pub inline fn Sieve.limits(self, known: fn(Source) -> Int) -> Limits? {
  floor = known(@floor.source).checked_add(@floor.constant) else {
    if @floor.constant > 0 { return none }
    Int.min_value()
  }

  ceiling = known(@ceiling.source).checked_add(@ceiling.constant) else {
    if @ceiling.constant < 0 { return none }
    Int.max_value()
  }

  Limits { floor, ceiling, mask: known(@bits.source) ^ @bits.constant }
}

pub inline fn Sieve.passes(self, limits: Limits, field: fn(u32) -> Int) -> Bool {
  (low, high, bits) = @tested_values(field)
  @admits(limits, low, high, bits) and @passes_fixed(field)
}

// Tests one message. A scan works out the limits just once instead.
pub inline fn Sieve.passes_one(self, values: [Int], fields: [Int]) -> Bool {
  claim result == @lets_through(values, fields)

  @limits(source => values[source]) is some(limits) and @passes(limits, field => fields[field])
}

// Returns the parts of a message that are compared with the floor, the ceiling and the mask.
pub inline fn Sieve.tested_values(self, field: fn(u32) -> Int) -> (Int, Int, Int) {
  (field(@floor.field), field(@ceiling.field), field(@bits.field) ^ @flip)
}

pub inline fn Sieve.admits(self, limits: Limits, low: Int, high: Int, bits: Int) -> Bool {
  (low >= limits.floor) & (high <= limits.ceiling) & (((bits & limits.mask) != 0) == @overlaps)
}

// Whether `passes_fixed` is all that the sieve tests.
pub fn Sieve.is_fixed(self) -> Bool {
  claim every values: List<Int> {
    every fields: List<Int> {
      if result and item_at(values, zero) == 0 {
        @lets_through(values, fields) == @is_within_fixed(fields)
      }
    }
  }

  @floor == no_floor and @ceiling == no_ceiling and @bits == no_bits and not @overlaps
}

pub inline fn Sieve.passes_fixed(self, field: fn(u32) -> Int) -> Bool {
  (field(@fixed_floor.field) >= @fixed_floor.constant)
    & (field(@fixed_ceiling.field) <= @fixed_ceiling.constant)
}

// Adds a condition on the message in `slot`, which has to be on just one side of it. `source` has
// the other side.
pub fn add_test(edit sieves: List<Sieve>, shape: Shape, slot: Size, source: Source) {
  spec is_own = shape.sides().0?.slot == slot or shape.sides().1?.slot == slot

  claim every width: Size {
    if is_own
        and shape.has_two_sides()
        and shape.own_side(slot) is some(own)
        and own.offset < width
        and read_within(old sieves, width) {
      read_within(sieves, width)
    }
  }

  // The sieves then pass just the messages that they did before and that meet the condition.
  claim every scene: Scene {
    if is_own
        and shape.has_two_sides()
        and scene.has_at(zero, none)
        and scene.has_at(source, shape.other_side(slot)) {
      scene.passes(sieves, slot) == (scene.passes(old sieves, slot) and shape.holds(scene.messages))
    }
  }

  match shape {
    :ordered(low, margin, some(own)) if own.slot == slot => {
      test = Test { field: u32(own.offset), source, constant: margin }
      if low is none {
        sieves[room(edit sieves, sieve => sieve.fixed_floor == no_floor)].fixed_floor = test
      } else {
        sieves[room(edit sieves, sieve => sieve.floor == no_floor)].floor = test
      }
    }
    :ordered(low, margin, high) => {
      own = low else panic("one side is in the slot")
      test = Test { field: u32(own.offset), source, constant: -margin }
      if high is none {
        sieves[room(edit sieves, sieve => sieve.fixed_ceiling == no_ceiling)].fixed_ceiling = test
      } else {
        sieves[room(edit sieves, sieve => sieve.ceiling == no_ceiling)].ceiling = test
      }
    }
    :overlap(a, b, is_wanted) => {
      (own, other) = if a.field?.slot == slot { (a, b) } else { (b, a) }
      field = own.field else panic("one side is in the slot")
      place = room(edit sieves, sieve => sieve.bits == no_bits and not sieve.overlaps)
      edit sieve = sieves[place]
      sieve.bits = Test { field: u32(field.offset), source, constant: other.flip }

      sieve.flip = own.flip
      sieve.overlaps = is_wanted
    }
  }
}

fn room(edit sieves: List<Sieve>, has_room: fn(Sieve) -> Bool) -> Size {
  if sieves.find_where(has_room) is some(place) { return place }
  sieves.push(Sieve {})
  sieves.size - 1
}

// The claims above are written in terms of these definitions.

pub spec fn Sieve.lets_through(self, values: [Int], fields: [Int]) -> Bool {
  shared = (item_at(fields, @bits.field) ^ @flip) & (item_at(values, @bits.source) ^ @bits.constant)
  item_at(fields, @floor.field) >= item_at(values, @floor.source) + @floor.constant
    and item_at(fields, @ceiling.field) <= item_at(values, @ceiling.source) + @ceiling.constant
    and @is_within_fixed(fields)
    and (shared != 0) == @overlaps
}

pub spec fn Sieve.is_within_fixed(self, fields: [Int]) -> Bool {
  item_at(fields, @fixed_floor.field) >= @fixed_floor.constant
    and item_at(fields, @fixed_ceiling.field) <= @fixed_ceiling.constant
}

// Whether they read only the first `width` fields of a message.
pub spec fn read_within(sieves: [Sieve], width: Int) -> Bool {
  every sieve in sieves { sieve.reads_within(width) }
}

pub spec fn Sieve.reads_within(self, width: Int) -> Bool {
  max(@floor.field, @ceiling.field) < width
    and max(@fixed_floor.field, @fixed_ceiling.field) < width
    and @bits.field < width
}

// Some messages, and the values that a search knows while it tries them.
pub spec data Scene { messages: Messages, values: List<Int> }

pub spec fn Scene.has_at(self, source: Int, field: Field?) -> Bool {
  item_at(@values, source) == value_in(field, @messages)
}

pub spec fn Scene.passes(self, sieves: [Sieve], slot: Int) -> Bool {
  every sieve in sieves { sieve.lets_through(@values, @messages.fields(slot)) }
}
