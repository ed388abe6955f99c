// Tests several conditions on a message at once, with no branch between them.
//
// A sieve has room for one test of each kind, and those that it doesn't use always pass. A test
// compares one of the message's fields with a value that's known before the scan of a bucket
// starts.

import ./shapes { Field, Shape }

// A position among the values that a search knows so far.
pub type Source = u32

// The value here is always 0.
pub const zero: Source = 0

data Test { field: u32 = 0, source: Source = zero, constant: Int }

const no_floor = Test { constant: Int.min_value() }
const no_ceiling = Test { constant: Int.max_value() }
const no_bits = Test { constant: 0 }

pub data Sieve {
  // The field is at least, or at most, the source plus the constant.
  floor: Test = no_floor,
  ceiling: Test = no_ceiling,
  // Likewise, with no source.
  fixed_floor: Test = no_floor,
  fixed_ceiling: Test = no_ceiling,
  // `field ^ flip` shares a bit with `source ^ constant` just if `overlaps`.
  bits: Test = no_bits,
  flip: Int = 0,
  overlaps: Bool = false,
}

// What a sieve's sources come to, for one scan.
pub data Limits { floor: Int, ceiling: Int, mask: Int }

// Returns none if no Int is within the limits.
pub inline fn Sieve.limits(self, known: fn(Source) -> Int) -> Limits? {
  floor = known(@floor.source).checked_add(@floor.constant) else {
    if @floor.constant > 0 { return none }
    Int.min_value()
  }

  ceiling = known(@ceiling.source).checked_add(@ceiling.constant) else {
    if @ceiling.constant < 0 { return none }
    Int.max_value()
  }

  Limits { floor, ceiling, mask: known(@bits.source) ^ @bits.constant }
}

pub inline fn Sieve.passes(self, limits: Limits, field: fn(u32) -> Int) -> Bool {
  (low, high, bits) = @tested_values(field)
  @admits(limits, low, high, bits) and @passes_fixed(field)
}

// Returns the parts of a message that are compared with the floor, the ceiling and the mask.
pub inline fn Sieve.tested_values(self, field: fn(u32) -> Int) -> (Int, Int, Int) {
  (field(@floor.field), field(@ceiling.field), field(@bits.field) ^ @flip)
}

pub inline fn Sieve.admits(self, limits: Limits, low: Int, high: Int, bits: Int) -> Bool {
  (low >= limits.floor) & (high <= limits.ceiling) & (((bits & limits.mask) != 0) == @overlaps)
}

// Whether `passes_fixed` is all that the sieve tests.
pub fn Sieve.is_fixed(self) -> Bool {
  @floor == no_floor and @ceiling == no_ceiling and @bits == no_bits and not @overlaps
}

pub inline fn Sieve.passes_fixed(self, field: fn(u32) -> Int) -> Bool {
  (field(@fixed_floor.field) >= @fixed_floor.constant)
    & (field(@fixed_ceiling.field) <= @fixed_ceiling.constant)
}

// Adds a condition on the message in `slot`, which has to be on just one side of it.
pub fn add_test(
  edit sieves: List<Sieve>,
  shape: Shape,
  slot: Size,
  source_of: fn(Field?) -> Source,
) {
  match shape {
    :ordered(low, margin, some(own)) if own.slot == slot => {
      test = Test { field: u32(own.offset), source: source_of(low), constant: margin }
      if low is none {
        sieves[room(edit sieves, sieve => sieve.fixed_floor == no_floor)].fixed_floor = test
      } else {
        sieves[room(edit sieves, sieve => sieve.floor == no_floor)].floor = test
      }
    }
    :ordered(low, margin, high) => {
      own = low else panic("one side is in the slot")
      test = Test { field: u32(own.offset), source: source_of(high), constant: -margin }
      if high is none {
        sieves[room(edit sieves, sieve => sieve.fixed_ceiling == no_ceiling)].fixed_ceiling = test
      } else {
        sieves[room(edit sieves, sieve => sieve.ceiling == no_ceiling)].ceiling = test
      }
    }
    :overlap(a, b, is_wanted) => {
      (own, other) = if a.field?.slot == slot { (a, b) } else { (b, a) }
      field = own.field else panic("one side is in the slot")
      place = room(edit sieves, sieve => sieve.bits == no_bits and not sieve.overlaps)
      edit sieve = sieves[place]
      sieve.bits = Test {
        field: u32(field.offset),
        source: source_of(other.field),
        constant: other.flip,
      }

      sieve.flip = own.flip
      sieve.overlaps = is_wanted
    }
  }
}

fn room(edit sieves: List<Sieve>, has_room: fn(Sieve) -> Bool) -> Size {
  if sieves.find_where(has_room) is some(place) { return place }
  sieves.push(Sieve {})
  sieves.size - 1
}
