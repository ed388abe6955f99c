// The instructions that conditions and routines are compiled to, and their interpreter.
//
// A rule has one file of registers, which holds its messages' fields, its constants and its
// intermediate results, so no instruction has to load anything. Registers have 128 bits, and the
// compiler accepts only arithmetic that fits them. A jump can only go forward, so all code ends.

import ./declarations { ActionKind, Channel }

pub type Register = u32

// How many of the following instructions to leave out.
pub type Distance = u32

pub type Instruction =
  // These write their first register.
  | add(Register, Register, Register)
  | subtract(Register, Register, Register)
  | multiply(Register, Register, Register)
  | minimum(Register, Register, Register)
  | maximum(Register, Register, Register)
  | bit_and(Register, Register, Register)
  | skip(Distance)
  | skip_if_equal(Register, Register, Distance)
  | skip_if_different(Register, Register, Distance)
  | skip_if_less(Register, Register, Distance)
  | skip_if_at_most(Register, Register, Distance)
  // Ends a condition that doesn't hold.
  | reject
  // Adds a value to the next output.
  | push(Register)
  // These make an output of the values that were pushed since the last one.
  | act(ActionKind)
  | send(Channel)

pub type Ending = finished | rejected | out_of_range

pub type Destination = action(ActionKind) | channel(Channel)

// Its values run from the end of the previous output to `end`.
pub data Output { destination: Destination, end: Size }

// What a routine wants done. None of it happens until the routine has finished.
pub data Outbox { values: List<Int> = [], outputs: List<Output> = [] }

pub fn Outbox.clear(edit self) {
  @values.clear()
  @outputs.clear()
}

pub fn execute(code: [Instruction], edit registers: [i128], edit outbox: Outbox) -> Ending {
  claim terminates

  var next = 0
  while next < code.size {
    decreases code.size - next

    instruction = code[next]
    next += 1
    match instruction {
      :add(to, a, b) => registers[to] = registers[a] + registers[b]
      :subtract(to, a, b) => registers[to] = registers[a] - registers[b]
      :multiply(to, a, b) => registers[to] = registers[a] * registers[b]
      :minimum(to, a, b) => registers[to] = min(registers[a], registers[b])
      :maximum(to, a, b) => registers[to] = max(registers[a], registers[b])
      :bit_and(to, a, b) => registers[to] = registers[a] & registers[b]
      :skip(distance) => next += distance
      :skip_if_equal(a, b, distance) => if registers[a] == registers[b] { next += distance }
      :skip_if_different(a, b, distance) => if registers[a] != registers[b] { next += distance }
      :skip_if_less(a, b, distance) => if registers[a] < registers[b] { next += distance }
      :skip_if_at_most(a, b, distance) => if registers[a] <= registers[b] { next += distance }
      :reject => return :rejected
      :push(from) => outbox.values.push(Int.of(registers[from]) else return :out_of_range)
      :act(kind) => outbox.close(:action(kind))
      :send(channel) => outbox.close(:channel(channel))
    }
  }

  :finished
}

fn Outbox.close(edit self, destination: Destination) {
  @outputs.push(Output { destination, end: @values.size })
}
