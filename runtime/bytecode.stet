// The instructions that conditions and routines are compiled to, and their interpreter.
//
// A rule has one file of registers, which holds its messages' fields, its constants and its
// intermediate results, so only the time has to be loaded by an instruction. Registers have 128
// bits, and the compiler accepts only arithmetic that fits them. A jump can only go forward, so all
// code ends.

import ./declarations { ActionKind, Channel }
import ./timetable { Times }

pub type Register = u32

// How many of the following instructions to leave out.
pub type Distance = u32

pub type Instruction =
  // These write their first register.
  | add(Register, Register, Register)
  | subtract(Register, Register, Register)
  | multiply(Register, Register, Register)
  | minimum(Register, Register, Register)
  | maximum(Register, Register, Register)
  | bit_and(Register, Register, Register)
  | read_clock(Register)
  | skip(Distance)
  | skip_if_equal(Register, Register, Distance)
  | skip_if_different(Register, Register, Distance)
  | skip_if_less(Register, Register, Distance)
  | skip_if_at_most(Register, Register, Distance)
  // Ends a condition that doesn't hold.
  | reject
  // Adds a value to the next output.
  | push(Register)
  // These make an output of the values that were pushed since the last one.
  | act(ActionKind)
  | send(Channel)
  // The flags say whether a start, and then an end, were pushed after the fields.
  | send_timed(Channel, Bool, Bool)

pub type Ending = finished | rejected | out_of_range

pub type Destination = action(ActionKind) | channel(Channel) | timed(Channel, Times)

// Its values run from the end of the previous output to `end`.
pub data Output { destination: Destination, end: Size }

// What a routine wants done. None of it happens until the routine has finished.
pub data Outbox { values: List<Int> = [], outputs: List<Output> = [] }

pub fn Outbox.clear(edit self) {
  @values.clear()
  @outputs.clear()
}

pub fn execute(
  code: [Instruction],
  edit registers: [i128],
  edit outbox: Outbox,
  now: Int = 0,
) -> Ending {
  spec start = State { at: 0, registers: old registers, now }

  claim terminates
  claim (result == :finished) == finishes(code, start)

  var next = 0
  while next < code.size {
    decreases code.size - next
    invariant finishes(code, State { at: next, registers, now }) == finishes(code, start)

    instruction = code[next]
    next += 1
    match instruction {
      :add(to, a, b) => registers[to] = registers[a] + registers[b]
      :subtract(to, a, b) => registers[to] = registers[a] - registers[b]
      :multiply(to, a, b) => registers[to] = registers[a] * registers[b]
      :minimum(to, a, b) => registers[to] = min(registers[a], registers[b])
      :maximum(to, a, b) => registers[to] = max(registers[a], registers[b])
      :bit_and(to, a, b) => registers[to] = registers[a] & registers[b]
      :read_clock(to) => registers[to] = now
      :skip(distance) => next += distance
      :skip_if_equal(a, b, distance) => if registers[a] == registers[b] { next += distance }
      :skip_if_different(a, b, distance) => if registers[a] != registers[b] { next += distance }
      :skip_if_less(a, b, distance) => if registers[a] < registers[b] { next += distance }
      :skip_if_at_most(a, b, distance) => if registers[a] <= registers[b] { next += distance }
      :reject => return :rejected
      :push(from) => outbox.values.push(Int.of(registers[from]) else return :out_of_range)
      :act(kind) => outbox.close(:action(kind))
      :send(channel) => outbox.close(:channel(channel))
      :send_timed(channel, has_start, has_end) => outbox.close_timed(channel, has_start, has_end)
    }
  }

  :finished
}

fn Outbox.close(edit self, destination: Destination) {
  @outputs.push(Output { destination, end: @values.size })
}

fn Outbox.close_timed(edit self, channel: Channel, has_start: Bool, has_end: Bool) {
  end = if has_end { @values.pop() } else { none }
  start = if has_start { @values.pop() } else { none }
  @close(:timed(channel, Times { start, end }))
}

// What code means, for claims to use. This leaves out what a routine puts in its outbox.

// The position of the next instruction, registers that can't overflow, and the clock's time.
pub spec data State { at: Int, registers: List<Int>, now: Int }

// Whether it gets to the end, with no instruction stopping it.
pub spec fn finishes(code: [Instruction], state: State) -> Bool {
  decreases code.size - state.at

  instruction = code.get(state.at) else return true
  not state.is_stopped_by(instruction) and finishes(code, state.after(instruction))
}

pub spec fn State.read(self, register: Int) -> Int { @registers.get(register) else 0 }

spec fn State.is_stopped_by(self, instruction: Instruction) -> Bool {
  match instruction {
    :reject => true
    :push(from) => not Int.min_value() <= @read(from) <= Int.max_value()
    else => false
  }
}

pub spec fn State.after(self, instruction: Instruction) -> State {
  match instruction {
    :add(to, a, b) => @writing(to, @read(a) + @read(b))
    :subtract(to, a, b) => @writing(to, @read(a) - @read(b))
    :multiply(to, a, b) => @writing(to, @read(a) * @read(b))
    :minimum(to, a, b) => @writing(to, min(@read(a), @read(b)))
    :maximum(to, a, b) => @writing(to, max(@read(a), @read(b)))
    :bit_and(to, a, b) => @writing(to, @read(a) & @read(b))
    :read_clock(to) => @writing(to, @now)
    :skip(distance) => @skipping(true, distance)
    :skip_if_equal(a, b, distance) => @skipping(@read(a) == @read(b), distance)
    :skip_if_different(a, b, distance) => @skipping(@read(a) != @read(b), distance)
    :skip_if_less(a, b, distance) => @skipping(@read(a) < @read(b), distance)
    :skip_if_at_most(a, b, distance) => @skipping(@read(a) <= @read(b), distance)
    :reject | :push(_) | :act(_) | :send(_) | :send_timed(_, _, _) => @skipping(false, 0)
  }
}

spec fn State.writing(self, register: Register, value: Int) -> State {
  if register >= @registers.size { return @skipping(false, 0) }
  State { ..self, at: @at + 1, registers: @registers.with_item_at(register, value) }
}

spec fn State.skipping(self, is_taken: Bool, distance: Distance) -> State {
  State { ..self, at: if is_taken { @at + 1 + distance } else { @at + 1 } }
}
