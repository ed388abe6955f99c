// Bytecode together with the inputs that it reads, so that no other field has to be loaded.

import ./assembler { SlotLayout }
import ./bytecode { Instruction, Register, State, finishes }
import ./semantics { Messages }
import ./shapes { Field, value_in }

// A field of the message in some slot, or else a constant.
pub data Term { field: Field? = none, constant: Int = 0 } where field is none or constant == 0

pub fn Term.slot(self) -> Size? { @field?.slot }

pub data FieldInput { register: Register, channel: u32, slot: u32, offset: u32 }

pub type Program {
  pub readonly code: List<Instruction>,
  pub readonly fields: List<FieldInput>,
  pub readonly constants: List<(Register, Int)>,
  pub readonly register_count: Size,
}
  // Each register that's read is loaded, so nothing that other code left there matters.
  claim every instruction in @code {
    every register: Register {
      if reads(instruction, register) {
        register < @register_count and loads(@fields, @constants, register)
      }
    }
  }
  claim loads_none_twice(@fields, @constants)

// `inputs` says what each register holds. An intermediate result has none, and starts as 0.
pub fn Program.new(take code: List<Instruction>, slots: [SlotLayout], inputs: [Term?]) -> Program {
  claim result.code == code and result.register_count == inputs.size
  claim come_from(result.fields, result.constants, slots, inputs)

  var fields = List<FieldInput>(), constants = List<(Register, Int)>()
  read = registers_read(code)
  for done, register in read {
    invariant every other: Register { loads(fields, constants, other) == read[..done].has(other) }

    term = inputs[register] else Term {}
    if term.field is some(field) {
      channel = slots[field.slot].channel.number
      fields.push(FieldInput {
        register,
        channel,
        slot: u32(field.slot),
        offset: u32(field.offset),
      })
    } else {
      constants.push((register, term.constant))
    }
  }

  Program { code, fields, constants, register_count: inputs.size }
}

// Returns a filter that passes if two terms are equal.
pub fn Program.equality(a: Term, b: Term, slots: [SlotLayout]) -> Program {
  claim come_from(result.fields, result.constants, slots, [a, b])
  claim every messages: Messages {
    result.passes(messages) == (a.value(messages) == b.value(messages))
  } by {
    registers = [a.value(messages), b.value(messages)]
    result.runs_alike(State { at: 0, registers, now: messages.now }, messages)
  }

  Program.new([:skip_if_equal(0, 1, 1), :reject], slots, [a, b])
}

// Has it read one slot's message from slot 0, and any other from slot 1.
pub fn Program.renumber(edit self, own_slot: Size) {
  for edit input in @fields { input.slot = u32(Int(input.slot != own_slot)) }
}

// Lists each just once.
fn registers_read(code: [Instruction]) -> List<Register> {
  claim every instruction in code {
    every register: Register {
      if reads(instruction, register) { result.has(register) }
    }
  }

  claim every at, register in result { not result[..at].has(register) }

  var registers = Set<Register>()
  for done, instruction in code {
    invariant every earlier in 0..done {
      every register: Register {
        if reads(code[earlier], register) { registers.has(register) }
      }
    }

    (a, b) = operands(instruction) else continue
    registers.add(a)
    registers.add(b)
  }

  registers.keys()
}

fn operands(instruction: Instruction) -> (Register, Register)? {
  match instruction {
    :add(_, a, b) | :subtract(_, a, b) | :multiply(_, a, b) => (a, b)
    :minimum(_, a, b) | :maximum(_, a, b) | :bit_and(_, a, b) => (a, b)
    :skip_if_equal(a, b, _) | :skip_if_different(a, b, _) => (a, b)
    :skip_if_less(a, b, _) | :skip_if_at_most(a, b, _) => (a, b)
    :push(from) => (from, from)
    :read_clock(_) | :skip(_) | :reject | :act(_) | :send(_) | :send_timed(_, _, _) => none
  }
}

// The claims above are written in terms of these definitions.

pub spec fn Term.value(self, messages: Messages) -> Int { value_in(@field, messages) + @constant }

// Whether the code gets to its end, once it's loaded with these messages.
pub spec fn Program.passes(self, messages: Messages) -> Bool {
  opaque

  any state: State { @is_loaded(state, messages) and finishes(@code, state) }
}

pub spec fn Program.is_loaded(self, state: State, messages: Messages) -> Bool {
  state.at == 0
    and state.now == messages.now
    and state.registers.size >= @register_count
    and (every input in @fields {
      state.read(input.register) == messages.field(input.slot, input.offset)
    })
    and every constant in @constants { state.read(constant.0) == constant.1 }
}

pub spec fn come_from(
  fields: [FieldInput],
  constants: [(Register, Int)],
  slots: [SlotLayout],
  inputs: [Term?],
) -> Bool {
  (every input in fields {
    input.register < inputs.size
      and inputs[input.register]?.field == Field { slot: input.slot, offset: input.offset }
      and slots.get(input.slot)?.channel.number == input.channel
  })
    and every constant in constants {
      constant.0 < inputs.size
        and if inputs[constant.0] is some(term) {
          term.field is none and term.constant == constant.1
        } else {
          constant.1 == 0
        }
    }
}

spec fn reads(instruction: Instruction, register: Register) -> Bool {
  operands(instruction) is some((a, b)) and (register == a or register == b)
}

spec fn loads(fields: [FieldInput], constants: [(Register, Int)], register: Register) -> Bool {
  (any input in fields { input.register == register })
    or any constant in constants { constant.0 == register }
}

spec fn loads_none_twice(fields: [FieldInput], constants: [(Register, Int)]) -> Bool {
  (every at, input in fields { not loads(fields[..at], constants, input.register) })
    and every at, constant in constants { not loads([], constants[..at], constant.0) }
}

// However the other registers start, a program that's been loaded ends in the same way.
pub proof fn Program.runs_alike(self, state: State, messages: Messages) {
  require @is_loaded(state, messages)
  claim finishes(@code, state) == @passes(messages)

  prove every other: State {
    if @is_loaded(other, messages) { finishes(@code, other) == finishes(@code, state) }
  } by {
    only_operands_matter(@code, state, other)
  }
}

proof fn only_operands_matter(code: [Instruction], a: State, b: State) {
  require a.at == b.at and a.now == b.now
  require every instruction in code {
    every register: Register {
      if reads(instruction, register) {
        register < min(a.registers.size, b.registers.size) and a.read(register) == b.read(register)
      }
    }
  }

  decreases code.size - a.at
  claim finishes(code, a) == finishes(code, b)

  if code.get(a.at) is some(instruction) {
    only_operands_matter(code, a.after(instruction), b.after(instruction))
  }
}
