// Bytecode together with the inputs that it reads, so that no other field has to be loaded.

import ./assembler { SlotLayout }
import ./bytecode { Instruction, Register }
import ./shapes { Field }

pub data FieldInput { register: Register, channel: u32, slot: u32, offset: u32 }

pub data Program {
  code: List<Instruction>,
  fields: List<FieldInput> = [],
  constants: List<(Register, Int)> = [],
  register_count: Size,
}

// `registers` has the values of the constants. An intermediate result starts as the constant 0.
pub fn Program.new(
  take code: List<Instruction>,
  slots: [SlotLayout],
  registers: [i128],
) -> Program {
  var program = Program { code, register_count: registers.size }, is_set = Set<Register>()
  for instruction in program.code {
    for register in registers_read(instruction) {
      if not is_set.add(register) { continue }
      if field_in(register, slots) is some(field) {
        channel = slots[field.slot].channel.number
        program.fields.push(FieldInput {
          register,
          channel,
          slot: u32(field.slot),
          offset: u32(field.offset),
        })
      } else {
        program.constants.push((register, Int(registers[register])))
      }
    }
  }

  program
}

// Returns none for a register that holds a constant or an intermediate result.
pub fn field_in(register: Register, slots: [SlotLayout]) -> Field? {
  slot = slots.partition_point(layout => layout.first + layout.width <= register)
  Field { slot, offset: register - (try slots.get(slot)).first }
}

fn registers_read(instruction: Instruction) -> List<Register> {
  match instruction {
    :add(_, a, b) | :subtract(_, a, b) | :multiply(_, a, b) => [a, b]
    :minimum(_, a, b) | :maximum(_, a, b) | :bit_and(_, a, b) => [a, b]
    :skip_if_equal(a, b, _) | :skip_if_different(a, b, _) => [a, b]
    :skip_if_less(a, b, _) | :skip_if_at_most(a, b, _) => [a, b]
    :push(from) => [from]
    :skip(_) | :reject | :act(_) | :send(_) => []
  }
}
