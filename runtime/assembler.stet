// Turns one rule's expressions, conditions and statements into bytecode, and checks the names,
// handles and sizes in them on the way.

import ./bytecode { Distance, Instruction, Register }
import ./declarations { BuildError, Channel, Declarations, Signature }
import ./programs { Program, Term }
import ./rules { Comparison, Condition, Expr, Operator, Slot, Statement }
import ./shapes { Field, Shape, shape_of }

// A slot's fields have consecutive registers, from `first` on.
pub data SlotLayout { channel: Channel, first: Register, width: Size }

// A condition as bytecode, and the positions of the slots that it reads. If it has a shape, a
// search tests that instead.
pub data Filter { slots: List<Size>, program: Program, shape: Shape? }

const int_magnitude: i128 = i128(Int.max_value()) + 1

pub type Assembler {
  known: read Declarations,
  slots: [Slot],
  pub readonly layouts: List<SlotLayout> = [],
  // What each register holds, unless that's an intermediate result.
  pub readonly inputs: List<Term?> = [],
  // No register's value is ever further from 0 than its magnitude.
  magnitudes: List<i128> = [],
  constants: Map<Int, Register> = Map(),
  code: List<Instruction> = [],
}
  claim every method { @layouts == old @layouts }

pub fn Assembler.new(known: Declarations, slots: [Slot]) -> Assembler fails BuildError {
  claim if succeeds {
    result.layouts.size == slots.size
      and every at, slot in slots { result.layouts[at].channel == slot.channel }
  }

  var assembler = Assembler { known, slots }
  for at, slot in slots {
    first = u32(assembler.inputs.size)
    width = known.channel(slot.channel).fields.size
    assembler.layouts.push(SlotLayout { channel: slot.channel, first, width })
    for offset in 0..width {
      _ = assembler.add_register(Term { field: Field { slot: at, offset } }, int_magnitude)
    }
  }

  assembler
}

// Returns code that ends as `rejected` unless the condition holds.
pub fn Assembler.filter(edit self, condition: Condition) -> Filter fails BuildError {
  passes = @jump_when(condition, true)
  @code.push(:reject)
  @land(passes)
  shape = shape_of(condition, @known)
  program = Program.new(replace(edit @code, []), @layouts, @inputs)
  Filter { slots: slots_read(program, shape), program, shape }
}

fn slots_read(program: Program, shape: Shape?) -> List<Size> {
  var slots = List<Size>()
  if shape is some(test) {
    (a, b) = test.sides()
    if a is some(field) { slots.push(field.slot) }
    if b is some(field) { slots.push(field.slot) }
  } else {
    for input in program.fields { slots.push_unique(input.slot) }
  }

  slots
}

pub fn Assembler.routine(edit self, statements: [Statement]) -> List<Instruction> fails BuildError {
  @block(statements)
  replace(edit @code, [])
}

// The expression has to be a field or a constant.
pub fn Assembler.term(edit self, expr: Expr) -> Term fails BuildError {
  register = @evaluate(expr)
  @inputs[register] else panic("it needs no code")
}

// Returns the register that will have this value. A field or a constant needs no code.
pub fn Assembler.evaluate(edit self, expr: Expr) -> Register fails BuildError {
  match expr {
    :constant(value) => @constant(value)
    :field(slot, name) => @field(slot, name)
    :apply(operator, left, right) => {
      a = @evaluate(left)
      b = @evaluate(right)
      magnitude = result_magnitude(operator, @magnitudes[a], @magnitudes[b]) else fail :too_wide
      to = @add_register(none, magnitude)
      @code.push(arithmetic(operator, to, a, b))
      to
    }
  }
}

fn Assembler.add_register(edit self, input: Term?, magnitude: i128) -> Register {
  @inputs.push(input)
  @magnitudes.push(magnitude)
  u32(@inputs.size - 1)
}

fn Assembler.constant(edit self, value: Int) -> Register {
  if @constants.get(value) is some(known) { return known }
  register = @add_register(Term { constant: value }, i128(value).abs())
  @constants[value] = register
  register
}

fn Assembler.field(edit self, slot: Slot, name: Str) -> Register fails BuildError {
  if @slots.get(slot.position) != slot { fail :foreign_handle }
  channel = @known.channel(slot.channel)
  offset = channel.fields.find(name) else fail :unknown_field(channel.name, name)
  @layouts[slot.position].first + u32(offset)
}

fn Assembler.block(edit self, statements: [Statement]) fails BuildError {
  for statement in statements {
    match statement {
      :act(kind, values) => @output(@known.action(kind), values, :act(kind))
      :send(channel, values) => @output(@known.channel(channel), values, :send(channel))
      :branch(condition, then, otherwise) => {
        to_otherwise = @jump_when(condition, false)
        @block(then)
        to_end = @jump(:skip(0))
        @land(to_otherwise)
        @block(otherwise)
        @land(to_end)
      }
    }
  }
}

fn Assembler.output(edit self, signature: Signature, values: [Expr], close: Instruction)
    fails BuildError {
  if values.size != signature.fields.size {
    fail :wrong_value_count(signature.name, signature.fields.size, values.size)
  }

  for value in values {
    register = @evaluate(value)
    @code.push(:push(register))
  }

  @code.push(close)
}

// Writes code that jumps if the condition's value is `outcome`, and otherwise carries on. Returns
// the positions of its jumps, which `land` gives a target.
fn Assembler.jump_when(edit self, condition: Condition, outcome: Bool) -> List<Size>
    fails BuildError {
  match condition {
    :compare(comparison, left, right) => {
      a = @evaluate(left)
      b = @evaluate(right)
      @jump(skip_when(comparison, outcome, a, b))
    }
    :all_of(parts) => @short_circuit(parts, false, outcome)
    :any_of(parts) => @short_circuit(parts, true, outcome)
    :opposite(inner) => @jump_when(inner, not outcome)
  }
}

// The first part whose value is `decisive` gives the whole list that value.
fn Assembler.short_circuit(
  edit self,
  parts: [Condition],
  decisive: Bool,
  outcome: Bool,
) -> List<Size> fails BuildError {
  var decided = List<Size>()
  for part in parts { decided.append(@jump_when(part, decisive)) }
  if outcome == decisive { return decided }
  undecided = @jump(:skip(0))
  @land(decided)
  undecided
}

fn Assembler.jump(edit self, instruction: Instruction) -> List<Size> {
  @code.push(instruction)
  [@code.size - 1]
}

// Makes these jumps lead to the next instruction that's written.
fn Assembler.land(edit self, jumps: [Size]) {
  for at in jumps {
    @code[at] = with_distance(@code[at], u32(@code.size - at - 1))
  }
}

fn with_distance(jump: Instruction, distance: Distance) -> Instruction {
  match jump {
    :skip(_) => :skip(distance)
    :skip_if_equal(a, b, _) => :skip_if_equal(a, b, distance)
    :skip_if_different(a, b, _) => :skip_if_different(a, b, distance)
    :skip_if_less(a, b, _) => :skip_if_less(a, b, distance)
    :skip_if_at_most(a, b, _) => :skip_if_at_most(a, b, distance)
    else => panic("only a jump has a distance")
  }
}

table skip_when(comparison: Comparison, outcome: Bool, a: Register, b: Register) -> Instruction {
  :equal   | true  | _ | _ => :skip_if_equal(a, b, 0)
  :equal   | false | _ | _ => :skip_if_different(a, b, 0)
  :less    | true  | _ | _ => :skip_if_less(a, b, 0)
  :less    | false | _ | _ => :skip_if_at_most(b, a, 0)
  :at_most | true  | _ | _ => :skip_if_at_most(a, b, 0)
  :at_most | false | _ | _ => :skip_if_less(b, a, 0)
}

fn arithmetic(operator: Operator, to: Register, a: Register, b: Register) -> Instruction {
  match operator {
    :add => :add(to, a, b)
    :subtract => :subtract(to, a, b)
    :multiply => :multiply(to, a, b)
    :minimum => :minimum(to, a, b)
    :maximum => :maximum(to, a, b)
    :bit_and => :bit_and(to, a, b)
  }
}

// Returns none if the result might not fit a register.
fn result_magnitude(operator: Operator, a: i128, b: i128) -> i128? {
  match operator {
    // The bits that two negative numbers share can make a lower one, as -3 & -2 is -4.
    :add | :subtract | :bit_and => a.checked_add(b)
    :multiply => a.checked_mul(b)
    :minimum | :maximum => max(a, b)
  }
}
