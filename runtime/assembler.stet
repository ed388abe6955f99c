// Turns one rule's expressions, conditions and statements into bytecode, and checks the names,
// handles and sizes in them on the way.

part proofs/assembler

import ./bytecode { Distance, Instruction, Register, State, finishes }
import ./declarations { BuildError, Channel, Declarations, Signature }
import ./programs { Program, Term, come_from }
import ./ranges { Range, any_int, only, range_of }
import ./rules { Comparison, Condition, Expr, Operator, Slot, Statement }
import ./semantics {
  Messages, all_fit, applied, are_ints, fits, is_about, is_int, is_met, offset_of, reads_only,
  value_of,
}
import ./shapes { Field, Shape, shape_of }

// A slot's fields have consecutive registers, from `first` on.
pub data SlotLayout { channel: Channel, first: Register, width: Size }

// A condition as bytecode, and the positions of the slots that it reads. If it has a shape, a
// search tests that instead.
pub data Filter { slots: List<Size>, program: Program, shape: Shape? }

pub type Assembler {
  pub readonly known: read Declarations,
  slots: [Slot],
  pub readonly layouts: List<SlotLayout> = [],
  // What each register holds, unless that's an intermediate result.
  pub readonly inputs: List<Term?> = [],
  // The values that each register can have.
  ranges: List<Range> = [],
  constants: Map<Int, Register> = Map(),
  code: List<Instruction> = [],
}
  claim @layouts.size == @slots.size and is_laid_out(@layouts, @slots, @known, @inputs)
  claim every input in @inputs { is_in_slots(input?.field, @layouts) }
  claim every value, register in @constants {
    register < @inputs.size and @inputs[register] == Term { constant: value }
  }
  claim every method {
    @slots == old @slots
      and @layouts == old @layouts
      and identical(@known, old @known)
      and (old @inputs).is_prefix_of(@inputs)
  }

pub fn Assembler.new(known: Declarations, slots: [Slot]) -> Assembler fails BuildError {
  claim if succeeds {
    result.layouts.size == slots.size
      and every at, slot in slots { result.layouts[at].channel == slot.channel }
  }

  claim if succeeds {
    identical(result.known, known) and result.has_no_code() and fit(result.layouts, known)
  }

  var layouts = List<SlotLayout>(), inputs = List<Term?>()
  for at, slot in slots {
    width = known.channel(slot.channel).fields.size
    layouts.push(SlotLayout { channel: slot.channel, first: u32(inputs.size), width })
    inputs.append(List.filled_by(width, offset => some(Term { field: Field { slot: at, offset } })))
  }

  Assembler { known, slots, layouts, ranges: List.filled(inputs.size, any_int), inputs }
}

// Returns code that ends as `rejected` unless the condition holds.
pub fn Assembler.filter(edit self, condition: Condition) -> Filter fails BuildError {
  proved require @has_no_code()
  claim if succeeds {
    @has_no_code() and result.fits(@layouts) and result.can_go_first(@inputs)
  }

  // Its bytecode and its shape both say just what the condition does.
  claim if succeeds {
    every messages: Messages {
      result.holds(messages) == is_met(condition, @known, messages)
    }
  }

  passes = @jump_when(condition, true)
  @code.push(:reject)
  @land(passes)
  shape = shape_of(condition, @known)
  program = Program.new(replace(edit @code, []), @layouts, @inputs)
  prove every messages: Messages {
    program.passes(messages) == is_met(condition, @known, messages)
  } by {
    trial = Trial {
      code: program.code,
      inputs: @inputs,
      messages,
      verdict: is_met(condition, @known, messages),
    }

    trial.is_verdict_of(program, @layouts)
  }

  prove every trial: Trial {
    if trial.starts_with(program.code, @inputs) {
      trial.goes_on(0, program.code.size, is_met(condition, @known, trial.messages))
    }
  }

  Filter { slots: slots_read(program, shape), program, shape }
}

// Returns one program that tests all of these, so that a field which they share is loaded once.
pub fn joined(filters: [Filter], layouts: [SlotLayout], inputs: [Term?]) -> Program {
  proved require every filter in filters { filter.can_go_first(inputs) }
  proved require every input in inputs { is_in_slots(input?.field, layouts) }
  claim fits_slots(result, layouts)
  claim every messages: Messages {
    result.passes(messages) == every filter in filters { filter.holds(messages) }
  } by {
    trial_of(filters, result.code, inputs, messages).is_verdict_of(result, layouts)
  }

  var code = List<Instruction>()
  for at, filter in reverse filters {
    invariant every messages: Messages {
      trial_of(filters[at..], code, inputs, messages).is_right_from(0)
    }

    prove every messages: Messages {
      trial_of(filters[at..], filter.program.code + code, inputs, messages).is_right_from(0)
    } by {
      goes_first(filters[at..], code, inputs, messages)
    }

    code = filter.program.code + code
  }

  Program.new(code, layouts, inputs)
}

fn slots_read(program: Program, shape: Shape?) -> List<Size> {
  claim is_read_by(result, program, shape)
  claim if shape is none {
    every slot in result {
      any input in program.fields { input.slot == slot }
    }
  }

  var slots = List<Size>()
  if shape is some(test) {
    (a, b) = test.sides()
    if a is some(field) { slots.push(field.slot) }
    if b is some(field) { slots.push(field.slot) }
  } else {
    for input in program.fields { slots.push_unique(input.slot) }
  }

  slots
}

pub fn Assembler.routine(edit self, statements: [Statement]) -> Program fails BuildError {
  proved require @has_no_code()

  // It faults just if a value doesn't fit.
  claim if succeeds {
    fits_slots(result, @layouts) and every messages: Messages {
      result.passes(messages) == all_fit(statements, @known, messages)
    }
  }

  @block(statements)
  program = Program.new(replace(edit @code, []), @layouts, @inputs)
  prove every messages: Messages {
    program.passes(messages) == all_fit(statements, @known, messages)
  } by {
    trial = Trial {
      code: program.code,
      inputs: @inputs,
      messages,
      verdict: all_fit(statements, @known, messages),
    }

    trial.is_verdict_of(program, @layouts)
  }

  program
}

// The expression has to be a field or a constant.
pub fn Assembler.term(edit self, expr: Expr) -> Term fails BuildError {
  proved require expr is :constant(_) | :field(_, _)
  claim if (old self).has_no_code() { @has_no_code() }
  claim if succeeds {
    is_in_slots(result.field, @layouts)
      and every messages: Messages { result.value(messages) == value_of(expr, @known, messages) }
  }

  register = @evaluate(expr)
  @inputs[register] else panic("it needs no code")
}

// Returns the register that will have this value. A field or a constant needs no code.
pub fn Assembler.evaluate(edit self, expr: Expr) -> Register fails BuildError {
  claim (old @code).is_prefix_of(@code)
  claim if expr is :constant(_) | :field(_, _) { @code == old @code }
  claim if succeeds { result < @inputs.size and reads_only(expr, @slots) }
  claim if succeeds and result < @inputs.size and @inputs[result] is some(term) {
    every messages: Messages { term.value(messages) == value_of(expr, @known, messages) }
  }

  claim if succeeds {
    every trial: Trial {
      if trial.includes(@code, @inputs, old @code.size, []) {
        trial.computes(
          old @code.size,
          @code.size,
          old @inputs.size,
          result,
          value_of(expr, @known, trial.messages),
        )
      }
    }
  }

  match expr {
    :constant(value) => @constant(value)
    :field(slot, name) => @field(slot, name)
    :apply(operator, left, right) => {
      a = @evaluate(left)
      b = @evaluate(right)
      range = range_of(operator, @ranges[a], @ranges[b]) else fail :too_wide
      to = @add_register(none, range)
      @code.push(arithmetic(operator, to, a, b))
      to
    }
    :now => {
      to = @add_register(none, any_int)
      @code.push(:read_clock(to))
      to
    }
  }
}

fn Assembler.add_register(edit self, input: Term?, range: Range) -> Register {
  proved require input?.field is none

  @inputs.push(input)
  @ranges.push(range)
  u32(@inputs.size - 1)
}

fn Assembler.constant(edit self, value: Int) -> Register {
  claim @code == old @code and result < @inputs.size and @inputs[result] == Term { constant: value }

  if @constants.get(value) is some(known) { return known }
  register = @add_register(Term { constant: value }, only(value))
  @constants[value] = register
  register
}

fn Assembler.field(self, slot: Slot, name: Text) -> Register fails BuildError {
  claim if succeeds {
    result < @inputs.size
      and @inputs[result]?.field
        == Field { slot: slot.position, offset: offset_of(slot, name, @known) }
  }

  if @slots.get(slot.position) != slot { fail :foreign_handle }
  channel = @known.channel(slot.channel)
  offset = channel.fields.find(name) else fail :unknown_field(channel.name, name)
  @layouts[slot.position].first + u32(offset)
}

fn Assembler.block(edit self, statements: [Statement]) fails BuildError {
  claim (old @code).is_prefix_of(@code)
  claim if succeeds {
    every trial: Trial {
      if trial.includes(@code, @inputs, old @code.size, []) {
        trial.goes_on(old @code.size, @code.size, all_fit(statements, @known, trial.messages))
      }
    }
  }

  for statement in statements { @statement(statement) }
}

fn Assembler.statement(edit self, statement: Statement) fails BuildError {
  claim (old @code).is_prefix_of(@code)
  claim if succeeds {
    every trial: Trial {
      if trial.includes(@code, @inputs, old @code.size, []) {
        trial.goes_on(old @code.size, @code.size, fits(statement, @known, trial.messages))
      }
    }
  }

  match statement {
    :act(kind, values) => {
      @push_fields(@known.action(kind), values)
      @code.push(:act(kind))
    }
    :send(channel, values) => {
      @push_fields(@known.channel(channel), values)
      @code.push(:send(channel))
    }
    :send_timed(channel, values, start, end) => {
      @push_fields(@known.channel(channel), values)
      if start is some(time) { @push_value(time) }
      if end is some(time) { @push_value(time) }
      @code.push(:send_timed(channel, start is not none, end is not none))
    }
    :branch(condition, then, otherwise) => {
      to_otherwise = @jump_when(condition, false)
      @block(then)
      to_end = @jump(:skip(0))
      @land(to_otherwise)
      @block(otherwise)
      @land(to_end)
    }
  }
}

fn Assembler.push_fields(edit self, signature: Signature, values: [Expr]) fails BuildError {
  claim (old @code).is_prefix_of(@code)
  claim if succeeds {
    every trial: Trial {
      if trial.includes(@code, @inputs, old @code.size, []) {
        trial.goes_on(old @code.size, @code.size, are_ints(values, @known, trial.messages))
      }
    }
  }

  if values.size != signature.fields.size {
    fail :wrong_value_count(signature.name, signature.fields.size, values.size)
  }

  for value in values { @push_value(value) }
}

fn Assembler.push_value(edit self, value: Expr) fails BuildError {
  claim (old @code).is_prefix_of(@code)
  claim if succeeds {
    every trial: Trial {
      if trial.includes(@code, @inputs, old @code.size, []) {
        trial.goes_on(old @code.size, @code.size, is_int(value, @known, trial.messages))
      }
    }
  }

  register = @evaluate(value)
  @code.push(:push(register))
}

// Writes code that jumps if the condition's value is `outcome`, and otherwise carries on. Returns
// the positions of its jumps, which `land` gives a target.
fn Assembler.jump_when(edit self, condition: Condition, outcome: Bool) -> List<Size>
    fails BuildError {
  claim if succeeds { is_about(condition, @slots) }
  claim (old @code).is_prefix_of(@code)
  claim if succeeds {
    every at in result { old @code.size <= at < @code.size }
  }

  claim if succeeds {
    every trial: Trial {
      if trial.includes(@code, @inputs, old @code.size, result) {
        trial.branches(
          old @code.size,
          @code.size,
          result,
          is_met(condition, @known, trial.messages) == outcome,
        )
      }
    }
  }

  match condition {
    :compare(comparison, left, right) => {
      a = @evaluate(left)
      b = @evaluate(right)
      @jump(skip_when(comparison, outcome, a, b))
    }
    :all_of(parts) => @short_circuit(parts, false, outcome)
    :any_of(parts) => @short_circuit(parts, true, outcome)
    :opposite(inner) => @jump_when(inner, not outcome)
  }
}

// The first part whose value is `decisive` gives the whole list that value.
fn Assembler.short_circuit(
  edit self,
  parts: [Condition],
  decisive: Bool,
  outcome: Bool,
) -> List<Size> fails BuildError {
  claim if succeeds {
    every part in parts { is_about(part, @slots) }
  }

  claim (old @code).is_prefix_of(@code)
  claim if succeeds {
    every at in result { old @code.size <= at < @code.size }
  }

  claim if succeeds {
    every trial: Trial {
      if trial.includes(@code, @inputs, old @code.size, result) {
        trial.branches(
          old @code.size,
          @code.size,
          result,
          is_decided(parts, decisive, @known, trial.messages) == (outcome == decisive),
        )
      }
    }
  }

  var decided = List<Size>()
  for done, part in parts {
    invariant (old @code).is_prefix_of(@code)
    invariant every at in decided { old @code.size <= at < @code.size }
    invariant every trial: Trial {
      if trial.includes(@code, @inputs, old @code.size, decided) {
        trial.branches(
          old @code.size,
          @code.size,
          decided,
          is_decided(parts[..done], decisive, @known, trial.messages),
        )
      }
    }

    decided.append(@jump_when(part, decisive))
  }

  if outcome == decisive { return decided }
  undecided = @jump(:skip(0))
  @land(decided)
  undecided
}

fn Assembler.jump(edit self, instruction: Instruction) -> List<Size> {
  @code.push(instruction)
  [@code.size - 1]
}

// Makes these jumps lead to the next instruction that's written.
fn Assembler.land(edit self, jumps: [Size]) {
  claim @inputs == old @inputs and has_landed(old @code, @code, jumps)

  for at in jumps {
    @code[at] = with_distance(@code[at], u32(@code.size - at - 1))
  }
}

fn with_distance(jump: Instruction, distance: Distance) -> Instruction {
  match jump {
    :skip(_) => :skip(distance)
    :skip_if_equal(a, b, _) => :skip_if_equal(a, b, distance)
    :skip_if_different(a, b, _) => :skip_if_different(a, b, distance)
    :skip_if_less(a, b, _) => :skip_if_less(a, b, distance)
    :skip_if_at_most(a, b, _) => :skip_if_at_most(a, b, distance)
    else => panic("only a jump has a distance")
  }
}

table skip_when(comparison: Comparison, outcome: Bool, a: Register, b: Register) -> Instruction {
  :equal   | true  | _ | _ => :skip_if_equal(a, b, 0)
  :equal   | false | _ | _ => :skip_if_different(a, b, 0)
  :less    | true  | _ | _ => :skip_if_less(a, b, 0)
  :less    | false | _ | _ => :skip_if_at_most(b, a, 0)
  :at_most | true  | _ | _ => :skip_if_at_most(a, b, 0)
  :at_most | false | _ | _ => :skip_if_less(b, a, 0)
}

fn arithmetic(operator: Operator, to: Register, a: Register, b: Register) -> Instruction {
  match operator {
    :add => :add(to, a, b)
    :subtract => :subtract(to, a, b)
    :multiply => :multiply(to, a, b)
    :minimum => :minimum(to, a, b)
    :maximum => :maximum(to, a, b)
    :bit_and => :bit_and(to, a, b)
  }
}

// Other modules' claims are written in terms of these definitions.

pub spec fn Filter.holds(self, messages: Messages) -> Bool {
  if @shape is some(shape) { shape.holds(messages) } else { @program.passes(messages) }
}

// It reads only fields that these slots have, and knows which slots it reads.
pub spec fn Filter.fits(self, layouts: [SlotLayout]) -> Bool {
  is_read_by(@slots, @program, @shape)
    and (every slot in @slots { slot < layouts.size })
    and fits_slots(@program, layouts)
    and if @shape is some(shape) {
      shape.has_two_sides()
        and is_in_slots(shape.sides().0, layouts)
        and is_in_slots(shape.sides().1, layouts)
    }
}

pub spec fn fits_slots(program: Program, layouts: [SlotLayout]) -> Bool {
  every input in program.fields {
    layouts.get(input.slot) is some(layout)
      and input.channel == layout.channel.number
      and input.offset < layout.width
  }
}

spec fn is_read_by(slots: [Size], program: Program, shape: Shape?) -> Bool {
  test = shape else return every input in program.fields { slots.has(input.slot) }
  every slot: Size {
    slots.has(slot) == (test.sides().0?.slot == slot or test.sides().1?.slot == slot)
  }
}

pub spec fn is_in_slots(field: Field?, layouts: [SlotLayout]) -> Bool {
  if field is some(known) {
    known.slot < layouts.size and known.offset < layouts[known.slot].width
  }
}

// Each slot's channel was declared here, and is as wide as the slot.
pub spec fn fit(layouts: [SlotLayout], known: Declarations) -> Bool {
  every layout in layouts {
    layout.channel.label == known.label
      and known.channels.get(layout.channel.number)?.fields.size == layout.width
  }
}

pub spec fn Assembler.has_no_code(self) -> Bool { @code.size == 0 }
