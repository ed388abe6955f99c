// Why bytecode gets to its end just when its condition is met, or its routine's values fit.
//
// A jump gets its distance after it's written, so each claim is about any finished program that has
// the code so far. It reasons backward, from the places that are known to give the right verdict.

part of assembler

// A finished program, the messages that it's run on, and the verdict that it should give.
spec data Trial { code: List<Instruction>, inputs: List<Term?>, messages: Messages, verdict: Bool }

// Whether it has this code from `start` on, but for the distances of some jumps.
spec fn Trial.includes(
  self,
  code: [Instruction],
  inputs: [Term?],
  start: Size,
  jumps: [Size],
) -> Bool {
  inputs.is_prefix_of(@inputs) and code.size <= @code.size and every at in start..code.size {
    if jumps.has(at) { unaimed(@code[at]) == unaimed(code[at]) } else { @code[at] == code[at] }
  }
}

spec fn Trial.is_loaded(self, state: State) -> Bool {
  state.now == @messages.now
    and state.registers.size == @inputs.size
    and every register, input in @inputs {
      if input is some(term) { state.read(register) == term.value(@messages) }
    }
}

// Whether the code gives the right verdict from this place on.
spec fn Trial.is_right_from(self, at: Int) -> Bool {
  every state: State {
    if state.at == at and @is_loaded(state) { finishes(@code, state) == @verdict }
  }
}

// The code at `start` leaves by one of these jumps if `is_taken`, and otherwise gets to `end`.
spec fn Trial.branches(self, start: Int, end: Int, jumps: [Size], is_taken: Bool) -> Bool {
  is_rest_right = if is_taken {
    every at in jumps { @is_right_from(@target_of(at)) }
  } else {
    @is_right_from(end)
  }

  if is_rest_right { @is_right_from(start) }
}

// The code at `start` gets to `end` if `is_fit`, and otherwise stops the program.
spec fn Trial.goes_on(self, start: Int, end: Int, is_fit: Bool) -> Bool {
  is_rest_right = if is_fit { @is_right_from(end) } else { not @verdict }
  if is_rest_right { @is_right_from(start) }
}

spec fn Trial.starts_with(self, code: [Instruction], inputs: [Term?]) -> Bool {
  code.is_prefix_of(@code) and inputs.is_prefix_of(@inputs)
}

// Its code does its job whatever code comes after it.
pub spec fn Filter.can_go_first(self, inputs: [Term?]) -> Bool {
  every trial: Trial {
    if trial.starts_with(@program.code, inputs) {
      trial.goes_on(0, @program.code.size, @holds(trial.messages))
    }
  }
}

spec fn trial_of(
  filters: [Filter],
  code: [Instruction],
  inputs: [Term?],
  messages: Messages,
) -> Trial {
  Trial { code, inputs, messages, verdict: every filter in filters { filter.holds(messages) } }
}

spec fn Trial.target_of(self, at: Int) -> Int { at + 1 + distance_of(@code.get(at) else :reject) }

// The code at `start` gets to `end` with a value in a register, and leaves the first `kept` alone.
spec fn Trial.computes(self, start: Int, end: Int, kept: Int, register: Int, value: Int) -> Bool {
  every state: State {
    if state.at == start and @is_loaded(state) {
      later = run_straight(@code, state, end)
      later.at == end
        and @is_loaded(later)
        and finishes(@code, later) == finishes(@code, state)
        and later.read(register) == value
        and every other in 0..kept { later.read(other) == state.read(other) }
    }
  }
}

spec fn run_straight(code: [Instruction], state: State, end: Int) -> State {
  decreases end - state.at

  if end <= state.at { return state }
  run_straight(code, state, end - 1).after(code.get(end - 1) else :reject)
}

spec fn is_decided(
  parts: [Condition],
  decisive: Bool,
  known: Declarations,
  messages: Messages,
) -> Bool {
  any part in parts { is_met(part, known, messages) == decisive }
}

spec fn has_landed(before: [Instruction], after: [Instruction], jumps: [Size]) -> Bool {
  after.size == before.size and every at, instruction in after {
    if jumps.has(at) {
      unaimed(instruction) == unaimed(before[at])
        and at + 1 + distance_of(instruction) == after.size
    } else {
      instruction == before[at]
    }
  }
}

spec fn distance_of(jump: Instruction) -> Distance {
  match jump {
    :skip(distance) => distance
    :skip_if_equal(_, _, distance) | :skip_if_different(_, _, distance) => distance
    :skip_if_less(_, _, distance) | :skip_if_at_most(_, _, distance) => distance
    else => 0
  }
}

spec fn unaimed(jump: Instruction) -> Instruction {
  if distance_of(jump) == 0 { jump } else { with_distance(jump, 0) }
}

// Each of these slots has a register for each of its channel's fields.
spec fn is_laid_out(
  layouts: [SlotLayout],
  slots: [Slot],
  known: Declarations,
  inputs: [Term?],
) -> Bool {
  fit(layouts, known) and every slot, layout in layouts {
    slots.get(slot)?.channel == layout.channel
      and layout.first + layout.width <= inputs.size
      and every offset in 0..layout.width {
        inputs[layout.first + offset]?.field is some(field)
          and field.slot == slot
          and field.offset == offset
      }
  }
}

proof fn runs_add_up(code: [Instruction], state: State, middle: Int, end: Int) {
  require state.at <= middle <= end, run_straight(code, state, middle).at == middle
  decreases end - middle
  claim run_straight(code, run_straight(code, state, middle), end) == run_straight(code, state, end)
}

// Working out a second operand doesn't disturb the first.
proof fn Trial.computes_both(
  self,
  start: Int,
  middle: Int,
  end: Int,
  kept: Int,
  more: Int,
  a: Int,
  b: Int,
  x: Int,
  y: Int,
) {
  require start <= middle <= end, kept <= more, 0 <= a < more
  require @computes(start, middle, kept, a, x), @computes(middle, end, more, b, y)

  about @computes(start, middle, kept, a, x), @computes(middle, end, more, b, y)
  claim @computes(start, end, kept, a, x) and @computes(start, end, kept, b, y)

  prove every state: State {
    if state.at == start and @is_loaded(state) {
      run_straight(@code, run_straight(@code, state, middle), end)
        == run_straight(@code, state, end)
    }
  } by {
    runs_add_up(@code, state, middle, end)
  }
}

pub proof fn Filter.reads_just_its_slots(self, layouts: [SlotLayout], a: Messages, b: Messages) {
  require @fits(layouts), a.now == b.now, every slot in @slots { a.fields(slot) == b.fields(slot) }
  claim @holds(a) == @holds(b)
}

proof fn Trial.is_verdict_of(self, program: Program, layouts: [SlotLayout]) {
  require @code == program.code and @is_right_from(0) and program.register_count == @inputs.size
  require come_from(program.fields, program.constants, layouts, @inputs)
  claim program.passes(@messages) == @verdict

  registers = @inputs.map(input => (input else Term {}).value(@messages))
  program.runs_alike(State { at: 0, registers, now: @messages.now }, @messages)
}

proof fn goes_first(filters: [Filter], rest: [Instruction], inputs: [Term?], messages: Messages) {
  spec first = filters[0].program.code

  require filters.size > 0 and filters[0].can_go_first(inputs)
  require trial_of(filters[1..], rest, inputs, messages).is_right_from(0)

  claim trial_of(filters, first + rest, inputs, messages).is_right_from(0)

  prove trial_of(filters, first + rest, inputs, messages).starts_with(first, inputs)
  prove every state: State {
    if state.at == first.size {
      finishes(first + rest, state) == finishes(rest, State { ..state, at: 0 })
    }
  } by {
    never_goes_back(first, rest, state)
  }
}

proof fn never_goes_back(first: [Instruction], rest: [Instruction], state: State) {
  require state.at >= first.size
  decreases first.size + rest.size - state.at
  claim finishes(first + rest, state)
    == finishes(rest, State { ..state, at: state.at - first.size })

  if rest.get(state.at - first.size) is some(instruction) {
    never_goes_back(first, rest, state.after(instruction))
  }
}
