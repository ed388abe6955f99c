// Why a step's key, sieves and bytecode together test just the conditions that are due there.

part of plans

pub spec fn Plan.is_for(self, rule: CompiledRule, order: [Size]) -> Bool {
  identical(@outline.rule, rule) and @outline.order == order
}

pub spec fn Plan.has_no_memos(self) -> Bool {
  every step in @steps { step.memo is none }
}

pub spec fn Plan.uses_tables_from(self, first: Int) -> Bool {
  every step in @steps {
    if step.memo is some(table) { table.number == first + step.slot }
  }
}

pub spec fn Plan.has_indexes_in(self, queues: [Queue]) -> Bool {
  every step in @steps { step.has_index_in(queues) }
}

pub spec fn Step.has_index_in(self, queues: [Queue]) -> Bool {
  queues.get(@lookup.channel) is some(queue) and queue.key_fields(@lookup.index) == @key_fields
}

pub spec fn stage_of(outline: Outline, at: Size) -> Stage {
  Stage { rule: outline.rule, order: outline.order, at, firsts: outline.firsts }
}

spec fn is_step_of(outline: Outline, at: Size, step: Step) -> Bool {
  outline.order.get(at) == step.slot
    and outline.firsts.get(step.slot) == step.first
    and step.lookup.channel == channel_of(outline.rule, step.slot)
    and max(step.lookup.sources[0], step.lookup.sources[1]) < step.first
    and stage_of(outline, at).is_decided_by(step.tests())
    and are_rivals(step.rivals(), outline.rule, outline.order, at)
    and are_peers_in(step.peers(), outline, at)
}

pub spec fn are_peers_in(peers: [Size], outline: Outline, at: Size) -> Bool {
  opaque

  every place, peer in peers {
    peer != at
      and is_in_group(peer, outline, at)
      and every earlier in 0..place { peers[earlier] < peer }
  }
}

// Whether a step is the one at `at`, or could be its peer.
pub spec fn is_in_group(member: Size, outline: Outline, at: Size) -> Bool {
  at <= member < outline.order.size
    and share_a_channel(outline.rule, outline.slot(at), outline.slot(member))
    and every other in at..member { not depends(outline.rule, outline.order, member, other) }
}

spec fn may_remember(outline: Outline, at: Size, table: MemoTable) -> Bool {
  position(0, outline.order) < min(at, 2)
    and only_meets_lead(outline.rule, outline.slot(at))
    and table.lead_channel == channel_of(outline.rule, 0)
}

// One place in an order. `firsts` says where each slot's fields go among a search's values.
pub data Stage { rule: CompiledRule, order: List<Size>, at: Size, firsts: List<Source> }

// All that a step asks of a message. It leaves out which index has the key.
pub spec data Tests {
  lookup: Lookup,
  key_fields: List<Size>,
  sieves: List<Sieve>,
  filters: List<Program>,
}

pub spec fn Step.tests(self) -> Tests {
  first: List<Sieve> = if @sieve is some(sieve) { [sieve] } else { [] }
  lookup = Lookup { ..@lookup, index: 0 }
  extras = @extras else return Tests { lookup, key_fields: @key_fields, sieves: first, filters: [] }
  Tests { lookup, key_fields: @key_fields, sieves: first + extras.sieves, filters: extras.filters }
}

pub spec fn Step.rivals(self) -> [Size] {
  if @extras is some(extras) { extras.rivals } else { [] }
}

pub spec fn Step.peers(self) -> [Size] {
  if @extras is some(extras) { extras.peers } else { [] }
}

pub spec fn Lookup.key_in(self, values: [Int]) -> Key {
  [item_at(values, @sources[0]) | @constants[0], item_at(values, @sources[1]) | @constants[1]]
}

pub spec fn Stage.is_decided_by(self, tests: Tests) -> Bool {
  opaque

  @can_run(tests.sieves, tests.filters) and every scene: Scene {
    is_keyed =
      is_key_of(tests.lookup.key_in(scene.values), tests.key_fields, scene.messages.fields(@slot()))
    is_passed = @passes(tests.sieves, tests.filters, scene)
    if @is_set(scene) {
      if passes_stage(@rule, @order, @at, scene.messages) {
        is_passed and is_keyed
      } else {
        not is_passed or (@at > 0 and not is_keyed)
      }
    }
  }
}

pub spec fn Stage.slot(self) -> Size { @order.get(@at) else 0 }

spec fn Stage.width(self) -> Size { @rule.slots.get(@slot())?.width else 0 }

spec fn Stage.is_valid(self) -> Bool {
  @at < @order.size
    and @firsts.size == @rule.slots.size
    and @slot() < @firsts.size
    and position(@slot(), @order) == @at
}

// Whether the values have each field that the step reads from another message.
pub spec fn Stage.is_set(self, scene: Scene) -> Bool {
  scene.has_at(zero, none) and every field: Field {
    if @knows(field) { scene.has_at(place_of(field, @firsts), field) }
  }
}

pub spec fn Stage.knows(self, field: Field) -> Bool {
  step = position(field.slot, @order)
  is_in_slots(field, @rule.slots) and step < @at and depends(@rule, @order, @at, step)
}

spec fn Stage.knows_source(self, source: Source) -> Bool {
  source == zero or any field: Field { @knows(field) and source == place_of(field, @firsts) }
}

spec fn place_of(field: Field?, firsts: [Source]) -> Int {
  if field is some(known) { (firsts.get(known.slot) else 0) + known.offset } else { 0 }
}

pub spec fn Stage.can_run(self, sieves: [Sieve], programs: [Program]) -> Bool {
  read_within(sieves, @width()) and every program in programs { fits_slots(program, @rule.slots) }
}

spec fn Stage.can_test(self, binding: Binding) -> Bool {
  binding.offset < @width()
    and is_in_slots(binding.source.field, @rule.slots)
    and if binding.source.field is some(field) { field.slot == @slot() or @knows(field) }
}

pub spec fn Stage.passes(self, sieves: [Sieve], programs: [Program], scene: Scene) -> Bool {
  scene.passes(sieves, @slot()) and every program in programs { program.passes(scene.messages) }
}

spec fn Stage.keeps(self, bindings: [Binding], scene: Scene) -> Bool {
  every binding in bindings {
    scene.messages.field(@slot(), binding.offset) == binding.source.value(scene.messages)
  }
}

spec fn Stage.meets(self, filters: [Filter], scene: Scene) -> Bool {
  every filter in filters {
    if is_due(filter, @order, @at) { filter.holds(scene.messages) }
  }
}

spec fn has_part(lookup: Lookup, part: Int, keyed: [Binding], firsts: [Source]) -> Bool {
  source = keyed.get(part)?.source else Term {}
  0 <= part < key_width
    and lookup.sources[part] == place_of(source.field, firsts)
    and lookup.constants[part] == source.constant
}

spec fn are_rivals(rivals: [Size], rule: CompiledRule, order: [Size], at: Size) -> Bool {
  at < order.size and rivals.all_distinct(slot => slot) and every slot: Size {
    rivals.has(slot) == (position(slot, order) < at and share_a_channel(rule, slot, order[at]))
  }
}

spec fn are_peers(
  peers: [Size],
  rule: CompiledRule,
  order: [Size],
  at: Size,
  needs: [List<Size>],
) -> Bool {
  every place, peer in peers {
    at < peer < min(order.size, needs.size)
      and share_a_channel(rule, order[peer], order[at])
      and (every need in needs[peer] { need < at })
      and every earlier in 0..place { peers[earlier] < peer }
  }
}

// A shape that's due has the step's message on one side, and something known on the other.
proof fn Stage.can_sieve(self, number: Size, shape: Shape) {
  require @is_valid() and number < @rule.filters.size
  require @rule.filters[number].shape == shape and is_due(@rule.filters[number], @order, @at)
  claim shape.has_two_sides()
  claim shape.own_side(@slot()) is some(own) and own.slot == @slot() and own.offset < @width()
  claim if shape.other_side(@slot()) is some(field) { @knows(field) }
}

proof fn Stage.is_decided(
  self,
  tests: Tests,
  bindings: [Binding],
  keyed: [Binding],
  unkeyed: [Binding],
) {
  require @is_valid() and @can_run(tests.sieves, tests.filters)
  require every binding in bindings {
    is_binding(binding, @rule, @order, @at) and @can_test(binding)
  }

  require every group in @rule.equalities {
    binds_all(bindings, group, anchor(group, @order), @slot())
  }

  require keyed.size <= key_width and tests.key_fields == keyed.map(part => part.offset)
  require has_part(tests.lookup, 0, keyed, @firsts) and has_part(tests.lookup, 1, keyed, @firsts)
  require every binding in keyed { bindings.has(binding) and binding.source.slot() != @slot() }
  require every binding in unkeyed { bindings.has(binding) }
  require every binding in bindings { unkeyed.has(binding) or (@at > 0 and keyed.has(binding)) }
  require every scene: Scene {
    if @is_set(scene) {
      @passes(tests.sieves, tests.filters, scene) == @is_met(unkeyed, scene)
    }
  }

  claim @is_decided_by(tests)

  prove every scene: Scene {
    passes_stage(@rule, @order, @at, scene.messages) == @is_met(bindings, scene)
  } by {
    unfold passes_stage(@rule, @order, @at, scene.messages)
  }

  prove every scene: Scene {
    if @is_set(scene) {
      is_key_of(tests.lookup.key_in(scene.values), tests.key_fields, scene.messages.fields(@slot()))
        == @keeps(keyed, scene)
    }
  } by {
    @knows_key_part(tests.lookup, 0, keyed, scene)
    @knows_key_part(tests.lookup, 1, keyed, scene)
  }

  unfold @is_decided_by(tests)
}

spec fn Stage.is_met(self, bindings: [Binding], scene: Scene) -> Bool {
  (@at > 0 or not has_two_constants(@rule, @order))
    and @keeps(bindings, scene)
    and @meets(@rule.filters, scene)
}

proof fn Stage.knows_key_part(self, lookup: Lookup, part: Int, keyed: [Binding], scene: Scene) {
  require @is_set(scene) and has_part(lookup, part, keyed, @firsts)
  require if keyed.get(part)?.source.field is some(field) { @knows(field) }
  claim lookup.key_in(scene.values)[part]
    == (keyed.get(part)?.source else Term {}).value(scene.messages)

  source = keyed.get(part)?.source else Term {}
  or_adds_to_zero(item_at(scene.values, lookup.sources[part]), source.constant)
}

proof fn or_adds_to_zero(a: Int, b: Int) {
  require a == 0 or b == 0, Int.min_value() <= a + b <= Int.max_value()
  claim (a | b) == a + b
}
