// Decides which rule to try next, with bitmasks alone. Here a rule is known by its rank, and rank 0
// wins over all the others.

import bitset { BitSet }
import ./matches { waits_on }
import ./rulebook { CompiledRule }

// The channels that a rule waits on, as a mask and as a list.
data Needs { mask: BitSet, channels: List<Size> }

pub type Agenda {
  needs: List<Needs>,
  // The rules that may have a match. Taking a message away never completes one, so any other rule
  // can sleep until a message arrives.
  awake: BitSet = BitSet.new(),
  // For each channel, the sleeping rules that a message on it might complete.
  watchers: List<BitSet>,
}
  claim every needs in @needs {
    every channel: Size { needs.channels.has(channel) == needs.mask.has(channel) }
  }
  claim every method { identical(@needs, old @needs) }

pub fn Agenda.new(ranked: [CompiledRule], channel_count: Size) -> Agenda {
  claim result.is_for(ranked) and every rank in 0..ranked.size { result.watches_all(rank) }

  needs = ranked.map(rule => {
    mask = mask_of(rule)
    Needs { channels: mask.list(), mask }
  })

  var agenda = Agenda { needs, watchers: List.filled(channel_count, BitSet.new()) }
  for rank in 0..ranked.size { agenda.put_to_sleep(rank) }
  agenda
}

// Returns the channels that a rule waits on.
pub fn mask_of(rule: CompiledRule) -> BitSet {
  claim every channel: Int { result.has(channel) == waits_on(rule, channel) }

  BitSet.of(rule.slots.map(slot => Int(slot.channel.number)))
}

pub fn Agenda.wake_watchers(edit self, channel: Size) {
  claim @has_woken(channel, old self)

  @awake.add_all(@watchers[channel])
}

// For a rule that was searched, and has no match. A message on any of its channels could change
// that.
pub fn Agenda.put_to_sleep(edit self, rank: Size) {
  claim @watches_all(rank) and @changed_only(rank, old self)

  @awake.remove(rank)
  for channel in @needs[rank].channels { @watchers[channel].add(rank) }
}

// Returns the best rule that's awake and has a message on each of its channels. The better ones are
// dismissed without a search.
pub fn Agenda.next(edit self, nonempty: BitSet) -> Size? {
  claim if result is some(rank) {
    (old @awake).has(rank) and nonempty.has_all(@needs[rank].mask)
  }

  claim every rank, needs in @needs {
    if (old @awake).has(rank) and nonempty.has_all(needs.mask) {
      @awake.has(rank) and result is some(best) and best <= rank
    }
  }

  claim every rank: Int {
    if @is_awake(rank) { (old self).is_awake(rank) }
  }

  claim if (old self).is_watchful(nonempty) { @is_watchful(nonempty) }

  var from = 0
  while @awake.first_from(from) is some(rank) {
    invariant every other: Int {
      if other >= from { @awake.has(other) == (old @awake).has(other) }
    }

    invariant every other, needs in @needs {
      if (old @awake).has(other) and nonempty.has_all(needs.mask) { other >= from }
    }

    if nonempty.has_all(@needs[rank].mask) { return rank }
    @dismiss(rank, nonempty)
    from = rank + 1
  }

  none
}

// The rule then watches just one of its empty channels, so that traffic on the others costs it
// nothing.
fn Agenda.dismiss(edit self, rank: Size, nonempty: BitSet) {
  claim @watches_an_empty_one(rank, nonempty) and @changed_only(rank, old self)

  channels = @needs[rank].channels
  empty = channels.first_where(channel => not nonempty.has(channel)) else panic("one is empty")
  @awake.remove(rank)
  for channel in channels { @watchers[channel].remove(rank) }
  @watchers[empty].add(rank)
}

// The claims above are written in terms of these definitions.

pub spec fn Agenda.is_for(self, ranked: [CompiledRule]) -> Bool {
  @needs.size == ranked.size and every rank, rule in ranked {
    every channel: Int { @needs[rank].mask.has(channel) == waits_on(rule, channel) }
  }
}

pub spec fn Agenda.is_awake(self, rank: Int) -> Bool { @awake.has(rank) }

// Each sleeping rule will be woken before it can have a match.
pub spec fn Agenda.is_watchful(self, nonempty: BitSet) -> Bool {
  every rank in 0..@needs.size {
    @is_awake(rank) or @watches_all(rank) or @watches_an_empty_one(rank, nonempty)
  }
}

pub spec fn Agenda.watches(self, rank: Int, channel: Int) -> Bool {
  @watchers.get(channel) is some(ranks) and ranks.has(rank)
}

pub spec fn Agenda.watches_all(self, rank: Int) -> Bool {
  @needs.get(rank) is some(needs) and every channel in needs.channels { @watches(rank, channel) }
}

spec fn Agenda.watches_an_empty_one(self, rank: Int, nonempty: BitSet) -> Bool {
  @needs.get(rank) is some(needs)
    and any channel in needs.channels { @watches(rank, channel) and not nonempty.has(channel) }
}

pub spec fn Agenda.changed_only(self, rank: Int, before: Agenda) -> Bool {
  every other: Int {
    other == rank
      or (@is_awake(other) == before.is_awake(other)
        and every channel: Int { @watches(other, channel) == before.watches(other, channel) })
  }
}

pub spec fn Agenda.has_woken(self, channel: Int, before: Agenda) -> Bool {
  identical(self, Agenda { ..before, awake: @awake }) and every rank: Int {
    @is_awake(rank) == (before.is_awake(rank) or before.watches(rank, channel))
  }
}
