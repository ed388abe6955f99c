// Decides which rule to try next, with bitmasks alone. Here a rule is known by its rank, and rank 0
// wins over all the others.

import bitset { BitSet }
import ./rulebook { CompiledRule }

// The channels that a rule waits on, as a mask and as a list.
data Needs { mask: BitSet, channels: List<Size> }

pub type Agenda {
  needs: List<Needs>,
  // The rules that may have a match. Taking a message away never completes one, so any other rule
  // can sleep until a message arrives.
  awake: BitSet = BitSet.new(),
  // For each channel, the sleeping rules that a message on it might complete.
  watchers: List<BitSet>,
}

pub fn Agenda.new(ranked: [CompiledRule], channel_count: Size) -> Agenda {
  needs = ranked.map(rule => {
    mask = BitSet.of(rule.slots.map(slot => Int(slot.channel.number)))
    Needs { channels: mask.list(), mask }
  })

  var agenda = Agenda { needs, watchers: List.filled(channel_count, BitSet.new()) }
  for rank in 0..ranked.size { agenda.put_to_sleep(rank) }
  agenda
}

pub fn Agenda.wake_watchers(edit self, channel: Size) { @awake.add_all(@watchers[channel]) }

// For a rule that was searched, and has no match. A message on any of its channels could change
// that.
pub fn Agenda.put_to_sleep(edit self, rank: Size) {
  @awake.remove(rank)
  for channel in @needs[rank].channels { @watchers[channel].add(rank) }
}

// Returns the best rule that's awake and has a message on each of its channels. The better ones are
// dismissed without a search.
pub fn Agenda.next(edit self, nonempty: BitSet) -> Size? {
  claim if result is some(rank) {
    (old @awake).has(rank) and nonempty.has_all(@needs[rank].mask)
  }

  claim every rank, needs in @needs {
    if (old @awake).has(rank) and nonempty.has_all(needs.mask) {
      @awake.has(rank) and result is some(best) and best <= rank
    }
  }

  var from = 0
  while @awake.first_from(from) is some(rank) {
    invariant every other: Int {
      if other >= from { @awake.has(other) == (old @awake).has(other) }
    }

    invariant every other, needs in @needs {
      if (old @awake).has(other) and nonempty.has_all(needs.mask) { other >= from }
    }

    if nonempty.has_all(@needs[rank].mask) { return rank }
    @dismiss(rank, nonempty)
    from = rank + 1
  }

  none
}

// The rule then watches just one of its empty channels, so that traffic on the others costs it
// nothing.
fn Agenda.dismiss(edit self, rank: Size, nonempty: BitSet) {
  channels = @needs[rank].channels
  empty = channels.first_where(channel => not nonempty.has(channel)) else panic("one is empty")
  @awake.remove(rank)
  for channel in channels { @watchers[channel].remove(rank) }
  @watchers[empty].add(rank)
}
