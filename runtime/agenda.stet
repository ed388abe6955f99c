// Decides which rule to try next, with bitmasks alone. Here a rule is known by its rank, and rank 0
// wins over all the others.

import bitset { BitSet }
import ./rulebook { CompiledRule }

pub type Agenda {
  // For each rule, the channels that it waits on.
  needs: List<BitSet>,
  // For each channel, the rules that wait on it.
  listeners: List<BitSet>,
  // The rules that may have a match. Taking a message away never completes one, so any other rule
  // can sleep until a message arrives on one of its channels.
  awake: BitSet = BitSet.new(),
}

pub fn Agenda.new(ranked: [CompiledRule], channel_count: Size) -> Agenda {
  var listeners = List.filled(channel_count, BitSet.new())
  for rank, rule in ranked {
    for slot in rule.slots { listeners[slot.channel.number].add(rank) }
  }

  needs = ranked.map(rule => BitSet.of(rule.slots.map(slot => Int(slot.channel.number))))
  Agenda { needs, listeners }
}

pub fn Agenda.wake_listeners(edit self, channel: Size) { @awake.add_all(@listeners[channel]) }

// For a rule that was searched, and has no match.
pub fn Agenda.put_to_sleep(edit self, rank: Size) { @awake.remove(rank) }

// Returns the best rule that's awake and has a message on each of its channels. The better ones,
// which wait on an empty channel, go to sleep without a search.
pub fn Agenda.next(edit self, nonempty: BitSet) -> Size? {
  var from = 0
  while @awake.first_from(from) is some(rank) {
    if nonempty.has_all(@needs[rank]) { return rank }
    @awake.remove(rank)
    from = rank + 1
  }

  none
}
