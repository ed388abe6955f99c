// Threads the rows of a queue that share a key onto a doubly linked list, oldest first.

import ./buckets { Buckets, Key, Row, key_width, no_key }
import ./queues { vacant }
import ./semantics { item_at }

// What puts a bucket's rows in order, lowest first. It's a message's age in one of a queue's own
// indexes, and its revision in a twin. A row that isn't linked has `vacant`.
pub type Ordinal = Int

// At either end of a bucket, a row links to itself.
pub data Link { older: Row, newer: Row }

pub type Index {
  pub readonly fields: List<Size>,
  pub readonly links: List<Link>,
  pub readonly buckets: Buckets = Buckets.new(),
  // By row, the ordinal and the key of the message that's linked there, if it isn't vacant.
  pub readonly ordinals: ProofOnly<List<Ordinal>>,
  pub readonly keys: ProofOnly<List<Key>>,
}
  claim @ordinals.size == @links.size and @keys.size == @links.size
  // A key has a bucket just if it has a message, and the bucket's ends are its oldest and newest.
  claim every key: Key {
    if @buckets.get(key) is some(ends) { @lists(key, ends.oldest) and @lists(key, ends.newest) }
  }
  claim every row, ordinal in @ordinals {
    if ordinal != vacant {
      @buckets.get(@keys[row]) is some(ends)
        and @ordinals[ends.oldest] <= ordinal <= @ordinals[ends.newest]
    }
  }
  // Links stay in their bucket, and go the right way.
  claim every row, link in @links {
    if @ordinals[row] != vacant {
      @lists(@keys[row], link.older)
        and (link.older == row or @ordinals[link.older] < @ordinals[row])
    }
  }
  claim every row, link in @links {
    if @ordinals[row] != vacant {
      @lists(@keys[row], link.newer)
        and (link.newer == row or @ordinals[link.newer] > @ordinals[row])
    }
  }
  // They skip no message.
  claim every row, link in @links {
    every other in 0..@links.size {
      if @is_before(row, other) { @ordinals[row] < @ordinals[link.newer] <= @ordinals[other] }
    }
  }
  claim every row, link in @links {
    every other in 0..@links.size {
      if @is_before(other, row) { @ordinals[other] <= @ordinals[link.older] < @ordinals[row] }
    }
  }
  claim are_distinct(@ordinals)

// Starts with all its rows vacant.
pub fn Index.new(fields: [Size], row_count: Size) -> Index {
  claim result.fields == fields and result.links.size == row_count
  claim every ordinal in result.ordinals { ordinal == vacant }

  links = List.filled(row_count, Link { older: 0, newer: 0 })
  ordinals: ProofOnly<List<Ordinal>> = proof_only(links.map(_ => vacant))
  keys: ProofOnly<List<Key>> = proof_only(links.map(_ => no_key))
  Index { fields, links, ordinals, keys }
}

pub inline fn Index.add_row(edit self) {
  claim @fields == old @fields
  claim @ordinals == old @ordinals + [vacant] and @keys == old @keys + [no_key]

  @links.push(Link { older: 0, newer: 0 })
  @ordinals = proof_only(@ordinals + [vacant])
  @keys = proof_only(@keys + [no_key])
}

// These two return none at that end of the row's bucket.
pub inline fn Index.newer(self, row: Row) -> Row? {
  next = @links[row].newer
  if next == row { none } else { next }
}

pub inline fn Index.older(self, row: Row) -> Row? {
  previous = @links[row].older
  if previous == row { none } else { previous }
}

pub fn key_of(fields: [Size], values: [Int]) -> Key {
  claim is_key_of(result, fields, values)

  var key = no_key
  for part in 0..key_width {
    if part < fields.size { key[part] = values[fields[part]] }
  }

  key
}

// Puts a row at the newest end of its bucket.
pub fn Index.link(edit self, row: Row, ordinal: ProofOnly<Ordinal>, values: [Int]) {
  proved require @ordinals.get(row) == vacant and every other in @ordinals { other < ordinal }
  claim @fields == old @fields and @ordinals == (old @ordinals).with_item_at(row, ordinal)
  claim @keys == (old @keys).with_item_at(row, @keys[row])
    and is_key_of(@keys[row], @fields, values)

  key = key_of(@fields, values)
  older = @buckets.append(key, row)
  @links[older].newer = row
  @links[row] = Link { older, newer: row }
  @ordinals = proof_only(@ordinals.with_item_at(row, ordinal))
  @keys = proof_only(@keys.with_item_at(row, key))
}

pub inline fn Index.unlink(edit self, row: Row, values: [Int]) {
  proved require row < @links.size and @ordinals[row] != vacant
  proved require is_key_of(@keys[row], @fields, values)
  claim @fields == old @fields and @keys == old @keys
  claim @ordinals == (old @ordinals).with_item_at(row, vacant)

  Link { older, newer } = @links[row]
  is_oldest = older == row
  is_newest = newer == row
  if not is_oldest {
    @links[older].newer = if is_newest { older } else { newer }
  }

  if not is_newest {
    @links[newer].older = if is_oldest { newer } else { older }
  }

  if is_oldest and is_newest {
    @buckets.remove(key_of(@fields, values))
  } else if is_oldest {
    @buckets.set_oldest(key_of(@fields, values), newer)
  } else if is_newest {
    @buckets.set_newest(key_of(@fields, values), older)
  }

  @ordinals = proof_only(@ordinals.with_item_at(row, vacant))
}

// Moves a row whose fields have changed to the bucket for its new key, just after `older`.
pub fn Index.relink(edit self, row: Row, older: Row?, was: [Int], values: [Int]) {
  proved require row < @ordinals.size and @ordinals[row] != vacant
  proved require is_key_of(@keys[row], @fields, was)
  proved require every key: Key {
    if is_key_of(key, @fields, values) { @is_last(key, @ordinals[row], older) }
  }

  claim @fields == old @fields and @ordinals == old @ordinals
  claim @keys == (old @keys).with_item_at(row, @keys[row])
    and is_key_of(@keys[row], @fields, values)

  key = key_of(@fields, values)
  if key == key_of(@fields, was) { return }
  ordinal: ProofOnly<Ordinal> = proof_only(@ordinals[row])
  @unlink(row, was)
  @link_after(older, row, ordinal, key)
}

// Puts a row just after `older`, or if that's none, at the oldest end of its bucket.
fn Index.link_after(edit self, older: Row?, row: Row, ordinal: ProofOnly<Ordinal>, key: Key) {
  proved require @ordinals.get(row) == vacant and not @ordinals.has(ordinal)
  proved require @is_last(key, ordinal, older)
  claim @fields == old @fields and @ordinals == (old @ordinals).with_item_at(row, ordinal)
  claim @keys == (old @keys).with_item_at(row, key)

  ends = @buckets.get(key)
  var link = Link { older: older else row, newer: row }
  if ends is some(bucket) and older != bucket.newest {
    link.newer = if older is some(before) { @links[before].newer } else { bucket.oldest }
    @links[link.newer].older = row
    if older is none { @buckets.set_oldest(key, row) }
  } else {
    _ = @buckets.append(key, row)
  }

  @links[link.older].newer = row
  @links[row] = link
  @ordinals = proof_only(@ordinals.with_item_at(row, ordinal))
  @keys = proof_only(@keys.with_item_at(row, key))
}

// The claims above are written in terms of these definitions.

// The key that an index on these fields gives a message.
pub spec fn is_key_of(key: Key, fields: [Size], values: [Int]) -> Bool {
  is_key_part(key[0], fields.get(0), values) and is_key_part(key[1], fields.get(1), values)
}

spec fn is_key_part(part: Int, field: Size?, values: [Int]) -> Bool {
  if field is some(offset) { item_at(values, offset) == part } else { part == 0 }
}

pub spec fn Index.lists(self, key: Key, row: Int) -> Bool {
  0 <= row < @ordinals.size and row < @keys.size and @ordinals[row] != vacant and @keys[row] == key
}

// Whether `found` is the newest row with this key whose ordinal is below `end`.
pub spec fn Index.is_last(self, key: Key, end: Int, found: Row?) -> Bool {
  (if found is some(row) { @lists(key, row) and @ordinals[row] < end })
    and every other, ordinal in @ordinals {
      if @lists(key, other) and ordinal < end { found is some(row) and @ordinals[row] >= ordinal }
    }
}

// Whether two rows have messages with the same key, and the first is older.
spec fn Index.is_before(self, row: Int, other: Int) -> Bool {
  @keys.get(row) is some(key)
    and @lists(key, row)
    and @lists(key, other)
    and @ordinals[row] < @ordinals[other]
}

pub spec fn are_distinct(ordinals: [Ordinal]) -> Bool {
  every row, ordinal in ordinals {
    every other in 0..ordinals.size {
      other == row or ordinal == vacant or ordinals[other] != ordinal
    }
  }
}
