// Threads the rows of a queue that share a key onto a doubly linked list, oldest first.

import ./buckets { Buckets, Key, Row, key_width, no_key }
import ./queues { Serial, vacant }
import ./semantics { item_at }

// At either end of a bucket, a row links to itself.
pub data Link { older: Row, newer: Row }

pub type Index {
  pub readonly fields: List<Size>,
  pub readonly links: List<Link>,
  pub readonly buckets: Buckets = Buckets.new(),
  // By row, the serial and the key of the message that's linked there, if it isn't vacant.
  pub readonly serials: ProofOnly<List<Serial>>,
  pub readonly keys: ProofOnly<List<Key>>,
}
  claim @serials.size == @links.size and @keys.size == @links.size
  // A key has a bucket just if it has a message, and the bucket's ends are its oldest and newest.
  claim every key: Key {
    if @buckets.get(key) is some(ends) { @lists(key, ends.oldest) and @lists(key, ends.newest) }
  }
  claim every row, serial in @serials {
    if serial != vacant {
      @buckets.get(@keys[row]) is some(ends)
        and @serials[ends.oldest] <= serial <= @serials[ends.newest]
    }
  }
  // Links stay in their bucket, and go the right way.
  claim every row, link in @links {
    if @serials[row] != vacant {
      @lists(@keys[row], link.older) and (link.older == row or @serials[link.older] < @serials[row])
    }
  }
  claim every row, link in @links {
    if @serials[row] != vacant {
      @lists(@keys[row], link.newer) and (link.newer == row or @serials[link.newer] > @serials[row])
    }
  }
  // They skip no message.
  claim every row, link in @links {
    every other in 0..@links.size {
      if @is_before(row, other) { @serials[row] < @serials[link.newer] <= @serials[other] }
    }
  }
  claim every row, link in @links {
    every other in 0..@links.size {
      if @is_before(other, row) { @serials[other] <= @serials[link.older] < @serials[row] }
    }
  }
  claim are_distinct(@serials)

// Starts with all its rows vacant.
pub fn Index.new(fields: [Size], row_count: Size) -> Index {
  claim result.fields == fields and result.links.size == row_count
  claim every serial in result.serials { serial == vacant }

  links = List.filled(row_count, Link { older: 0, newer: 0 })
  serials: ProofOnly<List<Serial>> = proof_only(links.map(_ => vacant))
  keys: ProofOnly<List<Key>> = proof_only(links.map(_ => no_key))
  Index { fields, links, serials, keys }
}

pub inline fn Index.add_row(edit self) {
  claim @fields == old @fields
  claim @serials == old @serials + [vacant] and @keys == old @keys + [no_key]

  @links.push(Link { older: 0, newer: 0 })
  @serials = proof_only(@serials + [vacant])
  @keys = proof_only(@keys + [no_key])
}

// These two return none at that end of the row's bucket.
pub inline fn Index.newer(self, row: Row) -> Row? {
  next = @links[row].newer
  if next == row { none } else { next }
}

pub inline fn Index.older(self, row: Row) -> Row? {
  previous = @links[row].older
  if previous == row { none } else { previous }
}

pub fn key_of(fields: [Size], values: [Int]) -> Key {
  claim is_key_of(result, fields, values)

  var key = no_key
  for part in 0..key_width {
    if part < fields.size { key[part] = values[fields[part]] }
  }

  key
}

// Puts a row at the newest end of its bucket.
pub fn Index.link(edit self, row: Row, serial: ProofOnly<Serial>, values: [Int]) {
  proved require @serials.get(row) == vacant and every other in @serials { other < serial }
  claim @fields == old @fields and @serials == (old @serials).with_item_at(row, serial)
  claim @keys == (old @keys).with_item_at(row, @keys[row])
    and is_key_of(@keys[row], @fields, values)

  key = key_of(@fields, values)
  older = @buckets.append(key, row)
  @links[older].newer = row
  @links[row] = Link { older, newer: row }
  @serials = proof_only(@serials.with_item_at(row, serial))
  @keys = proof_only(@keys.with_item_at(row, key))
}

pub inline fn Index.unlink(edit self, row: Row, values: [Int]) {
  proved require row < @links.size and @serials[row] != vacant
  proved require is_key_of(@keys[row], @fields, values)
  claim @fields == old @fields and @keys == old @keys
  claim @serials == (old @serials).with_item_at(row, vacant)

  Link { older, newer } = @links[row]
  is_oldest = older == row
  is_newest = newer == row
  if not is_oldest {
    @links[older].newer = if is_newest { older } else { newer }
  }

  if not is_newest {
    @links[newer].older = if is_oldest { newer } else { older }
  }

  if is_oldest and is_newest {
    @buckets.remove(key_of(@fields, values))
  } else if is_oldest {
    @buckets.set_oldest(key_of(@fields, values), newer)
  } else if is_newest {
    @buckets.set_newest(key_of(@fields, values), older)
  }

  @serials = proof_only(@serials.with_item_at(row, vacant))
}

// Moves a row whose fields have changed to the bucket for its new key, just after `older`.
pub fn Index.relink(edit self, row: Row, older: Row?, was: [Int], values: [Int]) {
  proved require row < @serials.size and @serials[row] != vacant
  proved require is_key_of(@keys[row], @fields, was)
  proved require every key: Key {
    if is_key_of(key, @fields, values) { @is_last(key, @serials[row], older) }
  }

  claim @fields == old @fields and @serials == old @serials
  claim @keys == (old @keys).with_item_at(row, @keys[row])
    and is_key_of(@keys[row], @fields, values)

  key = key_of(@fields, values)
  if key == key_of(@fields, was) { return }
  serial: ProofOnly<Serial> = proof_only(@serials[row])
  @unlink(row, was)
  @link_after(older, row, serial, key)
}

// Puts a row just after `older`, or if that's none, at the oldest end of its bucket.
fn Index.link_after(edit self, older: Row?, row: Row, serial: ProofOnly<Serial>, key: Key) {
  proved require @serials.get(row) == vacant and not @serials.has(serial)
  proved require @is_last(key, serial, older)
  claim @fields == old @fields and @serials == (old @serials).with_item_at(row, serial)
  claim @keys == (old @keys).with_item_at(row, key)

  ends = @buckets.get(key)
  var link = Link { older: older else row, newer: row }
  if ends is some(bucket) and older != bucket.newest {
    link.newer = if older is some(before) { @links[before].newer } else { bucket.oldest }
    @links[link.newer].older = row
    if older is none { @buckets.set_oldest(key, row) }
  } else {
    _ = @buckets.append(key, row)
  }

  @links[link.older].newer = row
  @links[row] = link
  @serials = proof_only(@serials.with_item_at(row, serial))
  @keys = proof_only(@keys.with_item_at(row, key))
}

// The claims above are written in terms of these definitions.

// The key that an index on these fields gives a message.
pub spec fn is_key_of(key: Key, fields: [Size], values: [Int]) -> Bool {
  is_key_part(key[0], fields.get(0), values) and is_key_part(key[1], fields.get(1), values)
}

spec fn is_key_part(part: Int, field: Size?, values: [Int]) -> Bool {
  if field is some(offset) { item_at(values, offset) == part } else { part == 0 }
}

pub spec fn Index.lists(self, key: Key, row: Int) -> Bool {
  0 <= row < @serials.size and row < @keys.size and @serials[row] != vacant and @keys[row] == key
}

// Whether `found` is the newest row with this key whose serial is below `end`.
pub spec fn Index.is_last(self, key: Key, end: Int, found: Row?) -> Bool {
  (if found is some(row) { @lists(key, row) and @serials[row] < end })
    and every other, serial in @serials {
      if @lists(key, other) and serial < end { found is some(row) and @serials[row] >= serial }
    }
}

// Whether two rows have messages with the same key, and the first is older.
spec fn Index.is_before(self, row: Int, other: Int) -> Bool {
  @keys.get(row) is some(key)
    and @lists(key, row)
    and @lists(key, other)
    and @serials[row] < @serials[other]
}

pub spec fn are_distinct(serials: [Serial]) -> Bool {
  every row, serial in serials {
    every other in 0..serials.size { other == row or serial == vacant or serials[other] != serial }
  }
}
