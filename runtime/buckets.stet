// Maps each key of an index to the ends of its list of messages.
//
// Most indexes have few keys, so a key's hash picks just one cell of a small table, and a lookup
// needs no loop. The table doubles when two keys want the same cell. Once it's as large as is worth
// keeping in the cache, the later key goes in a Map instead.

pub const key_width = 2

// The values of an index's fields, padded with zeros.
pub type Key = [Int; key_width]
pub const no_key: Key = [0; key_width]

// A message's place in its queue's lists.
pub type Row = u32

// The first and last of the messages that share a key.
pub data Bucket { oldest: Row, newest: Row }

data Cell { key: Key = no_key, bucket: Bucket? = none }

const max_cells = 1024

pub type Buckets { cells: List<Cell> = [Cell {}], overflow: Map<Key, Bucket> = Map() }
  // The number of cells is a power of two.
  claim @cells.size > 0 and (@cells.size & (@cells.size - 1)) == 0
  // A key is in its own cell or in the Map, and never in both.
  claim every place, cell in @cells {
    if cell.bucket is not none {
      place_of(cell.key, @cells.size) == place and not @overflow.has(cell.key)
    }
  }

pub fn Buckets.new() -> Buckets {
  claim every key: Key { result.get(key) is none }

  Buckets {}
}

// Returns the oldest row of each bucket, in no particular order.
pub fn Buckets.oldest_rows(self) -> List<Row> {
  claim every key: Key {
    if @get(key) is some(bucket) { result.has(bucket.oldest) }
  }

  claim every row in result {
    any key: Key { @get(key)?.oldest == row }
  }

  var rows = @cells.filter_map(cell => cell.bucket?.oldest)
  for _, bucket in @overflow { rows.push(bucket.oldest) }
  rows
}

pub inline fn Buckets.get(self, key: Key) -> Bucket? {
  cell = @cells[place_of(key, @cells.size)]
  if cell.holds(key) { return cell.bucket }
  if @overflow.is_empty() { none } else { try @overflow.get(key) }
}

// For these two, the key has to have a bucket.
pub inline fn Buckets.set_oldest(edit self, key: Key, row: Row) {
  claim (old self).get(key) is some(was) and @get(key) == Bucket { ..was, oldest: row }
  claim only_changed(key, old self, self)

  @ends(key).oldest = row
}

pub inline fn Buckets.set_newest(edit self, key: Key, row: Row) {
  claim (old self).get(key) is some(was) and @get(key) == Bucket { ..was, newest: row }
  claim only_changed(key, old self, self)

  @ends(key).newest = row
}

inline fn Buckets.ends(self, key: Key) -> edit Bucket {
  place = place_of(key, @cells.size)
  if @cells[place].holds(key) {
    @cells[place].bucket else panic("the cell holds a bucket")
  } else {
    @overflow[key]
  }
}

// Makes a row the newest of its bucket. Returns the one that was, or this row if there was none.
pub inline fn Buckets.append(edit self, key: Key, row: Row) -> Row {
  claim result == ((old self).get(key)?.newest else row)
  claim @get(key) == Bucket { oldest: (old self).get(key)?.oldest else row, newest: row }
  claim only_changed(key, old self, self)

  edit cell = @cells[place_of(key, @cells.size)]
  if edit cell.bucket is some(bucket) {
    if is_same(cell.key, key) { return replace(edit bucket.newest, row) }
  } else if @overflow.is_empty() {
    cell = Cell { key, bucket: Bucket { oldest: row, newest: row } }
    return row
  }

  @append_crowded(key, row)
}

// For a key that isn't in its cell.
fn Buckets.append_crowded(edit self, key: Key, row: Row) -> Row {
  proved require in_cell(@cells, key) is none
  claim result == ((old self).get(key)?.newest else row)
  claim @get(key) == Bucket { oldest: (old self).get(key)?.oldest else row, newest: row }
  claim only_changed(key, old self, self)

  alone = Bucket { oldest: row, newest: row }
  while @cells.size < max_cells and @cells[place_of(key, @cells.size)].bucket is not none {
    invariant every other: Key { in_cell(@cells, other) == in_cell(old @cells, other) }

    @double()
  }

  if @cells[place_of(key, @cells.size)].bucket is none and not @overflow.has(key) {
    @cells[place_of(key, @cells.size)] = Cell { key, bucket: alone }
    return row
  }

  replace(edit @overflow.get_or_insert(key, alone).newest, row)
}

pub inline fn Buckets.remove(edit self, key: Key) {
  claim @get(key) is none
  claim only_changed(key, old self, self)

  edit cell = @cells[place_of(key, @cells.size)]
  if cell.holds(key) { cell.bucket = none } else { @overflow.swap_remove(key) }
}

// A place only gains a bit, so keys that were in different cells still are.
fn Buckets.double(edit self) {
  claim identical(@overflow, old @overflow)
  claim every key: Key { in_cell(@cells, key) == in_cell(old @cells, key) }

  cells = replace(edit @cells, List.filled(2 * @cells.size, Cell {}))
  prove every key: Key {
    place_of(key, @cells.size) - place_of(key, cells.size) == 0
      or place_of(key, @cells.size) - place_of(key, cells.size) == cells.size
  } by {
    place_gains_a_bit(key, cells.size)
  }

  for done, cell in cells {
    invariant every place, moved in @cells {
      if moved.bucket is not none {
        place_of(moved.key, @cells.size) == place
          and cells[place_of(moved.key, cells.size)] == moved
      }
    }

    invariant every place in 0..done {
      if cells[place].bucket is not none {
        @cells[place_of(cells[place].key, @cells.size)] == cells[place]
      }
    }

    if cell.bucket is not none { @cells[place_of(cell.key, @cells.size)] = cell }
  }
}

// Small numbers, such as those of depots and routes, get cells next to each other.
inline fn place_of(key: Key, cell_count: Size) -> Int {
  claim if cell_count > 0 { 0 <= result < cell_count }

  mixed = key[0] +% key[1] *% 41
  (mixed +% (((mixed >> 10) *% 0x1e37_79b9_7f4a_7c15) >> 54)) & (cell_count - 1)
}

inline fn Cell.holds(self, key: Key) -> Bool { is_same(@key, key) & (@bucket is not none) }

inline fn is_same(a: Key, b: Key) -> Bool {
  claim result == (a == b)

  ((a[0] ^ b[0]) | (a[1] ^ b[1])) == 0
}

pub spec fn only_changed(key: Key, before: Buckets, after: Buckets) -> Bool {
  every other: Key { other == key or after.get(other) == before.get(other) }
}

spec fn in_cell(cells: [Cell], key: Key) -> Bucket? {
  require cells.size > 0

  cell = cells[place_of(key, cells.size)]
  if cell.key == key { cell.bucket } else { none }
}

proof fn place_gains_a_bit(key: Key, count: Size) {
  require 0 < count <= 1 << 48, (count & (count - 1)) == 0
  claim place_of(key, 2 * count) == place_of(key, count)
    or place_of(key, 2 * count) == place_of(key, count) + count
}
