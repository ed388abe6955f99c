// Maps each key of an index to the ends of its list of messages.
//
// Most indexes have few keys, so a key's hash picks just one cell of a small table, and a lookup
// needs no loop. The table doubles when two keys want the same cell. Once it's as large as is worth
// keeping in the cache, the later key goes in a Map instead.

pub const key_width = 2

// The values of an index's fields, padded with zeros.
pub type Key = [Int; key_width]
pub const no_key: Key = [0; key_width]

// A message's place in its queue's lists.
pub type Row = u32

// The first and last of the messages that share a key.
pub data Bucket { oldest: Row, newest: Row }

data Cell { key: Key = no_key, bucket: Bucket? = none }

const max_cells = 1024

// The number of cells is a power of two.
pub type Buckets { cells: List<Cell> = [Cell {}], overflow: Map<Key, Bucket> = Map() }

pub fn Buckets.new() -> Buckets { Buckets {} }

// Returns the oldest row of each bucket, in no particular order.
pub fn Buckets.oldest_rows(self) -> List<Row> {
  var rows = @cells.filter_map(cell => cell.bucket?.oldest)
  for _, bucket in @overflow { rows.push(bucket.oldest) }
  rows
}

pub inline fn Buckets.get(self, key: Key) -> Bucket? {
  cell = @cells[@place_of(key)]
  if cell.holds(key) { return cell.bucket }
  if @overflow.is_empty() { none } else { try @overflow.get(key) }
}

// The key has to have a bucket.
pub inline fn Buckets.ends(self, key: Key) -> edit Bucket {
  place = @place_of(key)
  if @cells[place].holds(key) {
    @cells[place].bucket else panic("the cell holds a bucket")
  } else {
    @overflow[key]
  }
}

// Makes a row the newest of its bucket. Returns the one that was, or this row if there was none.
pub inline fn Buckets.append(edit self, key: Key, row: Row) -> Row {
  edit cell = @cells[@place_of(key)]
  if edit cell.bucket is some(bucket) {
    if is_same(cell.key, key) { return replace(edit bucket.newest, row) }
  } else if @overflow.is_empty() {
    cell = Cell { key, bucket: Bucket { oldest: row, newest: row } }
    return row
  }

  @append_crowded(key, row)
}

// For a key that isn't in its cell.
fn Buckets.append_crowded(edit self, key: Key, row: Row) -> Row {
  alone = Bucket { oldest: row, newest: row }
  while @cells.size < max_cells and @cells[@place_of(key)].bucket is not none { @double() }
  if @cells[@place_of(key)].bucket is none and not @overflow.has(key) {
    @cells[@place_of(key)] = Cell { key, bucket: alone }
    return row
  }

  replace(edit @overflow.get_or_insert(key, alone).newest, row)
}

pub inline fn Buckets.remove(edit self, key: Key) {
  edit cell = @cells[@place_of(key)]
  if cell.holds(key) { cell.bucket = none } else { @overflow.swap_remove(key) }
}

// A place only gains a bit, so keys that were in different cells still are.
fn Buckets.double(edit self) {
  for cell in replace(edit @cells, List.filled(2 * @cells.size, Cell {})) {
    if cell.bucket is not none { @cells[@place_of(cell.key)] = cell }
  }
}

// Small numbers, such as those of depots and routes, get cells next to each other.
inline fn Buckets.place_of(self, key: Key) -> Int {
  mixed = key[0] +% key[1] *% 41
  (mixed +% (((mixed >> 10) *% 0x1e37_79b9_7f4a_7c15) >> 54)) & (@cells.size - 1)
}

inline fn Cell.holds(self, key: Key) -> Bool { is_same(@key, key) & (@bucket is not none) }

inline fn is_same(a: Key, b: Key) -> Bool { ((a[0] ^ b[0]) | (a[1] ^ b[1])) == 0 }
