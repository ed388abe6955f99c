// The messages that are waiting on one channel.
//
// Each message has a row in a few flat lists, and a row is reused once its message has left. An
// index threads the rows that share a key onto a doubly linked list, oldest first, so a message
// joins or leaves each index in constant time and without an allocation of its own.

import ./buckets { Bucket, Buckets, Key, Row, key_width, no_key }

// Every queue has this index. It has no fields, so it lists all the messages under `no_key`.
pub const by_arrival = 0

// A message's place in the order of arrival, over all channels. The first is 1.
pub type Serial = Int

const vacant: Serial = 0

// Refers to one message. The serial tells it from later messages that reuse its row.
pub data Handle { row: Row, serial: Serial }

// A place in a bucket, which stays good while messages come and go. It's at the oldest message
// whose serial is at least `from`.
pub data Cursor {
  index: Size,
  key: Key,
  from: Serial = 1,
  // The message just before that place, unless there's none. It may since have left.
  previous: Handle? = none,
}

pub fn Cursor.jump_to(edit self, serial: Serial) {
  @from = serial
  @previous = Handle { row: 0, serial: vacant }  // The next seek has to find the real one.
}

// At either end of a bucket, a row links to itself.
data Link { older: Row, newer: Row }

type Index { fields: List<Size>, links: List<Link> = [], buckets: Buckets = Buckets.new() }

pub type Queue {
  pub readonly width: Size,
  serials: List<Serial> = [],
  values: List<Int> = [],
  vacant_rows: List<Row> = [],
  indexes: List<Index>,
}
  // A row that's handed out is really vacant.
  claim every row in @vacant_rows { row < @serials.size and @serials[row] == vacant }
  claim every i in 0..@vacant_rows.size {
    every j in 0..i { @vacant_rows[i] != @vacant_rows[j] }
  }

pub fn Queue.new(width: Size) -> Queue {
  claim every message: Handle { not result.has(message) }

  Queue { width, indexes: [Index { fields: [] }] }
}

pub fn Queue.size(self) -> Size { @serials.size - @vacant_rows.size }

// Every row is below this.
pub fn Queue.row_count(self) -> Size { @serials.size }

pub fn Queue.has(self, message: Handle) -> Bool {
  message.serial != vacant and @serials.get(message.row) == message.serial
}

pub fn Queue.serial(self, row: Row) -> Serial { @serials[row] }

pub fn Queue.handle(self, row: Row) -> Handle { Handle { row, serial: @serials[row] } }

pub fn Queue.fields(self, row: Row) -> [Int] { fields_at(@values, @width, row) }

pub inline fn Queue.field(self, row: Row, offset: u32) -> Int {
  @values[Int(row) * @width + offset]
}

// Returns none if no waiting message has this key.
pub inline fn Queue.bucket(self, index: Size, key: Key) -> Bucket? {
  @indexes[index].buckets.get(key)
}

pub fn Queue.oldest_rows(self, index: Size) -> List<Row> { @indexes[index].buckets.oldest_rows() }

// Returns the next message with the same key.
pub fn Queue.newer(self, index: Size, row: Row) -> Row? {
  next = @indexes[index].links[row].newer
  if next == row { none } else { next }
}

// Returns the previous message with the same key.
pub fn Queue.older(self, index: Size, row: Row) -> Row? {
  previous = @indexes[index].links[row].older
  if previous == row { none } else { previous }
}

// Returns the first message of a bucket, from this one on, that passes a test, and how many it
// tried.
pub inline fn Queue.find_from(
  self,
  index: Size,
  from: Row,
  passes: fn(Row) -> Bool,
) -> (Row?, Int) {
  links = @indexes[index].links
  var row = from, tries = 1
  while not passes(row) {
    next = links[row].newer
    if next == row { return (none, tries) }
    row = next
    tries += 1
  }

  (row, tries)
}

// Returns the messages that have this key, oldest first.
pub fn Queue.rows(self, index: Size, key: Key) -> List<Row> {
  var rows = List<Row>(), next = @bucket(index, key)?.oldest
  while next is some(row) {
    rows.push(row)
    next = @newer(index, row)
  }

  rows
}

// Returns the message that the cursor is at, or none if it has passed them all.
pub fn Queue.seek(self, edit cursor: Cursor) -> Row? {
  if cursor.previous is some(previous) and not @has(previous) {
    cursor.previous = @last_before(cursor).map(row => @handle(row))
  }

  if cursor.previous is some(previous) {
    @newer(cursor.index, previous.row)
  } else {
    @bucket(cursor.index, cursor.key)?.oldest
  }
}

// Moves a cursor past the message that it's at, and returns the next.
pub fn Queue.pass(self, edit cursor: Cursor, row: Row) -> Row? {
  cursor.previous = @handle(row)
  cursor.from = @serials[row] + 1
  @newer(cursor.index, row)
}

// Walks in from both ends of the bucket, since a cursor is usually near one of them.
fn Queue.last_before(self, cursor: Cursor) -> Row? {
  var ends = try @bucket(cursor.index, cursor.key)
  links = @indexes[cursor.index].links
  loop {
    if @serials[ends.newest] < cursor.from { return ends.newest }
    if @serials[ends.oldest] >= cursor.from { return @older(cursor.index, ends.oldest) }
    ends = Bucket { oldest: links[ends.oldest].newer, newest: links[ends.newest].older }
  }
}

pub fn Queue.find_index(self, fields: [Size]) -> Size? {
  @indexes.find_where(index => index.fields == fields)
}

// Returns the number of the index on these fields, and builds it if no rule has asked for it yet.
pub fn Queue.index_on(edit self, fields: [Size]) -> Size {
  require fields.size <= key_width, fields.all(field => field < @width)

  if @find_index(fields) is some(known) { return known }
  var index = Index { fields, links: List.filled(@serials.size, Link { older: 0, newer: 0 }) }
  for row in @rows(by_arrival, no_key) { index.link(row, @fields(row)) }
  @indexes.push(index)
  @indexes.size - 1
}

// Adds a message, whose serial has to be higher than any before it.
pub fn Queue.push(edit self, serial: Serial, fields: [Int]) -> Handle {
  require serial > vacant, fields.size == @width
  claim result.serial == serial
  claim every message: Handle {
    @has(message) == ((old self).has(message) or message == result)
  }

  row = @vacant_rows.pop() else { @add_row() }
  @serials[row] = serial
  start = Int(row) * @width
  for offset, value in fields { @values[start + offset] = value }
  for edit index in @indexes { index.link(row, fields) }
  Handle { row, serial }
}

pub fn Queue.remove(edit self, message: Handle) {
  require @has(message)
  claim every other: Handle { @has(other) == ((old self).has(other) and other != message) }

  fields = fields_at(@values, @width, message.row)
  for edit index in @indexes { index.unlink(message.row, fields) }
  @serials[message.row] = vacant
  @vacant_rows.push(message.row)
}

fn Queue.add_row(edit self) -> Row {
  row = u32.of(@serials.size) else panic("2^32 messages are waiting on one channel")
  @serials.push(vacant)
  @values.grow_by(@width, 0)
  for edit index in @indexes { index.links.push(Link { older: row, newer: row }) }
  row
}

fn fields_at(values: [Int], width: Size, row: Row) -> [Int] {
  start = Int(row) * width
  values[start..start + width]
}

fn Index.key_of(self, values: [Int]) -> Key {
  var key = no_key
  for part in 0..key_width {
    if part < @fields.size { key[part] = values[@fields[part]] }
  }

  key
}

// Puts a row at the newest end of its bucket.
fn Index.link(edit self, row: Row, values: [Int]) {
  older = @buckets.append(@key_of(values), row)
  @links[older].newer = row
  @links[row] = Link { older, newer: row }
}

fn Index.unlink(edit self, row: Row, values: [Int]) {
  Link { older, newer } = @links[row]
  is_oldest = older == row
  is_newest = newer == row
  if not is_oldest {
    @links[older].newer = if is_newest { older } else { newer }
  }

  if not is_newest {
    @links[newer].older = if is_oldest { newer } else { older }
  }

  if is_oldest and is_newest {
    @buckets.remove(@key_of(values))
  } else if is_oldest {
    @buckets.set_oldest(@key_of(values), newer)
  } else if is_newest {
    @buckets.set_newest(@key_of(values), older)
  }
}
