// The messages that are waiting on one channel.
//
// Each message has a row in a few flat lists, and a row is reused once its message has left. An
// index threads the rows that share a key onto a doubly linked list, oldest first, so a message
// joins or leaves each index in constant time and without an allocation of its own.

import ./buckets { Bucket, Key, Row, key_width, no_key }
import ./indexes { Index, is_key_of, key_of }
import ./semantics { item_at }

// Every queue has this index. It has no fields, so it lists all the messages under `no_key`.
pub const by_arrival = 0

// A message's place in the order of arrival, over all channels. The first is 1.
pub type Serial = Int

// The serial of a row that has no message.
pub const vacant: Serial = 0

// Refers to one message. The serial tells it from later messages that reuse its row.
pub data Handle { row: Row, serial: Serial }

// A place in a bucket, which stays good while messages come and go. It's at the oldest message
// whose serial is at least `from`.
pub data Cursor {
  index: Size,
  key: Key,
  from: Serial = 1,
  // The message just before that place, unless there's none. It may since have left.
  previous: Handle? = none,
}

pub fn Cursor.jump_to(edit self, serial: Serial) {
  @from = serial
  @previous = Handle { row: 0, serial: vacant }  // The next seek has to find the real one.
}

pub type Queue {
  pub readonly width: Size,
  serials: List<Serial> = [],
  values: List<Int> = [],
  vacant_rows: List<Row> = [],
  indexes: List<Index>,
  // By row, the fields of its latest message.
  contents: ProofOnly<List<List<Int>>> = proof_only([]),
  // The highest serial that it has ever had.
  pub readonly latest: ProofOnly<Serial> = proof_only(vacant),
}
  claim @contents.size == @serials.size and @values.size == @serials.size * @width
  claim holds_contents(@values, @width, @contents)
  // Each index has just the waiting messages, each under its own key.
  claim @indexes.size > 0 and @indexes[by_arrival].fields.size == 0
  claim every index in @indexes {
    index.serials == @serials and has_right_keys(index, @contents)
  }
  claim @serials.size <= 1 << 32 and @latest >= vacant
  claim every serial in @serials { vacant <= serial <= @latest }
  claim every index in @indexes {
    index.fields.size <= key_width and every field in index.fields { field < @width }
  }
  // A row that's handed out is really vacant.
  claim every row in @vacant_rows { row < @serials.size and @serials[row] == vacant }
  claim every i in 0..@vacant_rows.size {
    every j in 0..i { @vacant_rows[i] != @vacant_rows[j] }
  }

pub fn Queue.new(width: Size) -> Queue {
  claim every message: Handle { not result.has(message) }
  claim result.width == width and result.latest == vacant

  Queue { width, indexes: [Index.new([], 0)] }
}

pub fn Queue.size(self) -> Size {
  claim if result == 0 {
    every row: Row { @age(row) == vacant }
  }

  prove every row: Row {
    if @age(row) != vacant { @vacant_rows.size < @serials.size }
  } by {
    pigeonhole_in_range(@vacant_rows + [row], each => Int(each), 0, @serials.size)
  }

  @serials.size - @vacant_rows.size
}

// Every row is below this.
pub fn Queue.row_count(self) -> Size { @serials.size }

pub fn Queue.has(self, message: Handle) -> Bool {
  message.serial != vacant and @serials.get(message.row) == message.serial
}

pub fn Queue.serial(self, row: Row) -> Serial { @serials[row] }

pub fn Queue.handle(self, row: Row) -> Handle { Handle { row, serial: @serials[row] } }

pub fn Queue.fields(self, row: Row) -> [Int] {
  claim if @age(row) != vacant { result == @content(row) }
  claim result.size == @width

  fields_at(@values, @width, row)
}

pub inline fn Queue.field(self, row: Row, offset: u32) -> Int {
  claim if offset < @width { @content(row).get(offset) == result }

  @values[Int(row) * @width + offset]
}

// Returns none if no waiting message has this key.
pub inline fn Queue.bucket(self, index: Size, key: Key) -> Bucket? {
  claim @is_first(index, key, 1, result?.oldest)
  claim if result is some(ends) { @lists(index, key, ends.newest) }
  claim every row: Row {
    if @lists(index, key, row) { result is some(ends) and @age(row) <= @age(ends.newest) }
  }

  @indexes[index].buckets.get(key)
}

pub fn Queue.oldest_rows(self, index: Size) -> List<Row> { @indexes[index].buckets.oldest_rows() }

// Returns the next message with the same key.
pub fn Queue.newer(self, index: Size, row: Row) -> Row? {
  claim every key: Key {
    if @lists(index, key, row) { @is_first(index, key, @age(row) + 1, result) }
  }

  claim if @age(row) != vacant and result is some(found) { @age(found) != vacant }

  next = @indexes[index].links[row].newer
  if next == row { none } else { next }
}

// Returns the previous message with the same key.
pub fn Queue.older(self, index: Size, row: Row) -> Row? {
  claim every key: Key {
    if @lists(index, key, row) { @is_last(index, key, @age(row), result) }
  }

  previous = @indexes[index].links[row].older
  if previous == row { none } else { previous }
}

// Returns the first message of a bucket, from this one on, that passes a test, and how many it
// tried.
pub inline fn Queue.find_from(
  self,
  index: Size,
  from: Row,
  passes: fn(Row) -> Bool,
) -> (Row?, Int) {
  claim every key: Key {
    if @lists(index, key, from) and result.0 is some(row) {
      @lists(index, key, row) and @age(row) >= @age(from)
    }
  }

  links = @indexes[index].links
  var row = from, tries = 1
  while not passes(row) {
    invariant every key: Key {
      if @lists(index, key, from) {
        @lists(index, key, row) and @age(row) >= @age(from) and every other: Row {
          if @lists(index, key, other) and @age(from) <= @age(other) < @age(row) {
            not passes(other)
          }
        }
      }
    }

    next = links[row].newer
    if next == row { return (none, tries) }
    row = next
    tries += 1
  }

  (row, tries)
}

// Returns the messages that have this key, oldest first.
pub fn Queue.rows(self, index: Size, key: Key) -> List<Row> {
  claim every row: Row { result.has(row) == @lists(index, key, row) }
  claim @is_oldest_first(result)

  var rows = List<Row>(), next = @bucket(index, key)?.oldest
  while next is some(row) {
    invariant if next is some(ahead) { @lists(index, key, ahead) }
    invariant every other: Row {
      rows.has(other)
        == (@lists(index, key, other) and if next is some(ahead) { @age(other) < @age(ahead) })
    }

    rows.push(row)
    next = @newer(index, row)
  }

  rows
}

// Returns the message that the cursor is at, or none if it has passed them all.
pub fn Queue.seek(self, edit cursor: Cursor) -> Row? {
  claim cursor == Cursor { ..old cursor, previous: cursor.previous }
  claim if @fits(old cursor) {
    @fits(cursor) and @is_first(cursor.index, cursor.key, cursor.from, result)
  }

  if cursor.previous is some(previous) and not @has(previous) {
    cursor.previous = @last_before(cursor).map(row => @handle(row))
  }

  if cursor.previous is some(previous) {
    @newer(cursor.index, previous.row)
  } else {
    @bucket(cursor.index, cursor.key)?.oldest
  }
}

// Returns the oldest message with this key that's newer than `last`, which may have left.
pub fn Queue.first_after(self, index: Size, key: Key, last: Handle) -> Row? {
  claim @is_first(index, key, last.serial + 1, result)

  if @has(last) and key_of(@indexes[index].fields, @fields(last.row)) == key {
    return @newer(index, last.row)
  }

  var cursor = Cursor { index, key }
  cursor.jump_to(max(last.serial, vacant) + 1)
  @seek(edit cursor)
}

// Moves a cursor past the message that it's at, and returns the next.
pub fn Queue.pass(self, edit cursor: Cursor, row: Row) -> Row? {
  claim cursor.index == old cursor.index and cursor.key == old cursor.key
  claim cursor.from == @age(row) + 1
  claim if @lists(cursor.index, cursor.key, row) {
    @fits(cursor) and @is_first(cursor.index, cursor.key, cursor.from, result)
  }

  cursor.previous = @handle(row)
  cursor.from = @serials[row] + 1
  @newer(cursor.index, row)
}

// Walks in from both ends of the bucket, since a cursor is usually near one of them.
fn Queue.last_before(self, cursor: Cursor) -> Row? {
  claim @is_last(cursor.index, cursor.key, cursor.from, result)

  var ends = try @bucket(cursor.index, cursor.key)
  links = @indexes[cursor.index].links
  loop {
    invariant @lists(cursor.index, cursor.key, ends.oldest)
    invariant @lists(cursor.index, cursor.key, ends.newest)
    invariant every row: Row {
      if @lists(cursor.index, cursor.key, row) {
        if @age(row) < cursor.from {
          @age(row) <= @age(ends.newest)
        } else {
          @age(row) >= @age(ends.oldest)
        }
      }
    }

    if @serials[ends.newest] < cursor.from { return ends.newest }
    if @serials[ends.oldest] >= cursor.from { return @older(cursor.index, ends.oldest) }
    ends = Bucket { oldest: links[ends.oldest].newer, newest: links[ends.newest].older }
  }
}

pub fn Queue.find_index(self, fields: [Size]) -> Size? {
  @indexes.find_where(index => index.fields == fields)
}

// Returns the number of the index on these fields, and builds it if no rule has asked for it yet.
pub fn Queue.index_on(edit self, fields: [Size]) -> Size {
  require fields.size <= key_width, fields.all(field => field < @width)
  claim @key_fields(result) == fields and @latest == old @latest
  claim @width == old @width and @keeps_indexes_of(old self)
  claim every row: Row { @is_unchanged(row, old self) }

  if @find_index(fields) is some(known) { return known }
  var index = Index.new(fields, @serials.size)
  rows = @rows(by_arrival, no_key)
  for done, row in rows {
    invariant index.fields == fields and index.serials.size == @serials.size
    invariant has_right_keys(index, @contents)
    invariant every other: Row {
      if other < @serials.size {
        index.serials[other] == if rows[..done].has(other) { @serials[other] } else { vacant }
      }
    }

    index.link(row, proof_only(@serials[row]), @fields(row))
  }

  @indexes.push(index)
  @indexes.size - 1
}

// Adds a message, whose serial has to be higher than any before it.
pub fn Queue.push(edit self, serial: Serial, fields: [Int]) -> Handle {
  require serial > vacant, fields.size == @width
  proved require serial > @latest
  claim @latest == serial
  claim @width == old @width and @keeps_indexes_of(old self)
  claim (old self).age(result.row) == vacant
  claim @age(result.row) == serial and @content(result.row) == fields
  claim every row: Row { row == result.row or @is_unchanged(row, old self) }
  claim result.serial == serial
  claim every message: Handle {
    @has(message) == ((old self).has(message) or message == result)
  }

  row = @vacant_rows.pop() else { @add_row() }
  @serials[row] = serial
  @latest = proof_only(serial)
  store(edit @values, @contents, row, fields)
  @contents = proof_only(@contents.with_item_at(row, fields))
  for edit index in @indexes { index.link(row, proof_only(serial), fields) }
  Handle { row, serial }
}

pub fn Queue.remove(edit self, message: Handle) {
  // This is checked as it runs, and each caller has to prove that it passes.
  require @has(message)
  proved require @has(message)
  claim @width == old @width and @keeps_indexes_of(old self)
  claim @age(message.row) == vacant and @latest == old @latest
  claim every row: Row { row == message.row or @is_unchanged(row, old self) }
  claim every other: Handle { @has(other) == ((old self).has(other) and other != message) }

  fields = fields_at(@values, @width, message.row)
  for edit index in @indexes { index.unlink(message.row, fields) }
  @serials[message.row] = vacant
  @vacant_rows.push(message.row)
}

fn Queue.add_row(edit self) -> Row {
  row = u32.of(@serials.size) else panic("2^32 messages are waiting on one channel")
  @serials.push(vacant)
  @values.grow_by(@width, 0)
  @contents = proof_only(@contents + [@values[@values.size - @width..]])
  for edit index in @indexes { index.add_row() }
  row
}

fn fields_at(values: [Int], width: Size, row: Row) -> [Int] {
  start = Int(row) * width
  values[start..start + width]
}

inline fn store(edit values: [Int], contents: ProofOnly<List<List<Int>>>, row: Row, fields: [Int]) {
  proved require row < contents.size and holds_contents(values, fields.size, contents)
  claim holds_contents(values, fields.size, contents.with_item_at(row, fields))

  start = Int(row) * fields.size
  for offset, value in fields { values[start + offset] = value }
}

// The claims above are written in terms of these definitions.

// The serial of a row's message, or `vacant`.
pub spec fn Queue.age(self, row: Row) -> Serial {
  claim vacant <= result <= @latest

  @serials.get(row) else vacant
}

// Where a search stopped. If it found nothing, that's past every message.
pub spec fn Queue.age_or_end(self, found: Row?) -> Int {
  if found is some(row) { @age(row) } else { @latest + 1 }
}

// The fields of a row's message.
pub spec fn Queue.content(self, row: Row) -> [Int] { @contents.get(row) else [] }

pub spec fn Queue.key_fields(self, index: Int) -> [Size]? { (try @indexes.get(index)).fields }

// Whether a row has a waiting message, whose fields give it this key in the index.
pub spec fn Queue.lists(self, index: Int, key: Key, row: Row) -> Bool {
  @age(row) != vacant
    and @key_fields(index) is some(fields)
    and is_key_of(key, fields, @content(row))
}

// Whether `found` is the oldest message with this key whose serial is at least `from`.
pub spec fn Queue.is_first(self, index: Int, key: Key, from: Int, found: Row?) -> Bool {
  (if found is some(row) { @lists(index, key, row) and @age(row) >= from }) and every other: Row {
    if @lists(index, key, other) and @age(other) >= from {
      found is some(row) and @age(row) <= @age(other)
    }
  }
}

// Whether `found` is the newest message with this key whose serial is below `end`.
pub spec fn Queue.is_last(self, index: Int, key: Key, end: Int, found: Row?) -> Bool {
  (if found is some(row) { @lists(index, key, row) and @age(row) < end }) and every other: Row {
    if @lists(index, key, other) and @age(other) < end {
      found is some(row) and @age(row) >= @age(other)
    }
  }
}

pub spec fn Queue.is_oldest_first(self, rows: [Row]) -> Bool {
  every at, row in rows {
    every earlier in 0..at { @age(rows[earlier]) < @age(row) }
  }
}

pub spec fn Queue.is_unchanged(self, row: Row, before: Queue) -> Bool {
  @age(row) == before.age(row) and (@age(row) == vacant or @content(row) == before.content(row))
}

// Whether this could be a later state of `before`, if each message since then has had a serial of
// at least `horizon`.
pub spec fn Queue.follows(self, before: Queue, horizon: Int) -> Bool {
  @width == before.width
    and @latest >= before.latest
    and @keeps_indexes_of(before)
    and every row: Row {
      if vacant < @age(row) < horizon { @is_unchanged(row, before) }
    }
}

// Whether a cursor's `previous`, unless it has left, really is just before its place.
pub spec fn Queue.fits(self, cursor: Cursor) -> Bool {
  previous = cursor.previous else return @is_last(cursor.index, cursor.key, cursor.from, none)
  previous.serial < cursor.from
    and if @has(previous) {
      @is_last(cursor.index, cursor.key, cursor.from, previous.row)
    }
}

pub spec fn Queue.keeps_indexes_of(self, before: Queue) -> Bool {
  @indexes.size >= before.indexes.size
    and every at, index in before.indexes { @indexes[at].fields == index.fields }
}

pub spec fn follow(before: [Queue], after: [Queue], horizon: Int) -> Bool {
  after.size == before.size and every channel, queue in before {
    queue.latest < horizon and after[channel].follows(queue, horizon)
  }
}

pub spec fn keep_indexes(before: [Queue], after: [Queue]) -> Bool {
  after.size == before.size and every channel, queue in before {
    after[channel].width == queue.width and after[channel].keeps_indexes_of(queue)
  }
}

pub spec fn only_gained_indexes(before: [Queue], after: [Queue]) -> Bool {
  after.size == before.size and every channel, queue in after {
    queue.width == before[channel].width
      and queue.latest == before[channel].latest
      and queue.keeps_indexes_of(before[channel])
      and every row: Row { queue.is_unchanged(row, before[channel]) }
  }
}

pub proof fn Queue.still_fits(self, cursor: Cursor, before: Queue, horizon: Int) {
  require before.fits(cursor) and before.key_fields(cursor.index) is not none
  require @follows(before, horizon) and cursor.from <= horizon
  claim @fits(cursor)
}

pub proof fn Queue.shares_key_field(self, field: Size, index: Size, key: Key, a: Row, b: Row) {
  require @lists(index, key, a) and @lists(index, key, b)
  require @key_fields(index) is some(fields) and fields.has(field)
  claim field < @width and item_at(@content(a), field) == item_at(@content(b), field)
}

pub proof fn Queue.counts_all(self, rows: [Row]) {
  require rows.all_distinct(row => row) and every row in rows { @age(row) != vacant }
  claim rows.size <= @count()

  pigeonhole_in_range(@vacant_rows + rows, row => Int(row), 0, @serials.size)
}

pub spec fn Queue.count(self) -> Int { @serials.size - @vacant_rows.size }

spec fn holds_contents(values: [Int], width: Size, contents: [List<Int>]) -> Bool {
  opaque
  values.size == contents.size * width and every row, content in contents {
    content.size == width
      and every offset, value in content { values[row * width + offset] == value }
  }
}

spec fn has_right_keys(index: Index, contents: [List<Int>]) -> Bool {
  index.serials.size == contents.size and every row, content in contents {
    index.serials[row] == vacant or is_key_of(index.keys[row], index.fields, content)
  }
}
