// The messages that are on one channel.
//
// Each message has a row in a few flat lists, and a row is reused once its message has left. An
// index threads the rows that share a key onto a doubly linked list, oldest first, so a message
// joins or leaves each index in constant time and without an allocation of its own. A message
// that's held has its row already, but is in no index, so no search meets it. One whose key is
// corrected has to find its place in another list, which takes a short walk.

part proofs/queues, revisions, signposts

import sorted { Entry, SortedMap }
import ./buckets { Bucket, Key, Row, key_width, no_key }
import ./indexes { Index, is_key_of, key_of }
import ./semantics { item_at }

// Every queue has this index. It has no fields, so it lists all the messages under `no_key`.
pub const whole_index = 0

// A number from the one counter that all of a machine's queues share. The first is 1.
pub type Stamp = Int

// The stamp that a message got when it was posted or sent. Its ticket has this.
pub type Serial = Stamp

// The stamp that a message got when it began to wait, which is later than its serial if it was
// held. As with a year of birth, the older message has the lower one.
pub type Age = Stamp

// The age of a row that has no waiting message, and the serial of one that has no message at all.
pub const vacant: Stamp = 0

// Refers to one waiting message. The age tells it from later messages that reuse its row.
pub data Handle { row: Row, age: Age }

// A place in a bucket, which stays good while messages come, go and are corrected. It's at the
// oldest message whose age is at least `from`.
pub data Cursor {
  index: Size,
  key: Key,
  from: Age = 1,
  // The row where the message just before that place was last seen. It's checked before it's used.
  previous: Row = 0,
}

pub type Queue {
  pub readonly width: Size,
  // These two go by row.
  ages: List<Age> = [],
  serials: List<Serial> = [],
  waiting_count: Size = 0,
  values: List<Int> = [],
  vacant_rows: List<Row> = [],
  indexes: List<Index>,
  // By row, its message's latest correction. Rows past the end have none.
  revisions: List<Revision> = [],
  // For each index, one on the same fields that goes by those revisions.
  twins: List<Index>,
  pub readonly latest_revision: Revision = unrevised,
  // For corrections. A search can't edit a queue, so it brings its own.
  signposts: Signposts = Signposts.new(),
  // By row, the fields of its latest message.
  contents: ProofOnly<List<List<Int>>> = proof_only([]),
  // The highest age that it has ever had.
  pub readonly latest_age: ProofOnly<Age> = proof_only(vacant),
}
  claim @contents.size == @ages.size and @values.size == @ages.size * @width
  claim holds_contents(@values, @width, @contents)
  // Each index has just the waiting messages, each under its own key.
  claim @indexes.size > 0 and @indexes[whole_index].fields.size == 0
  claim every index in @indexes { index.ordinals == @ages and has_right_keys(index, @contents) }
  claim @ages.size <= 1 << 32 and @latest_age >= vacant
  claim every age in @ages { vacant <= age <= @latest_age }
  claim every index in @indexes {
    index.fields.size <= key_width and every field in index.fields { field < @width }
  }
  claim @waiting_count == @ages.count(age => age != vacant)
  claim @serials.size == @ages.size
    and every row, age in @ages { age == vacant or @serials[row] != vacant }
  // Each twin has just the waiting messages that have been corrected, each under its own key.
  claim @twins.size == @indexes.size and @revisions.size <= @ages.size
  claim every at, twin in @twins {
    twin.fields == @indexes[at].fields
      and twin.ordinals == @revisions
      and has_right_keys(twin, @contents)
  }
  claim @latest_revision >= unrevised and every row, revision in @revisions {
    revision == unrevised or (unrevised < revision <= @latest_revision and @ages[row] != vacant)
  }
  // A row that's handed out is really vacant.
  claim every row in @vacant_rows { row < @serials.size and @serials[row] == vacant }
  claim every i in 0..@vacant_rows.size {
    every j in 0..i { @vacant_rows[i] != @vacant_rows[j] }
  }

pub fn Queue.new(width: Size) -> Queue {
  claim every message: Handle { not result.is_waiting(message) }
  claim every row: Row { result.serial(row) == vacant }
  claim result.width == width
    and result.latest_age == vacant
    and result.latest_revision == unrevised

  Queue { width, indexes: [Index.new([], 0)], twins: [Index.new([], 0)] }
}

// How many messages are waiting.
pub fn Queue.size(self) -> Size {
  claim if result == 0 {
    every row: Row { @age(row) == vacant }
  }

  @waiting_count
}

// Every row is below this.
pub fn Queue.row_count(self) -> Size { @ages.size }

pub fn Queue.is_waiting(self, message: Handle) -> Bool {
  message.age != vacant and @ages.get(message.row) == message.age
}

pub fn Queue.age_of(self, row: Row) -> Age { @ages[row] }

pub fn Queue.serial_of(self, row: Row) -> Serial { @serials[row] }

// A held message has no age yet, and so no handle.
pub fn Queue.is_held_or_waiting(self, row: Row, serial: Serial) -> Bool {
  serial != vacant and @serials.get(row) == serial
}

pub fn Queue.handle(self, row: Row) -> Handle { Handle { row, age: @ages[row] } }

pub fn Queue.fields(self, row: Row) -> [Int] {
  claim if @serial(row) != vacant { result == @content(row) }
  claim result.size == @width

  fields_at(@values, @width, row)
}

pub inline fn Queue.field(self, row: Row, offset: u32) -> Int {
  claim if offset < @width { @content(row).get(offset) == result }

  @values[Int(row) * @width + offset]
}

// Returns none if no waiting message has this key.
pub inline fn Queue.bucket(self, index: Size, key: Key) -> Bucket? {
  claim @is_first(index, key, 1, result?.oldest)
  claim if result is some(ends) { @lists(index, key, ends.newest) }
  claim every row: Row {
    if @lists(index, key, row) { result is some(ends) and @age(row) <= @age(ends.newest) }
  }

  @indexes[index].buckets.get(key)
}

pub fn Queue.oldest_rows(self, index: Size) -> List<Row> { @indexes[index].buckets.oldest_rows() }

// Returns the next message with the same key.
pub fn Queue.newer(self, index: Size, row: Row) -> Row? {
  claim every key: Key {
    if @lists(index, key, row) { @is_first(index, key, @age(row) + 1, result) }
  }

  claim if @age(row) != vacant and result is some(found) { @age(found) != vacant }

  @indexes[index].newer(row)
}

// Returns the previous message with the same key.
pub fn Queue.older(self, index: Size, row: Row) -> Row? {
  claim every key: Key {
    if @lists(index, key, row) { @is_last(index, key, @age(row), result) }
  }

  @indexes[index].older(row)
}

// Returns the first message of a bucket, from this one on, that passes a test, and how many it
// tried. It stops at a message that would be one too many, and counts that one without a test.
pub inline fn Queue.find_from(
  self,
  index: Size,
  from: Row,
  max_tries: Int,
  passes: fn(Row) -> Bool,
) -> (Row?, Int) {
  claim every key: Key {
    if @lists(index, key, from) and result.0 is some(row) {
      @lists(index, key, row) and @age(row) >= @age(from)
    }
  }

  links = @indexes[index].links
  var row = from, left = max_tries
  while left > 0 and not passes(row) {
    invariant every key: Key {
      if @lists(index, key, from) {
        @lists(index, key, row) and @age(row) >= @age(from) and every other: Row {
          if @lists(index, key, other) and @age(from) <= @age(other) < @age(row) {
            not passes(other)
          }
        }
      }
    }

    next = links[row].newer
    prove every key: Key {
      if @lists(index, key, row) {
        @is_first(index, key, @age(row) + 1, if next == row { none } else { some(next) })
      }
    }

    if next == row { return (none, max_tries - left + 1) }
    row = next
    left -= 1
  }

  (row, max_tries - left + 1)
}

// Returns the messages that have this key, oldest first.
pub fn Queue.rows(self, index: Size, key: Key) -> List<Row> {
  claim every row: Row { result.has(row) == @lists(index, key, row) }
  claim @is_oldest_first(result)

  var rows = List<Row>(), next = @bucket(index, key)?.oldest
  while next is some(row) {
    invariant if next is some(ahead) { @lists(index, key, ahead) }
    invariant every other: Row {
      rows.has(other)
        == (@lists(index, key, other) and if next is some(ahead) { @age(other) < @age(ahead) })
    }

    rows.push(row)
    next = @newer(index, row)
  }

  rows
}

// Returns the message that the cursor is at, or none if it has passed them all.
pub fn Queue.seek(self, edit cursor: Cursor, edit signposts: Signposts) -> Row? {
  claim cursor == Cursor { ..old cursor, previous: cursor.previous }
  claim @is_first(cursor.index, cursor.key, cursor.from, result)

  if @is_behind(cursor.previous, cursor) {
    next = try @newer(cursor.index, cursor.previous)
    if @ages[next] >= cursor.from { return next }
  }

  oldest = (try @bucket(cursor.index, cursor.key)).oldest
  if @ages[oldest] >= cursor.from { return oldest }
  cursor.previous = @last_before(cursor, edit signposts) else panic("the oldest is before it")
  @newer(cursor.index, cursor.previous)
}

// Returns the oldest message with this key that's newer than `last`, which may have left.
pub fn Queue.first_after(
  self,
  index: Size,
  key: Key,
  last: Handle,
  edit signposts: Signposts,
) -> Row? {
  claim @is_first(index, key, last.age + 1, result)

  if @is_waiting(last) and key_of(@indexes[index].fields, @fields(last.row)) == key {
    return @newer(index, last.row)
  }

  var cursor = Cursor { index, key, from: last.age + 1 }
  @seek(edit cursor, edit signposts)
}

// Moves a cursor past the message that it's at, and returns the next.
pub fn Queue.pass(self, edit cursor: Cursor, row: Row) -> Row? {
  claim cursor.index == old cursor.index and cursor.key == old cursor.key
  claim cursor.from == @age(row) + 1
  claim if @lists(cursor.index, cursor.key, row) {
    @is_first(cursor.index, cursor.key, cursor.from, result)
  }

  cursor.previous = row
  cursor.from = @ages[row] + 1
  @newer(cursor.index, row)
}

pub fn Queue.find_index(self, fields: [Size]) -> Size? {
  @indexes.find_where(index => index.fields == fields)
}

// Returns the number of the index on these fields, and builds it if no rule has asked for it yet.
// allow(slow-guard): there are at most two fields.
pub fn Queue.index_on(edit self, fields: [Size]) -> Size {
  require fields.size <= key_width, fields.all(field => field < @width)
  claim @key_fields(result) == fields and @latest_age == old @latest_age
  claim @width == old @width and @keeps_indexes_of(old self)
  claim every row: Row { @is_unchanged(row, old self) }

  if @find_index(fields) is some(known) { return known }
  (index, twin) = (@regroup(@indexes[whole_index], fields), @regroup(@twins[whole_index], fields))
  @indexes.push(index)
  @twins.push(twin)
  @indexes.size - 1
}

// Returns an index on these fields that has the same rows as one on none, in the same order.
fn Queue.regroup(self, whole: Index, fields: [Size]) -> Index {
  proved require whole.fields.size == 0 and has_right_keys(whole, @contents)
  proved require every row, ordinal in whole.ordinals {
    ordinal == vacant or (ordinal > vacant and @ages[row] != vacant)
  }

  claim result.fields == fields and result.ordinals == whole.ordinals
  claim has_right_keys(result, @contents)

  prove every row, ordinal in whole.ordinals { ordinal == vacant or whole.keys[row] == no_key }
  var index = Index.new(fields, whole.links.size), next = whole.buckets.get(no_key)?.oldest
  while next is some(row) {
    invariant if next is some(ahead) { whole.lists(no_key, ahead) }
    invariant every other, ordinal in whole.ordinals {
      index.ordinals[other]
        == if next is some(ahead) and ordinal >= whole.ordinals[ahead] { vacant } else { ordinal }
    }

    index.link(row, proof_only(whole.ordinals[row]), @fields(row))
    next = whole.newer(row)
  }

  index
}

// Adds a message that waits at once. The stamp is both its serial and its age, and has to be higher
// than any before it.
pub fn Queue.push(edit self, stamp: Stamp, fields: [Int]) -> Handle {
  require stamp > vacant, fields.size == @width
  proved require stamp > @latest_age
  claim @latest_age == stamp
  claim @width == old @width and @keeps_indexes_of(old self)
  claim (old self).serial(result.row) == vacant and @serial(result.row) == stamp
  claim @age(result.row) == stamp and @content(result.row) == fields
  claim every row: Row { row == result.row or @is_unchanged(row, old self) }
  claim result.age == stamp
  claim every message: Handle {
    @is_waiting(message) == ((old self).is_waiting(message) or message == result)
  }

  row = @hold(stamp, fields)
  @start(row, stamp)
  Handle { row, age: stamp }
}

// Gives a message a row, where it doesn't wait until `start`.
pub inline fn Queue.hold(edit self, serial: Serial, fields: [Int]) -> Row {
  require serial > vacant, fields.size == @width
  claim @width == old @width and @keeps_indexes_of(old self) and @latest_age == old @latest_age
  claim (old self).serial(result) == vacant
  claim @serial(result) == serial and @age(result) == vacant and @content(result) == fields
  claim every row: Row { row == result or @is_unchanged(row, old self) }

  row = @vacant_rows.pop() else { @add_row() }
  @serials[row] = serial
  store(edit @values, @contents, row, fields)
  @contents = proof_only(@contents.with_item_at(row, fields))
  row
}

// Puts a held message at the end of the queue.
pub inline fn Queue.start(edit self, row: Row, age: Age) {
  proved require @serial(row) != vacant and @age(row) == vacant and age > @latest_age
  claim @width == old @width and @keeps_indexes_of(old self) and @latest_age == age
  claim @age(row) == age
  claim @serial(row) == (old self).serial(row) and @content(row) == (old self).content(row)
  claim every other: Row { other == row or @is_unchanged(other, old self) }

  fields = fields_at(@values, @width, row)
  for edit index in @indexes { index.link(row, proof_only(age), fields) }
  @ages[row] = age
  @latest_age = proof_only(age)
  @waiting_count += 1
}

// Gives a held or waiting message new fields. It keeps its age, and so its place in each index.
pub fn Queue.correct(edit self, row: Row, fields: [Int], revision: Revision) {
  require fields.size == @width
  proved require @serial(row) != vacant and revision > @latest_revision
  claim @is_corrected(row, old self) and @content(row) == fields
  claim @latest_revision == if @age(row) == vacant { old @latest_revision } else { revision }

  if @revision(row) != unrevised { @drop_revision(row) }
  if @ages[row] != vacant {
    places = @places_for(row, fields)
    was = fields_at(@values, @width, row)
    for at, edit index in @indexes { index.relink(row, places[at], was, fields) }
  }

  store(edit @values, @contents, row, fields)
  @contents = proof_only(@contents.with_item_at(row, fields))
  if @ages[row] != vacant { @add_revision(row, revision) }
}

// For each index, returns the message that a waiting one would come just after with these fields.
fn Queue.places_for(edit self, row: Row, fields: [Int]) -> List<Row?> {
  proved require @age(row) != vacant
  claim identical(self, Queue { ..old self, signposts: @signposts })
  claim result.size == @indexes.size and every at, index in @indexes {
    every key: Key {
      if is_key_of(key, index.fields, fields) { index.is_last(key, @age(row), result[at]) }
    }
  }

  var signposts = replace(edit @signposts, Signposts.new()), places = List<Row?>()
  for at, index in @indexes {
    invariant places.size == at and every done, found in places {
      every key: Key {
        if is_key_of(key, @indexes[done].fields, fields) {
          @indexes[done].is_last(key, @age(row), found)
        }
      }
    }

    key = key_of(index.fields, fields)
    place = if key == key_of(index.fields, @fields(row)) {
      @older(at, row)
    } else {
      @last_before(Cursor { index: at, key, from: @ages[row] }, edit signposts)
    }

    proof @agrees_with_index(at, key, @age(row), place)
    places.push(place)
  }

  @signposts = signposts
  places
}

pub fn Queue.remove(edit self, message: Handle) {
  // This is checked as it runs, and each caller has to prove that it passes.
  require @is_waiting(message)
  proved require @is_waiting(message)
  claim @width == old @width and @keeps_indexes_of(old self)
  claim @serial(message.row) == vacant and @latest_age == old @latest_age
  claim every row: Row { row == message.row or @is_unchanged(row, old self) }
  claim every other: Handle {
    @is_waiting(other) == ((old self).is_waiting(other) and other != message)
  }

  if @revision(message.row) != unrevised { @drop_revision(message.row) }
  fields = fields_at(@values, @width, message.row)
  for edit index in @indexes { index.unlink(message.row, fields) }
  @ages[message.row] = vacant
  @waiting_count -= 1
  @vacate(message.row)
}

// Frees the row of a message that isn't waiting.
pub inline fn Queue.vacate(edit self, row: Row) {
  proved require @serial(row) != vacant and @age(row) == vacant
  claim @width == old @width and @keeps_indexes_of(old self)
  claim @serial(row) == vacant and @latest_age == old @latest_age
  claim every other: Row { other == row or @is_unchanged(other, old self) }

  @serials[row] = vacant
  @vacant_rows.push(row)
}

fn Queue.add_row(edit self) -> Row {
  row = u32.of(@ages.size) else panic("2^32 messages are on one channel")
  @ages.push(vacant)
  @serials.push(vacant)
  @values.grow_by(@width, 0)
  @contents = proof_only(@contents + [@values[@values.size - @width..]])
  for edit index in @indexes { index.add_row() }
  row
}

fn fields_at(values: [Int], width: Size, row: Row) -> [Int] {
  start = Int(row) * width
  values[start..start + width]
}

inline fn store(edit values: [Int], contents: ProofOnly<List<List<Int>>>, row: Row, fields: [Int]) {
  proved require row < contents.size and holds_contents(values, fields.size, contents)
  claim holds_contents(values, fields.size, contents.with_item_at(row, fields))

  start = Int(row) * fields.size
  for offset, value in fields { values[start + offset] = value }
}
