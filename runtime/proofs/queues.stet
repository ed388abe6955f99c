// The terms that claims about queues are written in, and a few facts about them.

part of queues

// The age of a row's waiting message, or `vacant`.
pub spec fn Queue.age(self, row: Row) -> Age {
  claim vacant <= result <= @latest_age

  @ages.get(row) else vacant
}

pub spec fn Queue.serial(self, row: Row) -> Serial {
  claim if result == vacant { @age(row) == vacant }

  @serials.get(row) else vacant
}

// Where a search stopped. If it found nothing, that's past every message.
pub spec fn Queue.age_or_end(self, found: Row?) -> Int {
  if found is some(row) { @age(row) } else { @latest_age + 1 }
}

// The fields of a row's message.
pub spec fn Queue.content(self, row: Row) -> [Int] { @contents.get(row) else [] }

pub spec fn Queue.key_fields(self, index: Int) -> [Size]? { (try @indexes.get(index)).fields }

// Whether a row has a waiting message, whose fields give it this key in the index.
pub spec fn Queue.lists(self, index: Int, key: Key, row: Row) -> Bool {
  @age(row) != vacant
    and @key_fields(index) is some(fields)
    and is_key_of(key, fields, @content(row))
}

// Whether `found` is the oldest message with this key whose age is at least `from`.
pub spec fn Queue.is_first(self, index: Int, key: Key, from: Int, found: Row?) -> Bool {
  (if found is some(row) { @lists(index, key, row) and @age(row) >= from }) and every other: Row {
    if @lists(index, key, other) and @age(other) >= from {
      found is some(row) and @age(row) <= @age(other)
    }
  }
}

// Whether `found` is the newest message with this key whose age is below `end`.
pub spec fn Queue.is_last(self, index: Int, key: Key, end: Int, found: Row?) -> Bool {
  (if found is some(row) { @lists(index, key, row) and @age(row) < end }) and every other: Row {
    if @lists(index, key, other) and @age(other) < end {
      found is some(row) and @age(row) >= @age(other)
    }
  }
}

pub spec fn Queue.is_oldest_first(self, rows: [Row]) -> Bool {
  every at, row in rows {
    every earlier in 0..at { @age(rows[earlier]) < @age(row) }
  }
}

pub spec fn Queue.is_in_order(self, rows: [Row]) -> Bool {
  every at, row in rows {
    every earlier in 0..at { @age(rows[earlier]) <= @age(row) }
  }
}

pub spec fn Queue.is_unchanged(self, row: Row, before: Queue) -> Bool {
  @age(row) == before.age(row)
    and @serial(row) == before.serial(row)
    and @revision(row) == before.revision(row)
    and (@serial(row) == vacant or @content(row) == before.content(row))
}

pub spec fn Queue.is_revised(self, row: Row, seen: Int, index: Int, key: Key, last: Int) -> Bool {
  @lists(index, key, row) and @age(row) <= last and @revision(row) > seen
}

spec fn Queue.is_only_revised(self, row: Row, before: Queue) -> Bool {
  identical(self, Queue {
    ..before,
    revisions: @revisions,
    twins: @twins,
    latest_revision: @latest_revision,
  }) and every other: Row { other == row or @revision(other) == before.revision(other) }
}

// Nothing has changed but the fields in one row. If that's waiting, it has a new revision.
pub spec fn Queue.is_corrected(self, row: Row, before: Queue) -> Bool {
  @width == before.width
    and @latest_age == before.latest_age
    and @keeps_indexes_of(before)
    and @age(row) == before.age(row)
    and @serial(row) == before.serial(row)
    and (if @age(row) == vacant {
      @latest_revision == before.latest_revision
    } else {
      @revision(row) == @latest_revision and @latest_revision > before.latest_revision
    })
    and every other: Row { other == row or @is_unchanged(other, before) }
}

// Whether this could be a later state of `before`, if each message since then has had an age of
// at least `horizon`.
pub spec fn Queue.follows(self, before: Queue, horizon: Int) -> Bool {
  @width == before.width
    and @latest_age >= before.latest_age
    and @latest_revision == before.latest_revision
    and @keeps_indexes_of(before)
    and every row: Row {
      if vacant < @age(row) < horizon { @is_unchanged(row, before) }
    }
}

pub spec fn Queue.keeps_indexes_of(self, before: Queue) -> Bool {
  @indexes.size >= before.indexes.size
    and every at, index in before.indexes { @indexes[at].fields == index.fields }
}

pub spec fn follow(before: [Queue], after: [Queue], horizon: Int) -> Bool {
  after.size == before.size and every channel, queue in before {
    queue.latest_age < horizon and after[channel].follows(queue, horizon)
  }
}

pub spec fn correct_one(before: [Queue], after: [Queue], channel: Int, row: Row) -> Bool {
  after.size == before.size and 0 <= channel < before.size and every other, queue in before {
    if other == channel {
      after[other].is_corrected(row, queue)
    } else {
      identical(after[other], queue)
    }
  }
}

pub spec fn keep_indexes(before: [Queue], after: [Queue]) -> Bool {
  after.size == before.size and every channel, queue in before {
    after[channel].width == queue.width and after[channel].keeps_indexes_of(queue)
  }
}

pub spec fn only_gained_indexes(before: [Queue], after: [Queue]) -> Bool {
  after.size == before.size and every channel, queue in after {
    queue.width == before[channel].width
      and queue.latest_age == before[channel].latest_age
      and queue.latest_revision == before[channel].latest_revision
      and queue.keeps_indexes_of(before[channel])
      and every row: Row { queue.is_unchanged(row, before[channel]) }
  }
}

proof fn Queue.agrees_with_index(self, index: Size, key: Key, end: Int, found: Row?) {
  require index < @indexes.size and @is_last(index, key, end, found)
  claim @indexes[index].is_last(key, end, found)

  prove every row: Row { @lists(index, key, row) == @indexes[index].lists(key, row) }
}

pub proof fn Queue.shares_key_field(self, field: Size, index: Size, key: Key, a: Row, b: Row) {
  require @lists(index, key, a) and @lists(index, key, b)
  require @key_fields(index) is some(fields) and fields.has(field)
  claim field < @width and item_at(@content(a), field) == item_at(@content(b), field)
}

pub proof fn Queue.counts_all(self, rows: [Row]) {
  require rows.all_distinct(row => row) and every row in rows { @age(row) != vacant }
  claim rows.size <= @count()

  are_counted(rows, @ages)
}

proof fn are_counted(rows: [Row], ages: [Age]) {
  require rows.all_distinct(row => row)
  require every row in rows { row < ages.size and ages[row] != vacant }
  decreases rows.size
  claim rows.size <= ages.count(age => age != vacant)

  if rows.last() is some(last) {
    are_counted(rows[..rows.size - 1], ages.with_item_at(last, vacant))
  }
}

pub spec fn Queue.count(self) -> Int { @waiting_count }

spec fn holds_contents(values: [Int], width: Size, contents: [List<Int>]) -> Bool {
  opaque
  values.size == contents.size * width and every row, content in contents {
    content.size == width
      and every offset, value in content { values[row * width + offset] == value }
  }
}

spec fn has_right_keys(index: Index, contents: [List<Int>]) -> Bool {
  index.ordinals.size <= contents.size and every row, ordinal in index.ordinals {
    ordinal == vacant or is_key_of(index.keys[row], index.fields, contents[row])
  }
}
