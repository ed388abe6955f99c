// Finds the place of an age in a bucket, which a linked list can only do by walking.
//
// A long walk leaves signposts along its way, and later ones start from the nearest. Nothing keeps
// them up to date as messages leave or are corrected, so they cost those calls nothing. Each is
// checked before it's used, and dropped if it's wrong.

part of queues

// How many steps a walk takes for each signpost that it leaves.
const signpost_spacing = 32

// For one queue. Each row goes by an index, the two parts of its key there, and its age.
pub type Signposts { rows: SortedMap<(Size, Int, Int, Age), Row> = SortedMap.new() }

pub fn Signposts.new() -> Signposts { Signposts {} }

// Returns the message just before a cursor's place. It walks in from the newest end of the bucket
// too, since the place is often near that.
fn Queue.last_before(self, cursor: Cursor, edit signposts: Signposts) -> Row? {
  claim @is_last(cursor.index, cursor.key, cursor.from, result)

  ends = try @bucket(cursor.index, cursor.key)
  if @ages[ends.oldest] >= cursor.from { return none }
  if @ages[ends.newest] < cursor.from { return ends.newest }
  var low = @nearest_signpost(cursor, edit signposts) else ends.oldest
  var high = ends.newest
  var steps = 0
  while @ages[high] >= cursor.from {
    invariant @lists(cursor.index, cursor.key, low) and @age(low) < cursor.from
    invariant @lists(cursor.index, cursor.key, high) and every row: Row {
      if @lists(cursor.index, cursor.key, row) and @age(row) < cursor.from {
        @age(row) <= @age(high)
      }
    }

    next = @newer(cursor.index, low) else panic("high is newer")
    if @ages[next] >= cursor.from { return low }
    low = next
    high = @older(cursor.index, high) else panic("low is older")
    steps += 1
    if steps % signpost_spacing == 0 { @leave_signpost(low, cursor, edit signposts) }
  }

  high
}

// Whether a row has a message in a cursor's bucket, somewhere before its place.
inline fn Queue.is_behind(self, row: Row, cursor: Cursor) -> Bool {
  claim if result {
    @lists(cursor.index, cursor.key, row) and @age(row) < cursor.from
  }

  @ages.get(row) is some(age)
    and vacant < age < cursor.from
    and key_of(@indexes[cursor.index].fields, @fields(row)) == cursor.key
}

fn Queue.nearest_signpost(self, cursor: Cursor, edit signposts: Signposts) -> Row? {
  claim if result is some(row) {
    @lists(cursor.index, cursor.key, row) and @age(row) < cursor.from
  }

  (start, end) = (signpost_key(cursor, vacant), signpost_key(cursor, cursor.from))
  loop {
    var nearest_first = signposts.rows.iter().greater_than(start).less_than(end).descending()
    Entry { key, value: row } = copy (try nearest_first.next())
    if @is_behind(row, cursor) and @ages[row] == key.3 { return row }
    _ = signposts.rows.remove(key)
  }
}

fn Queue.leave_signpost(self, row: Row, cursor: Cursor, edit signposts: Signposts) {
  // This is several times as many as the queue could need, so most must be out of date.
  if signposts.rows.size > 8 * @ages.size * @indexes.size / signpost_spacing {
    signposts.rows.clear()
  }

  _ = signposts.rows.put(signpost_key(cursor, @ages[row]), row)
}

fn signpost_key(cursor: Cursor, age: Age) -> (Size, Int, Int, Age) {
  (cursor.index, cursor.key[0], cursor.key[1], age)
}
