import random
import ./indexes { key_of }

test "a message that has left isn't mistaken for the one that reuses its row" {
  var queue = Queue.new(1)
  first = queue.push(1, [7])
  queue.remove(first)
  second = queue.push(2, [7])
  expect second.row == first.row
  expect queue.is_waiting(second) and not queue.is_waiting(first)
}

test "a held message has a row, but is in no index until it starts" {
  var queue = Queue.new(1)
  held = queue.hold(1, [7])
  index = queue.index_on([0])
  other = queue.push(2, [7])
  expect queue.size() == 1 and queue.rows(index, [7, 0]) == [other.row]
  expect queue.is_held_or_waiting(held, 1) and queue.fields(held) == [7]

  queue.start(held, 3)
  expect queue.size() == 2 and queue.rows(index, [7, 0]) == [other.row, held]
  expect queue.is_held_or_waiting(held, 1)
}

test "a steady turnover of keys needs no more memory" {
  var queue = Queue.new(1)
  index = queue.index_on([0])
  for stamp in 1..1000 { queue.remove(queue.push(stamp, [stamp])) }
  expect queue.ages.size == 1 and queue.oldest_rows(index).is_empty()
}

test "an index is built once" {
  var queue = Queue.new(2)
  expect queue.index_on([]) == whole_index
  expect queue.index_on([1]) == 1 and queue.index_on([0, 1]) == 2 and queue.index_on([1]) == 1
}

test "the next message with a key is found after one that has left, or that has another key" {
  var queue = Queue.new(1)
  index = queue.index_on([0])
  handles = List.filled_by(5, number => queue.push(number + 1, [number % 2]))
  queue.remove(handles[2])
  var signposts = Signposts.new()
  expect handles.map(last => queue.first_after(index, [0, 0], last, edit signposts))
    == [4, 4, 4, 4, none]
}

test "a message whose key is corrected keeps its age, at either end of a bucket or inside it" {
  var queue = Queue.new(1)
  index = queue.index_on([0])
  for stamp in 1..=5 { _ = queue.push(stamp, [7]) }
  for done, row in [u32(1), 3, 2, 0, 4] {
    queue.correct(row, [8], done + 1)
    for key in [7, 8] {
      rows = queue.rows(whole_index, no_key).filter(each => queue.fields(each) == [key])
      expect queue.rows(index, [key, 0]) == rows
      expect rows_backward(queue, index, [key, 0]) == rows.reversed()
    }
  }

  expect queue.rows(index, [8, 0]) == [0, 1, 2, 3, 4] and queue.oldest_rows(index) == [0]
}

test "a held message that's corrected starts under its new key" {
  var queue = Queue.new(1)
  index = queue.index_on([0])
  held = queue.hold(1, [7])
  queue.correct(held, [8], 1)
  expect queue.fields(held) == [8] and queue.oldest_rows(index).is_empty()

  queue.start(held, 2)
  expect queue.rows(index, [8, 0]) == [held] and queue.rows(index, [7, 0]).is_empty()
}

type Bit = Int where 0 <= it <= 1
type Step = push(Bit, Bit) | remove(u8) | correct(u8, Bit, Bit) | index_first | index_both
data Waiting { handle: Handle, fields: List<Int>, revision: Revision = unrevised }

fn rows_backward(queue: Queue, index: Size, key: Key) -> List<Row> {
  var rows = List<Row>(), next = queue.bucket(index, key)?.newest
  while next is some(row) {
    rows.push(row)
    next = queue.older(index, row)
  }

  rows
}

test "each bucket lists its messages in order, as filtering a plain list does" (steps: List<Step>) {
  var queue = Queue.new(2), model = List<Waiting>()
  for turn, step in steps {
    match step {
      :push(a, b) => model.push(Waiting { handle: queue.push(turn + 1, [a, b]), fields: [a, b] })
      :remove(pick) => if not model.is_empty() {
        queue.remove(model.remove(Int(pick) % model.size).handle)
      }
      :correct(pick, a, b) => if not model.is_empty() {
        edit message = model[Int(pick) % model.size]
        message.fields = [a, b]
        message.revision = turn + 1
        queue.correct(message.handle.row, message.fields, message.revision)
      }
      :index_first => _ = queue.index_on([0])
      :index_both => _ = queue.index_on([1, 0])
    }

    expect queue.size() == model.size
    expect model.all(
      each => queue.is_waiting(each.handle) and queue.fields(each.handle.row) == each.fields
    )
    for number, index in queue.indexes {
      for message in model {
        alike = model.filter(
          other => index.fields.all(field => other.fields[field] == message.fields[field])
        )

        rows = alike.map(other => other.handle.row)
        key = key_of(index.fields, message.fields)
        expect queue.rows(number, key) == rows
        expect rows_backward(queue, number, key) == rows.reversed()
        for (seen, last) in [(unrevised, message.handle.age), (message.revision, turn)] {
          expect queue.revised_since(seen, number, key, last)
            == alike
              .filter(other => other.revision > seen and other.handle.age <= last)
              .map(other => other.handle.row)
        }
      }
    }
  }
}

type Move = push(Bit) | remove(u8) | correct(u8, Bit) | pass

test "a cursor is at the oldest message with its key that it hasn't passed" (moves: List<Move>) {
  var queue = Queue.new(1), model = List<Handle>(), passed = 0, signposts = Signposts.new()
  var cursor = Cursor { index: queue.index_on([0]), key: [0, 0] }
  for stamp in 1..=8 { model.push(queue.push(stamp, [Int(stamp % 3 == 0)])) }
  for turn, move in moves {
    match move {
      :push(key) => model.push(queue.push(turn + 9, [key]))
      :remove(pick) => if not model.is_empty() {
        queue.remove(model.remove(Int(pick) % model.size))
      }
      :correct(pick, key) => if not model.is_empty() {
        queue.correct(model[Int(pick) % model.size].row, [key], turn + 1)
      }
      :pass => {
        ahead = model.filter(each => each.age > passed and queue.fields(each.row) == [0])
        expect queue.seek(edit cursor, edit signposts) == ahead.first()?.row
        row = queue.seek(edit cursor, edit signposts) else continue
        passed = queue.age_of(row)
        expect queue.pass(edit cursor, row) == ahead.get(1)?.row
      }
    }
  }
}

test "in long buckets, a place is found however out of date the signposts are" (seed: u64) {
  set_time_limit(120s)
  var rng = random.new(seed)
  var queue = Queue.new(1)
  var model = List<Handle>()
  var signposts = Signposts.new()
  index = queue.index_on([0])
  for turn in 1..=1500 {
    model.push(queue.push(turn, [rng.below(2)]))
    if model.size > 400 { queue.remove(model.remove(rng.below(model.size))) }
    queue.correct(model[rng.below(model.size)].row, [rng.below(2)], turn)

    (key, from) = (rng.below(2), rng.below(turn + 2))
    var cursor = Cursor { index, key: [key, 0], from }
    expect queue.seek(edit cursor, edit signposts)
      == model.first_where(each => each.age >= from and queue.fields(each.row) == [key])?.row
  }

  expect signposts.rows.size > 0
}

test "signposts for keys that have gone don't pile up" {
  var queue = Queue.new(1), signposts = Signposts.new()
  index = queue.index_on([0])
  for key in 0..200 {
    handles = List.filled_by(200, at => queue.push(200 * key + at + 1, [key]))
    var cursor = Cursor { index, key: [key, 0], from: handles[100].age, previous: handles[100].row }

    expect queue.seek(edit cursor, edit signposts) == handles[100].row
    expect 0 < signposts.rows.size < handles.size
    for handle in handles { queue.remove(handle) }
  }
}
