import random

test "it holds what a Map holds, even when many keys want the same cell" (seed: u64) {
  var rng = random.new(seed), table = Buckets.new(), model = Map<Key, Bucket>()
  var keys: List<Key> = [[Int.min_value(), Int.max_value()], [Int.max_value(), -1]]
  for n in 0..6 {
    keys.extend([[41 * n, -n], [rng.below(8), rng.below(30)], [1 << (10 * n), 0]])
  }

  for turn in 0..200 {
    key = keys[rng.below(keys.size)]
    row = u32(turn)
    if not model.has(key) or rng.below(3) == 0 {
      edit bucket = model.get_or_insert(key, Bucket { oldest: row, newest: row })
      expect table.append(key, row) == replace(edit bucket.newest, row)
    } else if rng.below(3) == 0 {
      table.set_oldest(key, row)
      model[key].oldest = row
    } else {
      table.remove(key)
      model.swap_remove(key)
    }

    expect keys.all(each => table.get(each) == model.get(each))
  }

  expect table.oldest_rows().sorted() == model.map((_, bucket) => bucket.oldest).sorted()
}
