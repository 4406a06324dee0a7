fn keys_of(lists: [List<u32>]) -> Keys {
  var keys = Keys.new()
  for key in lists { keys.add(key) }
  keys
}

fn compare_with_a_set(added: [List<u32>], wanted: [List<u32>]) {
  var interner = Interner.new(), ids = List<Id>()
  keys = keys_of(added)
  for start in 0..added.size by 7 {
    interner.add_all(keys, start, min(start + 7, added.size), edit ids)
  }

  model = Set.of(added)
  expect ids == added.map(key => u32(model.position(key) else missing))
  for at, key in added { expect interner.keys.at(ids[at]) == key }

  interner.find_all(keys_of(wanted), edit ids)
  expect ids == wanted.map(key => u32(model.position(key) else missing))
}

test "keys are numbered as a Set numbers them" (added: List<List<u32>>, others: List<List<u32>>) {
  compare_with_a_set(added + added, others + added)
}

test "the numbers last as the table grows" {
  keys = List.filled_by(3000, at => List.filled(at % 3, u32(at / 2)))
  compare_with_a_set(keys[..2000], keys)
}

test "keys with the same hash are told apart" {
  (one, other): (List<u32>, List<u32>) = ([1653, 9614], [1328, 6363])
  expect hash_of(one) == hash_of(other)
  compare_with_a_set([one], [other, one])
  compare_with_a_set([one, other], [other, one])
}

test "a key isn't taken for a longer one that starts with it" {
  expect not is_same([7], [7, 0]) and not is_same([7, 0], [7])
}
