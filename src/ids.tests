import ./keys

fn expect_holds(ids: [Int], absent: [Int]) {
  (table, slots) = arrange(ids)
  expect table.by_slot == ids.chunks(documents_per_part).map(share => share.sorted()).flatten()
  for at, id in ids {
    expect table.by_slot[slots[at]] == id and table.slot_of(id) == slots[at]
  }

  expect absent.all(id => table.slot_of(id) is none)
  expect table.slots_of((ids + absent).sorted()).map(slot => table.by_slot[slot]) == ids.sorted()
}

test "each id is found at its slot, and no other is" (present: Set<Int>, others: List<Int>) {
  ids = present.keys()
  expect_holds(ids, others.filter(id => not present.has(id)))
}

test "a few ids are found among many that aren't there" (present: Set<u8>) {
  ids = present.keys().map(id => 40 * Int(id))
  expect_holds(ids, List.filled_by(40 * 256, id => id).filter(id => id % 40 != 0))
}

test "of a few ids, only those that are among the many asked for are found" {
  table = Ids.of([0, 501, 502, 1000, 1001])
  expect table.slots_of(List.filled_by(1000, n => 2 * n)) == [0, 2, 3]
}

test "ids that all have one bucket and one tag are still told apart" {
  inverse: u64 = 0xf1de_83e1_9937_733d
  expect inverse *% keys.golden_ratio == 1
  ids = List.filled_by(60, n => Int.wrap(u64(n) *% inverse))
  count = each(15, 16, 17, 50)
  expect_holds(ids[..count], ids[count..])
}

test "ids that fill more than one part are in order in each" {
  set_time_limit(120s)

  ids = List.filled_by(documents_per_part + 9, n => 2 * (n * 7 % 100_003 - 50_000))
  expect_holds(ids, ids[..5000].map(id => id + 1))
}
