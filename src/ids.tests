import ./keys

fn expect_holds(table: Ids, ids: [Int], absent: [Int]) {
  expect table.size() == ids.size
  for slot, id in ids {
    expect table.id(slot) == id and table.slot_of(id) == Slot(slot)
  }

  expect absent.all(id => table.slot_of(id) is none)
  expect table.slots_of((ids + absent).sorted()).map(slot => ids[slot]) == ids.sorted()
}

test "each id is found at its slot, and no other is" (present: Set<Int>, others: List<Int>) {
  ids = present.keys()
  expect_holds(Ids.of(ids), ids, others.filter(id => not present.has(id)))
}

test "ids that all have one bucket and one tag are still told apart" {
  inverse: u64 = 0xf1de_83e1_9937_733d
  expect inverse *% keys.golden_ratio == 1
  ids = List.filled_by(60, n => Int.wrap(u64(n) *% inverse))
  count = each(15, 16, 17, 50)
  expect_holds(Ids.of(ids[..count]), ids[..count], ids[count..])
}

test "merging gives the very table that the surviving ids would" {
  set_time_limit(120s)

  sizes = each([3, 0, 40], [30_000, most_documents + 9, 5])
  var tables = List<Ids>()
  var new_slots = List<List<Slot>>()
  var kept = List<Int>()
  var dropped = List<Int>()
  for at, size in sizes {
    ids = List.filled_by(size, n => (n * 7919 % 100_003 - 50_000) * sizes.size + at)
    tables.push(Ids.of(ids))
    new_slots.push(ids.map(id => {
      if id % 5 == 0 {
        dropped.push(id)
        return no_slot
      }

      kept.push(id)
      Slot(kept.size - 1)
    }))
  }

  var inputs = List<read Ids>()
  for table in tables { inputs.push(table) }
  merged = Ids.merge(inputs, new_slots, kept.size)
  expect merged == Ids.of(kept)
  expect_holds(merged, kept, dropped)
}
