// Searches lists of ids that ascend.

pub inline fn is_among(ids: [Int], id: Int) -> Bool {
  claim if ids.is_sorted() { result == ids.has(id) }

  ids.get(ids.partition_point(other => other < id)) == id
}

// It looks for each id of the shorter list in the longer.
pub fn share_an_id(ids: [Int], others: [Int]) -> Bool {
  claim if ids.is_sorted() and others.is_sorted() {
    result == any id in ids { others.has(id) }
  }

  if ids.size <= others.size {
    ids.any(id => is_among(others, id))
  } else {
    others.any(id => is_among(ids, id))
  }
}
