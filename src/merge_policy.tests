fn chosen(sizes: [Size]) -> List<Size> {
  group = MergePolicy {}.cheapest(sizes) else return []
  copy sizes[group.start..group.start + group.count]
}

test chosen {
  []                                      => []
  [5, 5, 5]                               => []
  [10, 10, 10, 31]                        => []
  [10, 10, 10, 30]                        => [10, 10, 10, 30]
  [10, 10, 10, 10, 13]                    => [10, 10, 10, 10, 13]
  [10, 10, 10, 10, 14]                    => [10, 10, 10, 10]
  [1, 10, 10, 10, 10, 90, 90, 90, 90, 90] => [10, 10, 10, 10]
  [7, 7, 7, 7, 7, 7, 7, 7, 7, 7, 7, 7]    => [7, 7, 7, 7, 7, 7, 7, 7, 7, 7]
}

test "the largest options don't overflow" {
  policy = MergePolicy { min_segments: 2, max_segments: 1 << 56, max_size_ratio: 1 << 56 }
  expect policy.cheapest([1 << 56, 1 << 56])?.count == 2
  expect policy.count_mergeable([1 << 56, 1 << 56]) == 2
}

type Small = Int where 2 <= it <= 4
type FewSizes = List<u8> where it.size <= 8

test "it agrees with trying every set of segments" (
  drawn: FewSizes,
  min_segments: Small,
  spread: Small,
  max_size_ratio: Small,
) {
  policy = MergePolicy { min_segments, max_segments: min_segments + spread - 2, max_size_ratio }
  sizes = drawn.map(size => Size(size)).sorted()
  var costs = List<F64>(), mergeable = Set<Int>()
  for mask in 0..1 << sizes.size {
    members = List.filled_by(sizes.size, at => at).filter(at => ((mask >> at) & 1) == 1)
    if not policy.min_segments <= members.size <= policy.max_segments { continue }
    if members.any(a => members.any(b => sizes[a] > max_size_ratio * sizes[b])) { continue }
    costs.push(F64(members.sum(at => Int(sizes[at]))) / F64(members.size - 1))
    mergeable.extend(members)
  }

  expect policy.count_mergeable(sizes) == mergeable.size
  match policy.cheapest(sizes) {
    some(group) => expect costs.min_by(cost => cost) == F64(group.bytes) / F64(group.count - 1)
    none => expect costs.is_empty()
  }
}
