// Decides which segments to merge, from their sizes alone.
import ./job { Cost }

// A merge takes from `min_segments` to `max_segments` segments, of which the largest is at most
// `max_size_ratio` times the smallest. Fewer segments in a merge, or a higher ratio, means fewer to
// search and more copying.
pub data MergePolicy { min_segments: Size = 4, max_segments: Size = 10, max_size_ratio: Size = 3 }
  where 2 <= min_segments <= max_segments and max_size_ratio >= 2

// Some neighbors in a list of sizes, and the total of their sizes.
internal data Group { start: Size, count: Size, bytes: Int } where count >= 2

// Returns the merge that copies least for each segment that it removes, given the sizes of the idle
// segments in ascending order. Of equally cheap ones, it returns the first.
internal fn MergePolicy.cheapest(self, sizes: [Size]) -> Group? {
  claim if result is some(best) {
    best.start + best.count <= sizes.size
      and @allows(sizes[best.start..best.start + best.count])
      and best.bytes == sizes[best.start..best.start + best.count].sum()
  }

  claim every start in 0..sizes.size { @is_best_from(result, sizes, start, sizes.size) }

  var best: Group? = none
  for start in 0..sizes.size {
    var bytes = 0
    for last in start..min(sizes.size, start + @max_segments) {
      invariant bytes == sizes[start..last].sum()
      invariant every earlier in 0..start { @is_best_from(best, sizes, earlier, sizes.size) }

      bytes += sizes[last]
      count = last + 1 - start
      if count >= @min_segments and @are_similar(sizes[start], sizes[last]) {
        best = cheaper(best, Group { start, count, bytes })
      }
    }
  }

  best
}

// Returns how many of the idle segments could join some merge, given their sizes in ascending
// order.
internal fn MergePolicy.count_mergeable(self, sizes: [Size]) -> Size {
  claim result == range_list(0, sizes.size).count(at => @is_in_a_run(sizes, at))

  // Mergers wake and importers wait by this count, so it's zero just when no merge can start.
  claim if sizes.is_sorted() { (result > 0) == (@cheapest(sizes) is not none) } by {
    a_merge_needs_a_run(self, sizes)
  }

  // So once merging has caught up, sizes grow geometrically, and there can only be a few.
  claim if result == 0 {
    every start in 0..sizes.size - @min_segments + 1 {
      sizes[start + @min_segments - 1] > sizes[start] * @max_size_ratio
    }
  }

  var count = 0, counted_to = 0
  for start in 0..sizes.size - @min_segments + 1 {
    invariant 0 <= counted_to <= min(sizes.size, start + @min_segments - 1)
    invariant count == range_list(0, counted_to).count(at => @is_in_a_run(sizes, at))
    invariant (count > 0) == any earlier in 0..start { @starts_a_run(sizes, earlier) }
    invariant every earlier in 0..start {
      if @starts_a_run(sizes, earlier) { earlier + @min_segments <= counted_to }
    }

    end = start + @min_segments
    if @are_similar(sizes[start], sizes[end - 1]) {
      spec first_new = max(start, counted_to)
      prove range_list(counted_to, first_new).count(at => @is_in_a_run(sizes, at)) == 0
      prove range_list(first_new, end).count(at => @is_in_a_run(sizes, at)) == end - first_new
      count += end - max(start, counted_to)
      counted_to = end
    }
  }

  prove range_list(counted_to, sizes.size).count(at => @is_in_a_run(sizes, at)) == 0
  count
}

fn MergePolicy.are_similar(self, smallest: Size, largest: Size) -> Bool {
  i128(largest) <= i128(smallest) * i128(@max_size_ratio)
}

fn cheaper(best: Group?, rival: Group) -> Group {
  claim costs_at_most(result, rival.bytes, rival.count)
  claim every bytes: Int, count: Int {
    if count >= 2 and costs_at_most(best, bytes, count) { costs_at_most(result, bytes, count) }
  }

  group = best else return rival
  if rival.cost().is_below(group.cost()) { rival } else { group }
}

internal fn Group.cost(self) -> Cost { Cost { count: @count, bytes: @bytes } }

// Whether segments of these sizes, in ascending order, may be merged.
spec fn MergePolicy.allows(self, sizes: [Size]) -> Bool {
  @min_segments <= sizes.size <= @max_segments
    and sizes[sizes.size - 1] <= sizes[0] * @max_size_ratio
}

// A *run* is `min_segments` neighbors that may be merged.
spec fn MergePolicy.starts_a_run(self, sizes: [Size], start: Int) -> Bool {
  0 <= start <= sizes.size - @min_segments and @allows(sizes[start..start + @min_segments])
}

spec fn MergePolicy.is_in_a_run(self, sizes: [Size], at: Int) -> Bool {
  any start in 0..sizes.size {
    @starts_a_run(sizes, start) and start <= at < start + @min_segments
  }
}

// Whether `best` copies no more per segment removed than a merge of `count` segments and `bytes`.
internal spec fn costs_at_most(best: Group?, bytes: Int, count: Int) -> Bool {
  best is some(group) and group.bytes * (count - 1) <= bytes * (group.count - 1)
}

// Whether `best` is as cheap as every merge of neighbors that begins at `start` and ends by
// `limit`.
spec fn MergePolicy.is_best_from(
  self,
  best: Group?,
  sizes: [Size],
  start: Int,
  limit: Int,
) -> Bool {
  require 0 <= start <= limit <= sizes.size

  every end in start..=limit {
    if @allows(sizes[start..end]) { costs_at_most(best, sizes[start..end].sum(), end - start) }
  }
}

proof fn a_merge_needs_a_run(policy: MergePolicy, sizes: [Size]) {
  require sizes.is_sorted()

  claim if policy.cheapest(sizes) is some(group) { policy.starts_a_run(sizes, group.start) }
  claim every start in 0..sizes.size {
    if policy.starts_a_run(sizes, start) { policy.cheapest(sizes) is not none }
  }
}

// Trying only neighbors loses nothing. For any segments, the run of as many neighbors that begins
// at the smallest of them is just as similar, and no larger.
pub proof fn no_merge_is_cheaper(
  policy: MergePolicy,
  sizes: [Size],
  picks: [Size],
  picked: [Size],
) {
  require sizes.is_sorted(), picked.size == picks.size
  require every i, at in picks { at < sizes.size and picked[i] == sizes[at] }
  require every i in 1..picks.size { picks[i - 1] < picks[i] }
  require policy.allows(picked)

  claim costs_at_most(policy.cheapest(sizes), picked.sum(), picked.size)

  // Each pick is at least as far on as the neighbor that stands in for it.
  prove every i in 0..picks.size { picks[0] + i <= picks[i] }

  neighbors = sizes[picks[0]..picks[0] + picks.size]
  prove every i in 0..picks.size { neighbors[i] <= picked[i] }
  prove neighbors.sum() <= picked.sum()
  prove policy.allows(neighbors)  // So `cheapest` has tried them.
}
