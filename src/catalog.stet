// The current set of segments. Each method is one step under the index's lock, so none of them
// reads a document's text or builds a segment.
import ./live_segment { LiveSegment, SegmentNumber }
import ./merge { Merged }
import ./merge_policy { MergePolicy }
import ./publication { Publication }
import ./view { View }

// A merge moves its inputs from `idle` to `merging`, where they're still searched and deleted from.
// They never move back, so no segment joins two merges.
pub type Catalog {
  policy: MergePolicy,
  idle: List<LiveSegment> = [],
  pub readonly merging: List<LiveSegment> = [],
  next_number: SegmentNumber = 0,
}
  // No segment is listed twice, and the numbers that haven't been given out aren't in use.
  claim every number: SegmentNumber {
    times_listed(@idle, number) + times_listed(@merging, number) <= Int(number < @next_number)
  }

  claim @idle.is_sorted_by(live => live.live_bytes)

  // Only a new segment can become idle.
  claim every method {
    @next_number >= old @next_number and every number: SegmentNumber {
      if number < old @next_number {
        times_listed(@idle, number) <= times_listed(old @idle, number)
      }
    }
  }

pub fn Catalog.new(policy: MergePolicy) -> Catalog { Catalog { policy } }

pub spec fn Catalog.segments(self) -> [LiveSegment] { @idle + @merging }

pub spec fn Catalog.is_shown_by(self, view: View) -> Bool {
  is_permutation(view.live_segments(), @segments())
}

pub fn Catalog.view(self) -> View { View.of(Frozen.of(@idle + @merging)) }

// Deletes the older versions and adds the new ones in one step, so no view has both or neither.
pub fn Catalog.publish(edit self, publication: Publication) {
  delete_older_versions(edit @merging, publication)
  delete_older_versions(edit @idle, publication)
  if publication.segment is some(segment) {
    @idle.push(LiveSegment.new(@next_number, segment))
    @next_number += 1
  }

  drop_empty_and_sort(edit @idle)
}

// Sets aside the inputs of the cheapest merge and returns them, or none if no merge is due.
pub fn Catalog.start_merge(edit self) -> List<LiveSegment>? {
  claim match old @policy.cheapest(sizes(@idle)) {
    some(group) => result is some(inputs)
      and identical(inputs[..], (old @idle)[group.start..group.start + group.count])
    none => result is none
  }

  claim (result is not none) == (old @count_mergeable() > 0)

  claim if result is some(inputs) {
    every number: SegmentNumber {
      times_listed(inputs, number) + times_listed(@idle, number) == times_listed(old @idle, number)
    }
  }

  group = try @policy.cheapest(sizes(@idle))
  inputs = copy @idle[group.start..group.start + group.count]
  @idle.remove_range(group.start, group.start + group.count)
  @merging.extend(inputs)
  inputs
}

// Replaces a merge's inputs with its result.
pub fn Catalog.finish_merge(edit self, edit merged: Merged) {
  // The result has the deletions of its inputs as they stand now, and not as the merger last saw
  // them.
  claim every input in merged.inputs {
    any now in old @merging { identical(input, now) }
  }

  claim every live in @idle {
    if live.number == old @next_number { identical(live.deleted, merged.output.deleted) }
  }

  prove every live in @idle {
    times_listed(@idle, live.number) > 0 and live.number < @next_number
  }

  merged.carry_deletions(@merging)
  @idle.push(merged.output.with_number(@next_number))
  @next_number += 1
  @merging.retain(live => not merged.inputs.any(input => input.number == live.number))
  drop_empty_and_sort(edit @idle)
}

// Returns how many segments are being merged or could be.
pub fn Catalog.backlog(self) -> Size { @merging.size + @count_mergeable() }

pub fn Catalog.count_mergeable(self) -> Size { @policy.count_mergeable(sizes(@idle)) }

fn sizes(segments: [LiveSegment]) -> List<Size> { segments.map(live => live.live_bytes) }

fn delete_older_versions(edit segments: List<LiveSegment>, publication: Publication) {
  claim every number: SegmentNumber {
    times_listed(segments, number) == times_listed(old segments, number)
  }

  for edit live in segments { publication.delete_older_versions(edit live) }
}

fn drop_empty_and_sort(edit segments: List<LiveSegment>) {
  claim segments.is_sorted_by(live => live.live_bytes)
  claim every live in segments {
    any before in old segments { identical(live, before) }
  }

  claim every number: SegmentNumber {
    times_listed(segments, number) <= times_listed(old segments, number)
  }

  segments.retain(live => live.live_count > 0)
  segments.sort_by(live => live.live_bytes)
}

spec fn times_listed(segments: [LiveSegment], number: Int) -> Int {
  segments.count(live => live.number == number)
}
