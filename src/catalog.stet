// The current set of segments. Each method is one step under the index's lock, so none of them
// reads a document's text or builds a segment.
import ./draft { Draft }
import ./job { Choice, Cost }
import ./live_segment { LiveSegment, SegmentNumber, have_one_version, hold, versions }
import ./merge { Merged }
import ./merge_policy { Group, MergePolicy }
import ./publication { Publication, foresees }
import ./view { View }

part proofs/catalog

// A job moves its inputs from `idle` to `busy`, where they're still searched and deleted from. They
// never move back, so no segment joins two jobs.
pub type Catalog {
  policy: MergePolicy,
  idle: List<LiveSegment> = [],
  pub readonly busy: List<LiveSegment> = [],
  being_merged: List<SegmentNumber> = [],  // Those of `busy` that count in the backlog.
  next_number: SegmentNumber = 0,
}
  // No segment is listed twice, and the numbers that haven't been given out aren't in use.
  claim every number: SegmentNumber {
    times_listed(@idle, number) + times_listed(@busy, number) <= Int(0 <= number < @next_number)
  }

  claim @next_number >= 0 and @idle.is_sorted_by(live => live.live_bytes)

  // A segment counts as being merged only while it's busy, and only once.
  claim every number: SegmentNumber {
    @being_merged.count_of(number) <= times_listed(@busy, number)
  }

  // Only a new segment can become idle.
  claim every method {
    @next_number >= old @next_number and every number: SegmentNumber {
      if number < old @next_number {
        times_listed(@idle, number) <= times_listed(old @idle, number)
      }
    }
  }

  // A segment's documents never change, and no deletion is undone.
  claim every method { @follows(old self) }

pub fn Catalog.new(policy: MergePolicy) -> Catalog { Catalog { policy } }

pub spec fn Catalog.segments(self) -> [LiveSegment] { @idle + @busy }

pub spec fn Catalog.is_shown_by(self, view: View) -> Bool {
  is_permutation(view.live_segments(), @segments())
}

pub fn Catalog.view(self) -> View { View.of(Frozen.of(@idle + @busy)) }

// Deletes the older versions and adds the new ones in one step, so no view has both or neither.
pub fn Catalog.publish(edit self, publication: Publication) {
  spec is_sound = have_one_version((old self).segments()) and (old self).is_known_to(publication)

  // The batch's changes show, and no other document is touched. proved.stet shows that the
  // condition always holds.
  claim if is_sound {
    have_one_version(@segments()) and @has_published(publication, old self)
  }

  claim if publication.segment is none { @segments().size <= (old self).segments().size }

  delete_older_versions(edit @busy, publication)
  delete_older_versions(edit @idle, publication)
  if publication.segment is some(segment) {
    added = LiveSegment.new(@next_number, segment)
    prove every id: Int { publication.touches(id) or not added.has(id) }
    @idle.push(added)
    @next_number += 1
  }

  proof joined_segments(old @idle, old @busy)
  prove if is_sound {
    every id: Int { versions(@idle, id) + versions(@busy, id) <= 1 }
  }

  drop_empty_and_sort(edit @idle)
  proof joined_segments(@idle, @busy)
}

// Publishes a draft's layers in order. A later one revises or deletes what an earlier one added.
pub fn Catalog.publish_all(edit self, layers: [Publication]) {
  spec is_sound = have_one_version((old self).segments()) and (old self).is_known_to_all(layers)

  claim if is_sound {
    have_one_version(@segments()) and @has_published_all(layers, old self)
  }

  claim if every layer in layers { layer.segment is none } {
    @segments().size <= (old self).segments().size
  }

  for at, layer in layers {
    invariant if is_sound {
      have_one_version(@segments()) and @has_published_all(layers[..at], old self)
    }

    proof what_threads_hold_stays_fit(old self, self)
    @publish(layer)
  }
}

// Returns the inputs of the job that goes next, which is either new or one of those that were
// stopped.
pub fn Catalog.start_job(edit self, stopped: [List<LiveSegment>]) -> List<LiveSegment>? {
  claim (old self).is_next_job(result, stopped, self)
  claim is_permutation(@segments(), (old self).segments())

  match try @choose_job(stopped) {
    :new_merge => @start_merge()
    :stopped(at) => stopped[at]
    :new_rewrite => @start_rewrite()
  }
}

fn Catalog.choose_job(self, stopped: [List<LiveSegment>]) -> Choice? {
  claim if result is some(:new_merge) {
    @policy.cheapest(sizes(@idle)) is some(group)
      and @goes_first(@idle[group.start..group.start + group.count], stopped)
  }

  claim if result is some(:stopped(at)) { at < stopped.size and @goes_first(stopped[at], stopped) }
  claim if result is some(:new_rewrite) {
    @cheapest_rewrite() is some(at) and @goes_first(@idle[at..at + 1], stopped)
  }

  claim if result is none {
    stopped.is_empty() and @count_mergeable() == 0 and not @has_rewrite_due()
  }

  cheapest_merge = @policy.cheapest(sizes(@idle))
  prove if cheapest_merge is some(group) {
    bytes_of(@idle[group.start..group.start + group.count]) == group.bytes
  }

  new_merge = cheapest_merge.map(group => group.cost())
  new_rewrite = @cheapest_rewrite().map(at => Cost { count: 1, bytes: @idle[at].live_bytes })
  job.choose(new_merge, costs_of(stopped), new_rewrite)
}

fn costs_of(jobs: [List<LiveSegment>]) -> List<Cost> {
  claim result.size == jobs.size and every at, inputs in jobs {
    result[at].count == inputs.size and result[at].bytes == bytes_of(inputs)
  }

  jobs.map(inputs => Cost { count: inputs.size, bytes: inputs.sum(live => live.live_bytes) })
}

// Sets aside the inputs of the cheapest new merge and returns them, or none if no merge is due.
pub fn Catalog.start_merge(edit self) -> List<LiveSegment>? {
  claim match old @policy.cheapest(sizes(@idle)) {
    some(group) => result is some(inputs)
      and identical(inputs[..], (old @idle)[group.start..group.start + group.count])
      and @has_set_aside(inputs, old self)
    none => result is none and identical(self, old self)
  }

  claim (result is not none) == (old @count_mergeable() > 0)
  claim is_permutation(@segments(), (old self).segments())
  claim identical(@busy[..], old @busy + (result else []))

  claim if result is some(inputs) {
    every number: SegmentNumber {
      times_listed(inputs, number) + times_listed(@idle, number) == times_listed(old @idle, number)
    }
  }

  group = try @policy.cheapest(sizes(@idle))
  @set_aside(group.start, group.count)
}

// Like `start_merge`, for the cheapest new rewrite.
pub fn Catalog.start_rewrite(edit self) -> List<LiveSegment>? {
  claim match old @cheapest_rewrite() {
    some(first) => result is some(inputs)
      and inputs.size == 1
      and identical(inputs[0], (old @idle)[first])
      and @has_set_aside(inputs, old self)
    none => result is none
  }

  claim is_permutation(@segments(), (old self).segments())

  @set_aside(try @cheapest_rewrite(), 1)
}

// Makes some neighbors in `idle` the inputs of a new job, and returns them.
fn Catalog.set_aside(edit self, start: Size, count: Size) -> List<LiveSegment> {
  inputs = copy @idle[start..start + count]
  @idle.remove_range(start, start + count)
  @busy.extend(inputs)

  // A rewrite removes no segment, so importers have no reason to wait for it.
  if not job.is_rewrite(count) { @being_merged.append(inputs.map(input => input.number)) }
  inputs
}

// Returns a position in `idle`, which is in order of how much there is to copy.
fn Catalog.cheapest_rewrite(self) -> Size? {
  claim every live in @idle {
    if live.is_mostly_deleted() {
      result is some(at) and @idle[at].live_bytes <= live.live_bytes
    }
  }

  @idle.find_where(live => live.is_mostly_deleted())
}

pub fn Catalog.has_rewrite_due(self) -> Bool { @cheapest_rewrite() is not none }

// Replaces a job's inputs with its result.
pub fn Catalog.finish_job(edit self, edit merged: Merged) {
  spec is_sound = have_one_version((old self).segments()) and (old self).can_finish(old merged)

  // The result has the deletions of its inputs as they stand now, and not as the merger last saw
  // them.
  claim every input in merged.inputs {
    any now in old @busy { identical(input, now) }
  }

  claim every live in @idle {
    if live.number == old @next_number { identical(live.deleted, merged.output.deleted) }
  }

  // No document is lost, and none comes back.
  claim if is_sound {
    have_one_version(@segments()) and @has_the_documents_of(old self)
  }

  prove every live in @idle {
    times_listed(@idle, live.number) > 0 and live.number < @next_number
  }

  merged.carry_deletions(@busy)
  remove_inputs(edit @busy, merged)
  @being_merged.retain(number => not merged.inputs.any(input => input.number == number))
  @idle.push(merged.output.with_number(@next_number))
  @next_number += 1
  prove if is_sound {
    every id: Int { versions(@idle, id) + versions(@busy, id) <= 1 }
  }

  drop_empty_and_sort(edit @idle)
}

// Returns how many segments are being merged or could be. Rewrites don't count.
pub fn Catalog.backlog(self) -> Size { @count_being_merged() + @count_mergeable() }

pub fn Catalog.count_being_merged(self) -> Size {
  // The claims that importers run freely go by this count, so it's zero if nothing is under way.
  claim result <= @busy.size

  proof no_more_numbers_than_segments(@being_merged, @busy)
  @being_merged.size
}

pub fn Catalog.count_mergeable(self) -> Size { @policy.count_mergeable(sizes(@idle)) }

fn sizes(segments: [LiveSegment]) -> List<Size> {
  // The claims about the cheapest merge go by this function too.
  claim result.sum() == bytes_of(segments)

  segments.map(live => live.live_bytes)
}

fn delete_older_versions(edit segments: List<LiveSegment>, publication: Publication) {
  claim every number: SegmentNumber {
    times_listed(segments, number) == times_listed(old segments, number)
  }

  claim segments.size == old segments.size
    and every at, live in segments { live.follows((old segments)[at]) }
  claim every at, before in old segments { is_revised(segments[at], before, publication) }
  claim if every live in old segments {
    publication.is_right_about(live) and live.has_distinct_ids()
  } {
    (every id: Int {
      versions(segments, id) == if publication.touches(id) { 0 } else { versions(old segments, id) }
    })
      and every id: Int, text: Text {
        hold(segments, id, text) == (hold(old segments, id, text) and not publication.touches(id))
      }
  }

  for edit live in segments { publication.delete_older_versions(edit live) }
}

fn remove_inputs(edit segments: List<LiveSegment>, merged: Merged) {
  spec is_sound = merged.is_faithful()
    and (every number: SegmentNumber { times_listed(old segments, number) <= 1 })
    and every input in merged.inputs {
      any live in old segments { identical(input, live) }
    }

  claim every live in segments {
    any before in old segments { identical(live, before) }
  }

  claim every number: SegmentNumber {
    times_listed(segments, number) <= times_listed(old segments, number)
  }

  claim if is_sound {
    every id: Int {
      versions(segments, id) + Int(merged.output.has(id)) <= versions(old segments, id)
    }
  }

  claim if is_sound {
    every id: Int, text: Text {
      hold(old segments, id, text) == (hold(segments, id, text) or merged.output.holds(id, text))
    }
  }

  proof if is_sound {
    numbers_differ(segments)
    merge.output_has_just_the_inputs_documents(merged)
  }

  segments.retain(live => not merged.inputs.any(input => input.number == live.number))
}

fn drop_empty_and_sort(edit segments: List<LiveSegment>) {
  claim segments.is_sorted_by(live => live.live_bytes)
  claim every live in segments {
    any before in old segments { identical(live, before) }
  }

  claim every number: SegmentNumber {
    times_listed(segments, number) <= times_listed(old segments, number)
  }

  claim every id: Int { versions(segments, id) <= versions(old segments, id) }
  claim every id: Int, text: Text { hold(segments, id, text) == hold(old segments, id, text) }

  segments.retain(live => live.live_count > 0)
  segments.sort_by(live => live.live_bytes)
}

// The claims don't use `job.is_rewrite`, so that a slip there would break them.
spec fn is_a_rewrite(inputs: [LiveSegment]) -> Bool { inputs.size == 1 }

spec fn bytes_of(inputs: [LiveSegment]) -> Int { inputs.sum(live => live.live_bytes) }

// Whether neither the new merge nor a stopped one copies less for each segment that it removes.
spec fn is_cheapest(inputs: [LiveSegment], new: Group?, stopped: [List<LiveSegment>]) -> Bool {
  (if new is some(group) {
    bytes_of(inputs) * (group.count - 1) <= group.bytes * (inputs.size - 1)
  })
    and every other in stopped {
      is_a_rewrite(other)
        or bytes_of(inputs) * (other.size - 1) <= bytes_of(other) * (inputs.size - 1)
    }
}

// Whether it's the cheapest job, and was either stopped or has just been set aside in `later`.
pub spec fn Catalog.is_next_job(
  self,
  chosen: List<LiveSegment>?,
  stopped: [List<LiveSegment>],
  later: Catalog,
) -> Bool {
  match chosen {
    some(inputs) => @goes_first(inputs, stopped)
      and (later.has_set_aside(inputs, self)
        or (identical(later, self) and any other in stopped { identical(other, inputs) }))
    none => stopped.is_empty() and @count_mergeable() == 0 and not @has_rewrite_due()
  }
}

// A rewrite goes first only if no merge could start, and no other rewrite would copy less.
spec fn Catalog.goes_first(self, inputs: [LiveSegment], stopped: [List<LiveSegment>]) -> Bool {
  if not is_a_rewrite(inputs) {
    return is_cheapest(inputs, @policy.cheapest(sizes(@idle)), stopped)
  }

  bytes = inputs[0].live_bytes
  @count_mergeable() == 0
    and (every other in stopped { is_a_rewrite(other) and bytes <= other[0].live_bytes })
    and every live in @idle { bytes <= live.live_bytes or not live.is_mostly_deleted() }
}

// Whether a new merge or rewrite of these has started, and was due.
spec fn Catalog.has_set_aside(self, inputs: [LiveSegment], earlier: Catalog) -> Bool {
  identical(@busy[..], earlier.busy + inputs)
    and if is_a_rewrite(inputs) {
      inputs[0].segment.bytes > 2 * inputs[0].live_bytes
        and @count_being_merged() == earlier.count_being_merged()
    } else {
      earlier.count_mergeable() > 0
        and @count_being_merged() == earlier.count_being_merged() + inputs.size
    }
}

spec fn times_listed(segments: [LiveSegment], number: Int) -> Int {
  segments.count(live => live.number == number)
}

// Whether each segment is new since `earlier`, or else was there with no deletion that it now
// lacks.
pub spec fn Catalog.follows(self, earlier: Catalog) -> Bool {
  @next_number >= earlier.next_number and every live in @segments() {
    live.number >= earlier.next_number or any before in earlier.segments() { live.follows(before) }
  }
}

pub spec fn Catalog.has_published(self, publication: Publication, earlier: Catalog) -> Bool {
  every id: Int, text: Text {
    hold(@segments(), id, text)
      == if publication.touches(id) {
        publication.puts(id, text)
      } else {
        hold(earlier.segments(), id, text)
      }
  }
}

pub spec fn Catalog.has_published_all(self, layers: [Publication], earlier: Catalog) -> Bool {
  every id: Int, text: Text {
    hold(@segments(), id, text)
      == if draft.touch(layers, id) {
        draft.put(layers, id, text)
      } else {
        hold(earlier.segments(), id, text)
      }
  }
}

pub spec fn Catalog.has_the_documents_of(self, other: Catalog) -> Bool {
  every id: Int, text: Text {
    hold(@segments(), id, text) == hold(other.segments(), id, text)
  }
}

// Whether all that an importer learned by looking ahead is true of this catalog.
pub spec fn Catalog.is_known_to(self, publication: Publication) -> Bool {
  publication.first_unseen <= @next_number
    and every live in @segments() { publication.is_right_about(live) }
}

pub spec fn Catalog.is_known_to_all(self, layers: [Publication]) -> Bool {
  every layer in layers { @is_known_to(layer) }
}

// Whether all that a draft has read came from this catalog.
pub spec fn Catalog.is_source_of(self, ready: Draft) -> Bool {
  @is_known_to_all(ready.layers) and @once_had(ready.basis.live_segments())
}

// Whether these could have been taken from this catalog, now or earlier.
pub spec fn Catalog.once_had(self, taken: [LiveSegment]) -> Bool {
  every before in taken {
    before.number < @next_number
      and every live in @segments() { live.number != before.number or live.follows(before) }
  }
}

pub spec fn Catalog.can_finish(self, merged: Merged) -> Bool {
  merged.is_faithful() and merged.output.has_distinct_ids() and @once_had(merged.inputs)
}

// Whether the view could have been taken of this catalog, now or earlier.
pub spec fn Catalog.once_showed(self, view: View) -> Bool {
  (every seen in view.live_segments() { seen.number < @next_number })
    and every live in @segments() { foresees(view.live_segments(), live) }
}

pub proof fn has_its_own_segments(catalog: Catalog) {
  claim catalog.once_had(catalog.busy) and catalog.once_had(catalog.segments())
  claim every live in catalog.segments() { live.number >= 0 }
  claim every view: View { catalog.once_showed(view) or not catalog.is_shown_by(view) }

  numbers_differ(catalog.segments())
  prove every live in catalog.segments() {
    times_listed(catalog.segments(), live.number) > 0 and 0 <= live.number < catalog.next_number
  }
}

pub proof fn what_threads_hold_stays_fit(earlier: Catalog, later: Catalog) {
  require later.follows(earlier)

  claim every view: View {
    if earlier.once_showed(view) { later.once_showed(view) }
  }

  claim every ready: Publication {
    if earlier.is_known_to(ready) { later.is_known_to(ready) }
  }

  claim every ready: Draft {
    if earlier.is_source_of(ready) { later.is_source_of(ready) }
  }

  claim every merged: Merged {
    if earlier.can_finish(merged) { later.can_finish(merged) }
  }
}
