// Answers a query from the parts of some segments.
import ./address
import ./intersection { Finder, are_ready, is_in_all, retain }
import ./keyed { Keyed }
import ./lexicon { Place, Row }
import ./live_segment { LiveSegment, hold }
import ./plan { Plan, Scope }
import ./query { SearchWord }
import ./segment { Document }

part proofs/search

// To guess which part has the most low ids, a page compares the id that's this far into each. The
// first id could be a stray, while one that's a few hundred in shows how densely they lie. The
// exact number doesn't matter, since a wrong guess only costs time.
const sample_depth = 256

pub fn count(segments: [LiveSegment], words: [SearchWord]) -> Int {
  plan = Plan.new(segments, words)
  var finder = Finder.new()
  plan.scopes.sum(scope => {
    deleted = segments[scope.segment].deleted_in_part(scope.base)
    plan.with_rows(scope, rows => finder.count(rows, deleted, scope.ids.size))
  })
}

// Returns the `limit` matches with the lowest ids, of those that are above `after`.
pub fn page(
  segments: [LiveSegment],
  words: [SearchWord],
  limit: Size,
  after: Int?,
) -> List<Document> {
  from segments
  claim is_page(result, segments, limit)

  if limit == 0 {
    []
  } else {
    page_by_plan(segments, Plan.new(segments, words), limit, after)
  }
}

fn page_by_plan(segments: [LiveSegment], plan: Plan, limit: Size, after: Int?) -> List<Document> {
  from segments
  spec fits = every scope in plan.scopes { scope.is_part_of(segments) }

  claim if fits { is_page(result, segments, limit) }
  claim if plan.is_ready() {
    every document in result { is_after(document.id, after) }
  }

  // A match is only left out if the page is full without it.
  claim if fits and plan.is_ready() {
    every scope in plan.scopes {
      every place, id in scope.ids {
        if is_wanted(plan, segments[scope.segment], scope, place) and is_after(id, after) {
          result.any(document => document.id == id)
            or (result.size == limit and result.all(document => document.id <= id))
        }
      }
    }
  }

  starts = plan.scopes.map(scope => if after is some(last) {
    scope.ids.partition_point(id => id <= last)
  } else {
    0
  })

  // Once the page is full, a part needs only its ids below the page's last. So the part that has
  // the most low ids goes first.
  var best = 0, best_id = Int.max_value(), shortlist = Shortlist { limit }
  for at, scope in plan.scopes {
    invariant 0 <= best < max(plan.scopes.size, 1)

    if scope.ids.get(starts[at] + sample_depth) is some(id) and id < best_id {
      (best, best_id) = (at, id)
    }
  }

  for turn in 0..starts.size {
    invariant if fits {
      every entry in shortlist.found { is_in_view(entry, segments) }
    }

    invariant if plan.is_ready() {
      every entry in shortlist.found { is_after(keyed.number_of(entry.key), after) }
    }

    invariant every done, searched in plan.scopes {
      if fits and plan.is_ready() and swapped(done, best) < turn {
        covers_part(shortlist, plan, segments[searched.segment], searched, starts[done])
      }
    }

    at = swapped(turn, best)
    scope = plan.scopes[at]
    shortlist.add_scope(plan, segments[scope.segment], scope, starts[at])
  }

  shortlist.trim()
  prove every scope in plan.scopes {
    every place, id in scope.ids {
      if fits
          and plan.is_ready()
          and is_wanted(plan, segments[scope.segment], scope, place)
          and is_after(id, after) {
        shortlist.covers(id)
      }
    }
  }

  prove every id: Int {
    if count_up_to(shortlist.found, id) >= limit {
      shortlist.found.size == limit
        and every entry in shortlist.found { keyed.number_of(entry.key) <= id }
    }
  }

  documents_of(shortlist.found, segments)
}

// Swaps the first turn with that of the best part.
inline fn swapped(turn: Int, best: Int) -> Int {
  if turn == 0 { best } else if turn == best { 0 } else { turn }
}

inline fn documents_of(found: [Keyed], segments: [LiveSegment]) -> List<Document> {
  from segments

  claim result.size == found.size and every at, document in result {
    document.id == keyed.number_of(found[at].key)
      and (hold(segments, document.id, document.text) or not is_in_view(found[at], segments))
  }

  found.map(entry => Document {
    id: keyed.number_of(entry.key),
    text: segments[address.segment_of(entry.value)].segment.text(address.slot_of(entry.value)),
  })
}

// Collects the matches with the lowest ids. Each entry has its id as the key, and its Address
// as the value.
type Shortlist {
  limit: Size,
  found: List<Keyed> = [],
  highest_wanted: Int? = none,
  finder: Finder = Finder.new(),
}
  claim if @highest_wanted is some(id) { count_up_to(@found, id) >= @limit }

inline fn Shortlist.add_scope(edit self, plan: Plan, live: LiveSegment, scope: Scope, start: Int) {
  require start >= 0

  claim @adds_to(old self, live, scope, if plan.is_ready_for(scope) { start } else { 0 })
  claim if plan.is_ready_for(scope) { covers_part(self, plan, live, scope, start) }

  plan.with_rows(scope, rows => @add_part(live, scope, rows, start))
}

// `start` is the first place that's wanted.
simd fn Shortlist.add_part(edit self, live: LiveSegment, scope: Scope, rows: [Row], start: Int) {
  spec is_ready = are_ready(rows, scope.ids.size)

  require start >= 0

  claim @adds_to(old self, live, scope, if is_ready { start } else { 0 })
  claim every place, id in scope.ids {
    if is_ready
        and place >= start
        and is_in_all(rows, place)
        and not live.deleted.has(scope.base + place) {
      @covers(id)
    }
  }

  size = scope.ids.size
  end = if @highest_wanted is some(highest) { seek(scope.ids, start, highest) } else { size }
  var next = start, wanted = @limit, width = 0
  spec var taken = List<Place>()
  while next < end and wanted > 0 {
    invariant next >= start and taken.size >= @limit - wanted
    invariant @found == old @found + taken.map(place => entry_at(scope, place))
    invariant every place in taken {
      place < size
        and not live.deleted.has(scope.base + place)
        and (start <= place < next or not is_ready)
    }

    invariant every place: Place {
      if is_ready
          and start <= place < next
          and is_in_all(rows, place)
          and not live.deleted.has(scope.base + place) {
        taken.has(place) or (wanted == 0 and every lower in taken { lower < place })
      }
    }

    width = max(4 * width, width_expected(rows, size, wanted))
    stop = min(next + width, end)
    @finder.find(rows, next, stop, size)
    edit places = @finder.places
    retain(edit places, place => not live.deleted.has(scope.base + place))
    prove every place: Place {
      if is_ready {
        places.has(place)
          == (next <= place < stop
            and is_in_all(rows, place)
            and not live.deleted.has(scope.base + place))
      }
    }

    drop_highest(edit places, wanted, next, stop)
    append_entries(edit @found, scope, places)
    spec taken = taken + places
    (next, wanted) = (stop, max(wanted - places.size, 0))
  }

  proof entries_add_up(old @found, scope, taken)
  prove every place: Place {
    if is_ready
        and start <= place < size
        and is_in_all(rows, place)
        and not live.deleted.has(scope.base + place) {
      @covers(scope.ids[place])
    }
  }

  if @found.size >= @limit + (if @highest_wanted is none { 0 } else { @limit }) { @trim() }
}

inline fn append_entries(edit found: List<Keyed>, scope: Scope, places: [Place]) {
  claim found == old found + places.map(place => entry_at(scope, place))
  claim every place in places {
    place < scope.ids.size
      and entry_at(scope, place).value == (scope.segment << 32) + scope.base + place
  }

  for place in places {
    value = address.pack(scope.segment, scope.base + place)
    found.push(Keyed { key: keyed.key_of(scope.ids[place]), value })
  }
}

// Returns the first position from `start` on whose id is at least `wanted`, or the list's size. Its
// strides double, so an id that's near is found sooner than by a binary search.
fn seek(ids: [Int], start: Int, wanted: Int) -> Int {
  claim result >= ids.size or (result >= 0 and ids[result] >= wanted)

  var low = start, high = start, stride = 1
  while high < ids.size and ids[high] < wanted {
    low = high + 1
    high += stride
    stride *= 2
  }

  low + ids[low..min(high, ids.size)].partition_point(id => id < wanted)
}

// Returns how many documents should have `wanted` matches, with some to spare.
fn width_expected(rows: [Row], size: Int, wanted: Int) -> Int {
  var width = 1.5 * F64(wanted + 2)
  for row in rows { width *= F64(size) / F64(row.count) }
  width.to_int_clamped(1, size)
}

// Keeps the lowest `wanted` of some different places in `start..end`, and not many more.
inline fn drop_highest(edit places: List<Place>, wanted: Int, start: Int, end: Int) {
  claim every place in places { (old places).has(place) }
  claim every place in old places {
    places.has(place) or (places.size >= wanted and every kept in places { kept < place })
  }

  var low = start, high = end, count = places.size
  while count > wanted + wanted / 4 {
    invariant count == places.size or places.count(place => place < high) >= wanted

    middle = u16((low + high) / 2)
    below = places.count(place => place < middle)
    if below >= wanted { (high, count) = (middle, below) } else { low = middle }
  }

  if count < places.size { retain(edit places, place => place < high) }
}

fn Shortlist.trim(edit self) {
  claim @limit == old @limit and @found.size <= @limit and keyed.is_in_order(@found, 0, @found.size)
  claim every entry in @found { (old @found).has(entry) }
  claim every id: Int {
    if (old self).covers(id) { @covers(id) }
  }

  keyed.sort(edit @found)
  proof keeping_the_lowest(@found, @limit)
  @found.truncate(@limit)
  if @found.size == @limit { @highest_wanted = keyed.number_of(@found[@limit - 1].key) }
}

// Whether these are live documents of the segments, in order of id, and no more than the limit.
pub spec fn is_page(documents: [Document], segments: [LiveSegment], limit: Int) -> Bool {
  documents.size <= limit and every at, document in documents {
    hold(segments, document.id, document.text) and (at == 0 or documents[at - 1].id <= document.id)
  }
}

spec fn is_after(id: Int, after: Int?) -> Bool {
  if after is some(last) { id > last } else { true }
}

spec fn is_wanted(plan: Plan, live: LiveSegment, scope: Scope, place: Int) -> Bool {
  plan.is_match(scope, place) and not live.deleted.has(scope.base + place)
}
