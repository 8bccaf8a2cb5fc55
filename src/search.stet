// Answers a query from the parts of some segments.
import ./intersection { Finder, retain }
import ./keyed { Keyed }
import ./lexicon { Place, Row, most_documents }
import ./live_segment { LiveSegment }
import ./plan { Plan, Scope }
import ./query { Term }
import ./segment { Document }

pub fn count(segments: [LiveSegment], terms: [Term]) -> Int {
  plan = Plan.new(segments, terms)
  var finder = Finder.new()
  plan.scopes.sum(scope => {
    deleted = segments[scope.segment].deleted.key()
    own = deleted[min(scope.base / 64, deleted.size)..].first_items(most_documents / 64)
    plan.with_rows(scope, rows => finder.count(rows, own, scope.ids.size))
  })
}

// Returns the `limit` matches with the lowest ids, of those that are above `after`.
pub fn page(segments: [LiveSegment], terms: [Term], limit: Size, after: Int?) -> List<Document> {
  from segments

  if limit == 0 { return [] }
  plan = Plan.new(segments, terms)
  starts = plan.scopes.map(scope => if after is some(last) {
    scope.ids.partition_point(id => id <= last)
  } else {
    0
  })

  // Once the page is full, a part needs only its ids below the page's last. So the part that has
  // the most low ids goes first.
  var best = 0, best_id = Int.max_value(), hits = Hits { limit }
  for at, scope in plan.scopes {
    if scope.ids.get(starts[at] + 256) is some(id) and id < best_id { (best, best_id) = (at, id) }
  }

  for turn in 0..starts.size {
    at = if turn == 0 { best } else if turn == best { 0 } else { turn }
    scope = plan.scopes[at]
    plan.with_rows(scope, rows => hits.add_part(segments[scope.segment], scope, rows, starts[at]))
  }

  hits.trim()
  hits.found.map(hit => Document {
    id: keyed.number_of(hit.key),
    text: segments[hit.value >> 32].segment.text(hit.value & 0xffff_ffff),
  })
}

// Collects the matches with the lowest ids. Each has its id as the key, and its segment and its
// slot as the value.
type Hits {
  limit: Size,
  found: List<Keyed> = [],
  highest_wanted: Int? = none,
  finder: Finder = Finder.new(),
}

// `start` is the first place that's wanted.
simd fn Hits.add_part(edit self, live: LiveSegment, scope: Scope, rows: [Row], start: Int) {
  size = scope.ids.size
  end = if @highest_wanted is some(highest) { seek(scope.ids, start, highest) } else { size }
  var next = start, wanted = @limit, width = 0
  while next < end and wanted > 0 {
    width = max(4 * width, width_expected(rows, size, wanted))
    stop = min(next + width, end)
    @finder.find(rows, next, stop, size)
    edit places = @finder.places
    retain(edit places, place => not live.deleted.has(scope.base + place))
    drop_highest(edit places, wanted, next, stop)
    for place in places {
      value = (scope.segment << 32) + scope.base + place
      @found.push(Keyed { key: keyed.key_of(scope.ids[place]), value })
    }

    (next, wanted) = (stop, max(wanted - places.size, 0))
  }

  if @found.size >= @limit + (if @highest_wanted is none { 0 } else { @limit }) { @trim() }
}

// Returns the first position from `start` on whose id is at least `wanted`, or the list's size. Its
// strides double, so an id that's near is found sooner than by a binary search.
fn seek(ids: [Int], start: Int, wanted: Int) -> Int {
  var low = start, high = start, stride = 1
  while high < ids.size and ids[high] < wanted {
    low = high + 1
    high += stride
    stride *= 2
  }

  low + ids[low..min(high, ids.size)].partition_point(id => id < wanted)
}

// Returns how many documents should have `wanted` matches, with some to spare.
fn width_expected(rows: [Row], size: Int, wanted: Int) -> Int {
  var width = 1.5 * F64(wanted + 2)
  for row in rows { width *= F64(size) / F64(row.count) }
  width.to_int_clamped(1, size)
}

// Keeps the lowest `wanted` of some different places in `start..end`, and not many more.
inline fn drop_highest(edit places: List<Place>, wanted: Int, start: Int, end: Int) {
  var low = start, high = end, count = places.size
  while count > wanted + wanted / 4 {
    middle = u16((low + high) / 2)
    below = places.count(place => place < middle)
    if below >= wanted { (high, count) = (middle, below) } else { low = middle }
  }

  if count < places.size { retain(edit places, place => place < high) }
}

fn Hits.trim(edit self) {
  keyed.sort(edit @found)
  @found.truncate(@limit)
  if @found.size == @limit { @highest_wanted = keyed.number_of(@found[@limit - 1].key) }
}
