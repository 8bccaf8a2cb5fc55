// Answers a query from the parts of some segments.
import ./ascending
import ./ids { Order }
import ./intersection { retain }
import ./keyed { Keyed }
import ./lexicon { Place, Row, most_documents }
import ./live_segment { LiveSegment }
import ./query { Term }
import ./segment { Document }

// The parts that have every word. Each has `width` of the rows, from its `first_row`.
type Plan { scopes: List<Scope> = [], rows: List<Row> = [], width: Int }
type Scope { segment: Int, base: Int, first_row: Int }

simd fn Plan.new(segments: [LiveSegment], terms: [Term]) -> Plan {
  from segments

  var plan = Plan { width: terms.size }, part_count = 0
  if terms.is_empty() { return plan }

  // Nearly every lookup misses the cache, so they're all begun before any is waited for.
  for live in segments {
    for each_part in live.segment.postings.parts {
      for term in terms { each_part.prefetch(term) }
      part_count += 1
    }
  }

  plan.scopes.reserve_exact(part_count)
  plan.rows.reserve(part_count * min(terms.size, 8))
  for segment, live in segments {
    for number, each_part in live.segment.postings.parts {
      first_row = plan.rows.size
      for term in terms { plan.rows.push(each_part.row(term) else break) }
      if plan.rows.size < first_row + terms.size {
        plan.rows.truncate(first_row)
        continue
      }

      intersection.sort(edit plan.rows[first_row..])
      for row in plan.rows[first_row..] {
        for at in 0..min(row.list.size + 31, 256) by 32 { row.list.prefetch(at) }
      }

      plan.scopes.push(Scope { segment, base: number * most_documents, first_row })
    }
  }

  plan
}

fn Plan.rows_of(self, scope: Scope) -> [Row] { @rows[scope.first_row..scope.first_row + @width] }

pub fn count(segments: [LiveSegment], terms: [Term]) -> Int {
  plan = Plan.new(segments, terms)
  var scratch = List<Place>()
  plan.scopes.sum(scope => {
    deleted = segments[scope.segment].deleted.key()
    own = deleted[min(scope.base / 64, deleted.size)..].first_items(most_documents / 64)
    intersection.count(plan.rows_of(scope), own, edit scratch)
  })
}

// Returns the `limit` matches with the lowest ids, of those that are above `after`.
pub fn page(segments: [LiveSegment], terms: [Term], limit: Size, after: Int?) -> List<Document> {
  from segments

  if limit == 0 { return [] }
  plan = Plan.new(segments, terms)
  orders = plan.scopes.map(scope => {
    order = segments[scope.segment].segment.ids.order(scope.base)
    (order, if after is some(last) { order.ids.partition_point(id => id <= last) } else { 0 })
  })

  // Once the page is full, a part needs only its ids below the page's last. So the part that has
  // the most low ids goes first.
  var hits = Hits { limit }
  best = orders.find_min_by(((order, start)) => order.ids.get(start + 256) else Int.max_value())
    else return []
  for turn in 0..orders.size {
    at = if turn == 0 { best } else if turn == best { 0 } else { turn }
    scope = plan.scopes[at]
    hits.add_part(segments[scope.segment], scope, plan.rows_of(scope), orders[at].0, orders[at].1)
  }

  hits.trim()
  hits.found.map(hit => Document {
    id: keyed.number_of(hit.key),
    text: segments[hit.value >> 32].segment.text(hit.value & 0xffff_ffff),
  })
}

// Collects the matches with the lowest ids. Each has its id as the key, and its segment and its
// slot as the value.
type Hits {
  limit: Size,
  found: List<Keyed> = [],
  highest_wanted: Int? = none,
  numbers: List<u16> = [],  // One part's places, and then their ranks.
}

// `start` is the first rank that's wanted.
simd fn Hits.add_part(
  edit self,
  live: LiveSegment,
  scope: Scope,
  rows: [Row],
  order: Order,
  start: Int,
) {
  end = match @highest_wanted {
    some(highest) => ascending.seek(order.ids, start, highest)
    none => order.ids.size
  }

  // Common words are best found by trying documents in order of id, for as long as that pays.
  var next = start, wanted = @limit, budget = steps_worth_trying(rows, order.ids.size)
  while next < end and wanted > 0 {
    steps = min(end - next, steps_expected(rows, order.ids.size, wanted))
    is_walking = steps <= budget
    stop = if is_walking { next + steps } else { end }
    if is_walking {
      @numbers.clear()
      @numbers.extend(order.places[next..stop])
      intersection.retain_found(edit @numbers, rows)
      budget -= steps
    } else {
      intersection.find_all(
        rows,
        edit @numbers,
        place => (next <= order.ranks[place]) & (order.ranks[place] < stop),
      )
    }

    retain(edit @numbers, place => not live.deleted.has(scope.base + place))
    for edit number in @numbers { number = order.ranks[number] }
    drop_highest(edit @numbers, wanted, next, stop)
    for rank in @numbers {
      value = (scope.segment << 32) + scope.base + order.places[rank]
      @found.push(Keyed { key: keyed.key_of(order.ids[rank]), value })
    }

    (next, wanted) = (stop, max(wanted - @numbers.size, 0))
  }

  if @found.size >= @limit + (if @highest_wanted is none { 0 } else { @limit }) { @trim() }
}

// Returns how many documents can be tried one by one in about the time that it takes to find every
// match.
fn steps_worth_trying(rows: [Row], size: Int) -> Int {
  if rows[0].list.is_empty() { size / 16 } else { rows[0].count / 24 }
}

// Returns how many documents should have `wanted` matches, with some to spare.
fn steps_expected(rows: [Row], size: Int, wanted: Int) -> Int {
  var steps = 1.5 * F64(wanted + 2)
  for row in rows { steps *= F64(size) / F64(row.count) }
  steps.to_int_clamped(1, size)
}

// Keeps the lowest `wanted` of some different ranks in `start..end`, and not many more.
inline fn drop_highest(edit ranks: List<u16>, wanted: Int, start: Int, end: Int) {
  var low = start, high = end, count = ranks.size
  while count > wanted + wanted / 4 {
    middle = u16((low + high) / 2)
    below = ranks.count(rank => rank < middle)
    if below >= wanted { (high, count) = (middle, below) } else { low = middle }
  }

  if count < ranks.size { retain(edit ranks, rank => rank < high) }
}

fn Hits.trim(edit self) {
  keyed.sort(edit @found)
  @found.truncate(@limit)
  if @found.size == @limit { @highest_wanted = keyed.number_of(@found[@limit - 1].key) }
}
