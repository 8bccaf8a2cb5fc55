// Looks a query's words up in every part of some segments.
import ./bitmaps
import ./buckets { Buckets, Found }
import ./intersection
import ./lexicon { Lexicon, Row, documents_per_part }
import ./live_segment { LiveSegment }
import ./long_words { LongWords }
import ./postings { Part }
import ./query { SearchWord }

// The parts that may have a match.
pub type Plan { pub readonly scopes: List<Scope> = [], rows: List<Row> = [] }

// `segment` is a position in the list of segments, and `base` is the part's first slot there.
pub type Scope {
  pub readonly segment: Size,
  pub readonly base: Size,
  pub readonly ids: [Int],
  evidence: Evidence,
}
  claim @ids.size <= documents_per_part
  claim every place, id in @ids {
    every earlier in 0..place { @ids[earlier] <= id }
  }

// A lexicon gives a range of the plan's rows, and buckets give the matches themselves.
type Evidence = rows(Int, Int) | found(Found)

pub simd fn Plan.new(segments: [LiveSegment], words: [SearchWord]) -> Plan {
  from segments
  claim every scope in result.scopes { scope.is_part_of(segments) }

  var plan = Plan {}, part_count = 0
  if words.is_empty() { return plan }

  // Nearly every lookup misses the cache, so they're all begun before any is waited for.
  for live in segments {
    for each_part in live.segment.postings.parts {
      for word in words { prefetch(each_part, word) }
      part_count += 1
    }
  }

  plan.scopes.reserve_exact(part_count)
  plan.rows.reserve(part_count * min(words.size, 8))
  for segment, live in segments {
    for number, each_part in live.segment.postings.parts {
      looked_up = match each_part.short {
        :many(short) => add_rows(edit plan.rows, short, each_part.long, words)
        :few(short) => find_in_buckets(short, each_part.long, words)
      }

      evidence = looked_up else continue
      base = number * documents_per_part
      plan.scopes.push(Scope { segment, base, ids: live.segment.ids.of_part(base), evidence })
    }
  }

  plan
}

// Calls `use` with the rows whose shared documents are the scope's matches.
pub inline fn Plan.with_rows<R: Owned>(self, scope: Scope, use: fn([Row]) -> R) -> R {
  match scope.evidence {
    :rows(start, end) => use(@rows[start..end])
    :found(bits) => {
      bitmap = bits[..scope.ids.size.ceil_div(64)]
      use([Row { count: bitmaps.count(bitmap), list: [], bitmap }])
    }
  }
}

inline fn prefetch(source: Part, word: SearchWord) {
  match word {
    :long(hash, _) => source.long.lexicon.prefetch(hash)
    :short(key) => match source.short {
      :many(short) => short.prefetch(key)
      :few(short) => short.prefetch(key)
    }
  }
}

inline fn add_rows(
  edit rows: List<Row>,
  short: Lexicon,
  long: LongWords,
  words: [SearchWord],
) -> Evidence? {
  from short, long

  start = rows.size
  for word in words {
    row = match word {
      :short(key) => short.find(key)
      :long(hash, spelling) => long.find(spelling, hash)
    }

    rows.push(row else {
      rows.truncate(start)
      return none
    })
  }

  intersection.sort(edit rows[start..])
  for row in rows[start..] {
    for at in 0..min(row.list.size + 31, 256) by 32 { row.list.prefetch(at) }
  }

  :rows(start, rows.size)
}

fn find_in_buckets(short: Buckets, long: LongWords, words: [SearchWord]) -> Evidence? {
  // Most queries have a word that isn't here, and that's quicker to learn than who has the others.
  if words.any(word => word is :short(key) and not short.has(key)) { return none }

  var shared = [u64.max_value(); buckets.capacity / 64]
  for word in words {
    var found: Found = [0; buckets.capacity / 64]
    match word {
      :short(key) => found = short.find(key)
      :long(hash, spelling) => bitmaps.add_all(edit found, (try long.find(spelling, hash)).list)
    }

    for at in 0..found.size { shared[at] &= found[at] }
    if shared.all(bits => bits == 0) { return none }
  }

  :found(shared)
}

pub spec fn Scope.is_part_of(self, segments: [LiveSegment]) -> Bool {
  segments.get(@segment) is some(live)
    and every place, id in @ids { live.segment.ids.by_slot.get(@base + place) == id }
}

// Whether the word index says that the document at this place has every word.
pub spec fn Plan.is_match(self, scope: Scope, place: Int) -> Bool {
  match scope.evidence {
    :rows(start, end) =>
      0 <= start <= end <= @rows.size and intersection.is_in_all(@rows[start..end], place)
    :found(bits) => bitmaps.holds(bits, place)
  }
}

pub spec fn Plan.is_ready(self) -> Bool {
  every scope in @scopes { @is_ready_for(scope) }
}

// Whether the word index gave rows that an intersection can take.
pub spec fn Plan.is_ready_for(self, scope: Scope) -> Bool {
  match scope.evidence {
    :rows(start, end) =>
      0 <= start <= end <= @rows.size and intersection.are_ready(@rows[start..end], scope.ids.size)
    :found(_) => true
  }
}
