// Decides which job goes next, from the jobs' sizes alone. A merger's *job* replaces some segments
// with one that has just their live documents. It's a *merge* of several, or a *rewrite* of one,
// which only frees its deleted documents.

pub fn is_rewrite(input_count: Size) -> Bool { input_count == 1 }

// How many segments a job takes, and how much it copies.
pub data Cost { count: Size, bytes: Int } where count >= 1

// A merge of n segments removes n - 1, and is judged by its copying for each of those. A rewrite
// removes none, so it's dearer than every merge.
pub fn Cost.is_below(self, other: Cost) -> Bool {
  match (is_rewrite(@count), is_rewrite(other.count)) {
    (false, false) => i128(@bytes) * i128(other.count - 1) < i128(other.bytes) * i128(@count - 1)
    (false, true) => true
    (true, false) => false
    (true, true) => @bytes < other.bytes
  }
}

// A stopped job is named by its position.
pub type Choice = new_merge | stopped(Size) | new_rewrite

// Returns the cheapest of the jobs that could start, or none if there's none.
//
// A tie goes to the earlier argument. A new merge beats a stopped one, which may be stopped again.
// But a stopped rewrite beats a new one, since a segment that's set aside for a rewrite can't be
// merged, and nothing slows the importers if those pile up.
pub fn choose(new_merge: Cost?, stopped: [Cost], new_rewrite: Cost?) -> Choice? {
  claim match result {
    some(choice) => cost_of(choice, new_merge, stopped, new_rewrite) is some(cost)
      and (if new_merge is some(other) { is_as_cheap(cost, other) })
      and (every other in stopped { is_as_cheap(cost, other) })
      and if new_rewrite is some(other) { is_as_cheap(cost, other) }
    none => new_merge is none and stopped.is_empty() and new_rewrite is none
  }

  var best = new_merge, choice = new_merge.map(_ => Choice.new_merge)
  for at, cost in stopped {
    invariant match choice {
      some(chosen) => best is some(lowest)
        and cost_of(chosen, new_merge, stopped, new_rewrite) == lowest
        and (if new_merge is some(other) { is_as_cheap(lowest, other) })
        and every other in stopped[..at] { is_as_cheap(lowest, other) }
      none => best is none and new_merge is none and at == 0
    }

    if beats(cost, best) { (best, choice) = (cost, :stopped(at)) }
  }

  if new_rewrite is some(cost) and beats(cost, best) { :new_rewrite } else { choice }
}

fn beats(cost: Cost, best: Cost?) -> Bool {
  claim if best is some(lowest) {
    if result {
      is_as_cheap(cost, lowest) and every other: Cost {
        if is_as_cheap(lowest, other) { is_as_cheap(cost, other) }
      }
    } else {
      is_as_cheap(lowest, cost)
    }
  } else {
    result
  }

  cost.is_below(best else return true)
}

pub spec fn is_as_cheap(cost: Cost, other: Cost) -> Bool {
  if cost.count == 1 {
    other.count == 1 and cost.bytes <= other.bytes
  } else {
    other.count == 1 or cost.bytes * (other.count - 1) <= other.bytes * (cost.count - 1)
  }
}

pub spec fn cost_of(
  choice: Choice,
  new_merge: Cost?,
  stopped: [Cost],
  new_rewrite: Cost?,
) -> Cost? {
  match choice {
    :new_merge => new_merge
    :stopped(at) => stopped.get(at)
    :new_rewrite => new_rewrite
  }
}
