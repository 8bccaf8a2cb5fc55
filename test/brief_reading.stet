// Times the calls that only read under the lock. That mustn't grow with the size of the index.
import textindex { Batch, Index }

const tries = 50

locked port Evidence = Index

type Reading = view | backlog | pause

fn read_once(reading: Reading) {
  is_right = match reading {
    :view => Evidence.view().segment_count() == 1
    :backlog => Evidence.backlog() == 0
    :pause => Evidence.pause() == 0s
  }

  if not is_right { panic("a wrong answer") }
}

fn calls_in_a_millisecond(reading: Reading) -> Int {
  end = Clock.monotonic() + 1ms
  var calls = 0
  while Clock.monotonic() < end {
    read_once(reading)
    calls += 1
  }

  calls
}

// It keeps the best of many tries, since other programs may be running.
fn best_rates(card_count: Int) -> List<Int> {
  with Evidence = Index.new() {
    var batch = Batch.new()
    for id in 0..card_count { batch.put(id, "card") }
    textindex.publish(Evidence, batch)
    Reading.all.map(
      reading => List.filled_by(tries, _ => calls_in_a_millisecond(reading)).sorted()[tries - 1]
    )
  }
}

fn main() {
  (small, large) = (best_rates(1000), best_rates(1_000_000))
  for at, reading in Reading.all {
    Console.print("{reading.name}: {small[at]} calls on 1,000 cards, {large[at]} on a million")
    if small[at] > large[at] * 5 { panic("reading isn't brief") }
  }
}
