// Checks that the memory of deleted and revised cards comes back, though no merge falls due.
import cores
import textindex { Batch, Index }
import ../tests/script_helpers { check, megabytes_in_use }

const card_count = 20_000

locked port Evidence = Index

// Each import leaves twice as many cards behind as the last, so no four segments are similar.
fn check_revising() {
  for round in 0..12 {
    var batch = Batch.new()
    for id in (1 << round) - 1..card_count { batch.put(id, "card {id} v{round}".pad_end(1000)) }
    textindex.publish(Evidence, batch)
    while textindex.merge_once(Evidence) {}
  }

  in_use = megabytes_in_use()
  Console.print("Twelve imports of 20 MB left {in_use} MB in use")
  check(Evidence.view().document_count() == card_count, "no card is lost")
  check(in_use < 50, "revised cards are freed")
}

fn check_deleting() {
  before = megabytes_in_use()  // The merger falls asleep meanwhile.
  var batch = Batch.new()
  for id in 100..card_count - 100 { batch.delete(id) }
  textindex.publish(Evidence, batch)

  deadline = Clock.monotonic() + 30s
  while megabytes_in_use() > before - 15 {
    check(Clock.monotonic() < deadline, "a sleeping merger frees deleted cards")
  }

  Console.print("Deleting all but 200 cards left {megabytes_in_use()} MB")
}

// A thread's failure cancels the others.
data StopMerger {}

fn main() {
  with Evidence = Index.new() {
    check_revising()
    cores.each(2, thread => {
      if thread == 1 { return textindex.keep_merging(Evidence) }
      check_deleting()
      fail StopMerger {}
    }) catch StopMerger {} {}
  }
}
