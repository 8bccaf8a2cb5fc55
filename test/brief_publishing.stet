// Times the step that a publish takes under the lock, when other importers have added small
// segments since it looked ahead. That mustn't grow with the size of its own batch.
import ../src/batch { Batch }
import ../src/catalog { Catalog }
import ../src/draft { Draft }
import ../src/merge_policy { MergePolicy }
import ../src/publication { Publication }
import ../src/view

const importers = 50
const id_span = 1_000_000 * importers

// Each importer has its own ids, which are spread among those of all the others.
fn cards(importer: Int, count: Int) -> Publication {
  var changes = Batch.new()
  for card in 0..count { changes.put(id_span / count * card + importer, "card") }
  Publication.of(changes, view.empty())
}

fn time_to_publish(publication: Publication) -> Duration {
  var segments = Catalog.new(MergePolicy {})
  for other in 1..importers { segments.publish(cards(other, 10)) }
  start = Clock.monotonic()
  segments.publish(publication)
  Clock.monotonic() - start
}

fn best_time(count: Int) -> Duration {
  publication = cards(0, count)
  List.filled_by(9, _ => time_to_publish(publication)).sorted()[0]
}

// Each card gets a note, and another importer has revised ten of them since they were read.
fn best_time_to_check_notes(count: Int) -> Duration {
  var segments = Catalog.new(MergePolicy {}), notes = Batch.new()
  segments.publish(cards(0, count))
  for card in segments.view().documents() { notes.append(card.id, " note") }
  ready = Draft.of(notes, segments.view())
  for importer in 0..importers { segments.publish(cards(importer, 10)) }

  latest = segments.view()
  times = List.filled_by(9, _ => {
    start = Clock.monotonic()
    if ready.is_current(latest) { panic("the revisions weren't noticed") }
    Clock.monotonic() - start
  })

  times.sorted()[0]
}

fn main() {
  (small, large) = (best_time(1000), best_time(1_000_000))
  Console.print("1,000 new cards held the lock for {small}, and a million for {large}")
  if large > small * 50 { panic("publishing isn't brief") }

  (few, many) = (best_time_to_check_notes(1000), best_time_to_check_notes(1_000_000))
  Console.print("Checking 1,000 notes held the lock for {few}, and a million for {many}")
  if many > few * 50 { panic("checking notes isn't brief") }
}
