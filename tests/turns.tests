// Importers that change the cards that another is appending to.
import cores
import textindex { Batch, Index, Throttle }
import ./six_cards { numbered }

locked port Evidence = Index

with Evidence = Index.new()

type Id = Int where 1 <= it <= 3
type Change = put(Id) | append(Id) | delete(Id)

fn batch_of(changes: [Change], text: Str) -> Batch {
  var batch = Batch.new()
  for change in changes {
    match change {
      :put(id) => batch.put(id, text)
      :append(id) => batch.append(id, text)
      :delete(id) => batch.delete(id)
    }
  }

  batch
}

fn publish(changes: [Change], text: Str) { textindex.publish(Evidence, batch_of(changes, text)) }

fn publish_three_cards() {
  textindex.publish(Evidence, numbered(["one", "two", "three"]))
}

test "however long others keep changing its cards, each sends a batch of notes back once at most" (
  others: [List<Id>; 2],
) with Evidence = Index.new(throttle: Throttle { free_backlog: 100, max_backlog: 101 }) {
  publish_three_cards()
  simulate(() => cores.each(3, thread => {
    deleted = others.get(thread) else return publish([:append(1), :append(2)], " x")
    for round in 0..12 {
      publish(deleted.map(id => Change.delete(id)) + [:put(1 + thread)], "v{round}")
    }
  }))

  expect Evidence.commit.calls.count(call => call.result == false) <= others.size
}
