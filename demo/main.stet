// Two debaters import and revise evidence while a third thread merges. A view that was taken
// before they began still shows the collection as it was.
import cores
import textindex { Batch, Index, View }

const topics: [Str] = ["carbon tax", "nuclear power"]
const cards_per_topic = 500

locked port Evidence = Index

fn import_topic(topic: Str, first_id: Int) {
  for id in first_id..first_id + cards_per_topic {
    var batch = Batch.new()
    batch.put(id, "Draft: study {id} on {topic}")
    if id > first_id { batch.put(id - 1, "Checked: study {id - 1} on {topic}") }
    textindex.publish(Evidence, batch)
  }
}

fn print_search(view: View, query: Str) {
  Console.print("  {query}: {view.count(query)} found")
  for card in view.search(query, limit: 2) { Console.print("    #{card.id} {card.text}") }
}

fn main() {
  with Evidence = Index.new() {
    var opening = Batch.new()
    opening.put(1, "A blog says that a carbon tax never works")
    textindex.publish(Evidence, opening)
    before = Evidence.view()

    Evidence.expect_importers(topics.size)
    cores.each(topics.size + 1, thread => {
      topic = topics.get(thread) else return textindex.merge_while_importing(Evidence)
      import_topic(topic, first_id: 1000 * (thread + 1))
      Evidence.importer_finished()
    })

    var retraction = Batch.new()
    retraction.delete(1)
    textindex.publish(Evidence, retraction)

    Console.print("The view from before the import")
    print_search(before, "carbon tax")
    Console.print("A new view")
    for query in ["carbon tax", "draft", "blog"] { print_search(Evidence.view(), query) }
  }
}
