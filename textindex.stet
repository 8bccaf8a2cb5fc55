// A text index in memory that threads can import into and search at the same time.
//
//     locked port Evidence = textindex.Index
//
//     with Evidence = textindex.Index.new() {
//       var batch = textindex.Batch.new()
//       batch.put(1, "A carbon tax cuts emissions.")
//       textindex.publish(Evidence, batch)
//
//       view = Evidence.view()
//       for card in view.search("carbon tax") { Console.print(card.text) }
//     }

pub module

import ./src/batch
import ./src/catalog { Catalog }
import ./src/merge_policy { MergePolicy }
import ./src/publication { Publication }
import ./src/segment
import ./src/view

pub type Batch = batch.Batch
pub type Document = segment.Document
pub type View = view.View

// The state that threads share. Make a `locked port` from it.
pub port type Index { catalog: Catalog, current: View }

pub fn Index.new() -> Index {
  catalog = Catalog.new(MergePolicy {})
  Index { current: catalog.view(), catalog }
}

// Returns everything that has been published so far. It only raises a reference count.
pub fn Index.view(self) -> View { @current }

// Indexes the batch on this thread, and then makes all of its changes visible at once.
pub fn publish(index: port Index, changes: Batch) {
  var publication = Publication.of(changes)

  // The second look covers the segments that appeared during the first.
  for _ in 0..2 { publication.look_ahead(index.view()) }
  index.commit(publication)
}

internal fn Index.commit(edit self, publication: Publication) {
  @catalog.publish(publication)
  @current = @catalog.view()
}
