// The changes that one importer collects before it publishes them.

// Only the last change to each id is kept. No text means that the document is deleted.
pub type Batch { changes: Map<Int, Frozen<Text>?> = Map() }

pub fn Batch.new() -> Batch { Batch {} }

// Adds a document, or revises the one that has this id.
pub fn Batch.put(edit self, id: Int, take text: Text) {
  text.shrink_to_fit()  // The index keeps this very allocation.
  @changes[id] = Frozen.of(text)
}

// Deletes a document. It's no error if there's none with this id.
pub fn Batch.delete(edit self, id: Int) { @changes[id] = none }

// Returns how many ids the batch changes.
pub fn Batch.size(self) -> Size { @changes.size }

// Returns the ids and the texts of the documents that are put.
pub fn documents(batch: Batch) -> (List<Int>, List<Frozen<Text>>) {
  var ids = List<Int>(), texts = List<Frozen<Text>>()
  ids.reserve_exact(batch.size())
  texts.reserve_exact(batch.size())
  for id, change in batch.changes {
    text = change else continue
    ids.push(id)
    texts.push(text)
  }

  (ids, texts)
}

// Returns the ids that are put or deleted, in ascending order.
pub fn changed_ids(batch: Batch) -> List<Int> {
  var ids = batch.changes.keys()
  ids.sort_by_int(id => id)
  ids
}
