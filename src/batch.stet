// The changes that one importer collects before it publishes them.

// Only the last change to each id is kept. No text means that the document is deleted.
pub type Batch { changes: Map<Int, Frozen<Text>?> = Map() }

pub fn Batch.new() -> Batch { Batch {} }

// Adds a document, or revises the one that has this id.
pub fn Batch.put(edit self, id: Int, take text: Text) {
  text.shrink_to_fit()  // The index keeps this very allocation.
  @changes[id] = Frozen.of(text)
}

// Deletes a document. It's no error if there's none with this id.
pub fn Batch.delete(edit self, id: Int) { @changes[id] = none }

// Returns how many ids the batch changes.
pub fn Batch.size(self) -> Size { @changes.size }

// What a batch comes to, in ascending order of id.
pub data Contents { changed_ids: List<Int>, put_ids: List<Int>, texts: List<Frozen<Text>> }

pub fn contents(batch: Batch) -> Contents {
  var changes = List<(Int, read Frozen<Text>?)>()
  changes.reserve_exact(batch.size())
  for id, change in batch.changes { changes.push((id, change)) }
  changes.sort_by_int(((id, _)) => id)

  var found = Contents { changed_ids: changes.map(((id, _)) => id), put_ids: [], texts: [] }
  found.put_ids.reserve_exact(changes.size)
  found.texts.reserve_exact(changes.size)
  for (id, change) in changes {
    text = change else continue
    found.put_ids.push(id)
    found.texts.push(text)
  }

  found
}
