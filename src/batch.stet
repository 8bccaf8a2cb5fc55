// The changes that one importer collects before it publishes them.

// Only the last change to each id is kept. No text means that the document is deleted.
pub type Batch { changes: Map<Int, Frozen<Text>?> = Map() }

pub fn Batch.new() -> Batch { Batch {} }

// Adds a document, or revises the one that has this id.
pub fn Batch.put(edit self, id: Int, take text: Text) {
  claim puts(self, id, text) and differs_only_at(self, old self, id)

  text.shrink_to_fit()  // The index keeps this very allocation.
  @changes[id] = Frozen.of(text)
}

// Deletes a document. It's no error if there's none with this id.
pub fn Batch.delete(edit self, id: Int) {
  claim @changes.get(id) is some(none) and differs_only_at(self, old self, id)

  @changes[id] = none
}

// Returns how many ids the batch changes.
pub fn Batch.size(self) -> Size { @changes.size }

// What a batch comes to, in ascending order of id.
pub data Contents { changed_ids: List<Int>, put_ids: List<Int>, texts: List<Frozen<Text>> }

pub fn contents(batch: Batch) -> Contents {
  claim result.changed_ids.is_sorted() and result.put_ids.all_distinct(id => id)
  claim every id: Int { result.changed_ids.has(id) == touches(batch, id) }
  claim every id: Int, text: Text { result.lists(id, text) == puts(batch, id, text) }
  claim every id in result.put_ids { touches(batch, id) }

  changes = in_order(batch)
  var found = Contents { changed_ids: changes.map(((id, _)) => id), put_ids: [], texts: [] }
  found.put_ids.reserve_exact(changes.size)
  found.texts.reserve_exact(changes.size)
  for at, (id, change) in changes {
    invariant found.put_ids.size == found.texts.size and found.put_ids.all_distinct(put => put)
    invariant every slot, put in found.put_ids {
      puts(batch, put, found.texts[slot].value)
        and any earlier in 0..at { changes[earlier].0 == put }
    }

    invariant every earlier in 0..at {
      if changes[earlier].1 is some(text) { found.lists(changes[earlier].0, text.value) }
    }

    text = change else continue
    found.put_ids.push(id)
    found.texts.push(text)
  }

  found
}

inline fn in_order(batch: Batch) -> List<(Int, read Frozen<Text>?)> {
  claim result.is_sorted_by(((id, _)) => id) and result.all_distinct(((id, _)) => id)
  claim every change in result { is_in(batch, change) }
  claim every id, _ in batch.changes {
    any change in result { change.0 == id }
  }

  var changes = List<(Int, read Frozen<Text>?)>()
  changes.reserve_exact(batch.size())
  for id, change in batch.changes {
    invariant changes.all_distinct(((listed, _)) => listed)

    // Just the entries that have been visited are listed.
    invariant every listed in changes { is_in(batch, listed) and not _rest.has(listed.0) }

    // None of them is missed.
    invariant every other, _ in batch.changes {
      _rest.has(other) or any listed in changes { listed.0 == other }
    }

    changes.push((id, change))
  }

  changes.sort_by_int(((id, _)) => id)
  changes
}

// Whether the batch puts or deletes this id.
pub spec fn touches(batch: Batch, id: Int) -> Bool { batch.changes.has(id) }

pub spec fn puts(batch: Batch, id: Int, text: [u8]) -> Bool {
  batch.changes.get(id) is some(some(put)) and put.value == text
}

spec fn differs_only_at(batch: Batch, before: Batch, id: Int) -> Bool {
  every other: Int {
    other == id or identical(batch.changes.get(other), before.changes.get(other))
  }
}

spec fn is_in(batch: Batch, change: (Int, read Frozen<Text>?)) -> Bool {
  if change.1 is some(text) {
    puts(batch, change.0, text.value)
  } else {
    batch.changes.get(change.0) is some(none)
  }
}

spec fn Contents.lists(self, id: Int, text: [u8]) -> Bool {
  any slot, put in @texts { @put_ids.get(slot) == id and put.value == text }
}
