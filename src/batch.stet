// The changes that one importer collects before it publishes them.
import ./view { View }

// All the changes to an id are folded into one.
pub type Batch { changes: Map<Int, Change> = Map() }

type Change =
  | put(Frozen<Text>)
  | put_with_notes(Frozen<Text>)  // This has room for more notes, so the index gets a copy.
  | append(Frozen<Text>)
  | delete

pub fn Batch.new() -> Batch { Batch {} }

// Adds a document, or revises the one that has this id.
pub fn Batch.put(edit self, id: Int, take text: Text) {
  claim puts(self, id, text) and differs_only_at(self, old self, id)

  text.shrink_to_fit()  // The index keeps this very allocation.
  @changes[id] = :put(Frozen.of(text))
}

// Deletes a document. It's no error if there's none with this id.
pub fn Batch.delete(edit self, id: Int) {
  claim @changes.get(id) is some(:delete) and differs_only_at(self, old self, id)

  @changes[id] = :delete
}

// Adds a note to the end of the text that the document has when the batch is published, or that the
// batch has put. It does nothing if there's no such document then.
pub fn Batch.append(edit self, id: Int, note: Str) {
  claim touches(self, id) and differs_only_at(self, old self, id)
  claim match old @changes.get(id) {
    some(:put(text) | :put_with_notes(text)) => puts(self, id, text.value.bytes + note.bytes)
    some(:append(notes)) => notes_for(self, id) == notes.value.bytes + note.bytes
    some(:delete) => @changes.get(id) is some(:delete)
    none => notes_for(self, id) == note.bytes
  }

  edit change = @changes.get_or_insert(id, :append(Frozen.of("")))
  change = match take replace(edit change, :delete) {
    :put(text) | :put_with_notes(text) => :put_with_notes(extended(text, note))
    :append(notes) => :append(extended(notes, note))
    :delete => :delete
  }
}

// This grows the text in place, so many notes on one document take linear time.
fn extended(take text: Frozen<Text>, note: Str) -> Frozen<Text> {
  text.edit_value(whole => whole.add(note))
  text
}

// Returns how many ids the batch changes.
pub fn Batch.size(self) -> Size { @changes.size }

pub fn has_notes(batch: Batch) -> Bool { batch.changes.any((_, change) => change is :append(_)) }

// Returns the ids whose new text depends on what the index has, in ascending order.
pub fn noted_ids(batch: Batch) -> List<Int> {
  claim result.is_sorted()
  claim every id: Int { result.has(id) == (notes_for(batch, id) is not none) }

  var ids = batch.changes.filter_map((id, change) => if change is :append(_) { id } else { none })
  ids.sort_by_int(id => id)
  ids
}

// Returns the batch's changes to just these ids.
pub fn only(batch: Batch, ids: Set<Int>) -> Batch {
  claim every id: Int {
    if ids.has(id) {
      identical(result.changes.get(id), batch.changes.get(id))
    } else {
      not touches(result, id)
    }
  }

  var changes = Map<Int, Change>()
  for id in ids {
    if batch.changes.get(id) is some(change) { changes[id] = change }
  }

  Batch { changes }
}

// What a batch comes to, in ascending order of id.
pub data Contents { changed_ids: List<Int>, put_ids: List<Int>, texts: List<Frozen<Text>> }

// The notes go on the texts that `basis` has.
pub fn contents(batch: Batch, basis: View) -> Contents {
  claim result.changed_ids.is_sorted() and result.put_ids.all_distinct(id => id)
  claim every id: Int { result.changed_ids.has(id) == touches(batch, id) }
  claim if basis.has_one_version() {
    every id: Int, text: Text { result.lists(id, text) == gives(batch, basis, id, text) }
  }

  claim every id in result.put_ids { touches(batch, id) }

  changes = in_order(batch)
  var found = Contents { changed_ids: changes.map(((id, _)) => id), put_ids: [], texts: [] }
  found.put_ids.reserve_exact(changes.size)
  found.texts.reserve_exact(changes.size)
  for at, (id, change) in changes {
    invariant found.put_ids.size == found.texts.size and found.put_ids.all_distinct(put => put)
    invariant every slot, put in found.put_ids {
      (gives(batch, basis, put, found.texts[slot].value) or not basis.has_one_version())
        and any earlier in 0..at { changes[earlier].0 == put }
    }

    invariant every earlier in 0..at {
      every text: Text {
        if basis.has_one_version() and gives(batch, basis, changes[earlier].0, text) {
          found.lists(changes[earlier].0, text)
        }
      }
    }

    text = change.new_text(id, basis) else continue
    found.put_ids.push(id)
    found.texts.push(text)
  }

  found
}

inline fn Change.new_text(self, id: Int, basis: View) -> Frozen<Text>? {
  match self {
    :put(text) => text
    :put_with_notes(text) => Frozen.of(joined(text.value, ""))
    :append(notes) => Frozen.of(joined(try basis.get(id), notes.value))
    :delete => none
  }
}

// The index keeps this very allocation, so it's given no spare room.
fn joined(text: Str, notes: Str) -> Text {
  var whole = ""
  whole.reserve(text.size + notes.size)
  whole.add(text)
  whole.add(notes)
  whole
}

inline fn in_order(batch: Batch) -> List<(Int, read Change)> {
  claim result.is_sorted_by(((id, _)) => id) and result.all_distinct(((id, _)) => id)
  claim every change in result { is_in(batch, change) }
  claim every id, _ in batch.changes {
    any change in result { change.0 == id }
  }

  var changes = List<(Int, read Change)>()
  changes.reserve_exact(batch.size())
  for id, change in batch.changes {
    invariant changes.all_distinct(((listed, _)) => listed)

    // Just the entries that have been visited are listed.
    invariant every listed in changes { is_in(batch, listed) and not _rest.has(listed.0) }

    // None of them is missed.
    invariant every other, _ in batch.changes {
      _rest.has(other) or any listed in changes { listed.0 == other }
    }

    changes.push((id, change))
  }

  changes.sort_by_int(((id, _)) => id)
  changes
}

// Whether the batch puts, deletes or appends to this id.
pub spec fn touches(batch: Batch, id: Int) -> Bool { batch.changes.has(id) }

pub spec fn puts(batch: Batch, id: Int, text: [u8]) -> Bool {
  batch.changes.get(id) is some(:put(put) | :put_with_notes(put)) and put.value == text
}

// The notes for an id that the batch neither puts nor deletes.
pub spec fn notes_for(batch: Batch, id: Int) -> [u8]? {
  if batch.changes.get(id) is some(:append(notes)) { notes.value.bytes } else { none }
}

// Whether the batch gives a document this text, if it's published when the index is as in `basis`.
pub spec fn gives(batch: Batch, basis: View, id: Int, text: [u8]) -> Bool {
  notes = notes_for(batch, id) else return puts(batch, id, text)
  any before: Text { basis.holds(id, before) and text == before.bytes + notes }
}

spec fn differs_only_at(batch: Batch, before: Batch, id: Int) -> Bool {
  every other: Int {
    other == id or identical(batch.changes.get(other), before.changes.get(other))
  }
}

spec fn is_in(batch: Batch, change: (Int, read Change)) -> Bool {
  batch.changes.get(change.0) is some(kept) and identical(kept, change.1)
}

spec fn Contents.lists(self, id: Int, text: [u8]) -> Bool {
  any slot, put in @texts { @put_ids.get(slot) == id and put.value == text }
}
