// A batch on its way into the index. Its notes are joined to their documents and indexed without
// the lock, so it may only be committed while those documents are still as they were read.
import ./batch { Batch }
import ./differences
import ./publication { Publication }
import ./view { View }

// Each layer may become a segment. This many let a million documents be halved down to a few.
const most_layers = 20

// The first *layer* is the whole batch, and each later one redoes documents that changed after they
// were read. They're published in order, in one step. If a large batch started again instead, it
// would never finish while another importer kept revising a few of its documents.
pub type Draft {
  pub readonly layers: List<Publication>,
  noted_ids: List<Int>,
  basis: View,  // The notes are on the texts that this has.
}

pub fn Draft.of(changes: Batch, take basis: View) -> Draft {
  Draft { layers: [Publication.of(changes, basis)], noted_ids: batch.noted_ids(changes), basis }
}

// Puts the notes on the texts that a later view has, and looks ahead in it. `changes` must be the
// batch that the draft was made from.
pub fn Draft.catch_up(edit self, changes: Batch, take view: View) {
  stale = differences.changed(@noted_ids, @basis, view)
  if not stale.is_empty() { redo(edit @layers, stale, changes, view) }
  for edit layer in @layers { layer.look_ahead(view) }
  @basis = view
}

// The new layer takes in those that are no larger. It only takes in a larger one to make room,
// since more documents would change while that was redone.
fn redo(edit layers: List<Publication>, take ids: Set<Int>, changes: Batch, basis: View) {
  while layers.last() is some(top)
      and (top.changed_ids.size <= ids.size or layers.size >= most_layers) {
    ids.extend(top.changed_ids)
    _ = layers.pop()
  }

  layers.push(Publication.of(batch.only(changes, ids), basis))
}

// Whether each document that gets a note is still where it was read, or still missing.
pub fn Draft.is_current(self, view: View) -> Bool {
  differences.moved(@noted_ids, @basis, view).is_empty()
}

pub fn Draft.adds_segment(self) -> Bool { @layers.any(layer => layer.segment is not none) }

pub spec fn Draft.is_made_from(self, changes: Batch) -> Bool {
  (every id: Int { touch(@layers, id) == batch.touches(changes, id) })
    and every id: Int, text: Text {
      put(@layers, id, text) == batch.gives(changes, @basis, id, text)
    }
}

pub spec fn touch(layers: [Publication], id: Int) -> Bool {
  any layer in layers { layer.touches(id) }
}

// Whether the last of the layers to touch the id puts this text.
pub spec fn put(layers: [Publication], id: Int, text: [u8]) -> Bool {
  top = layers.last() else return false
  if top.touches(id) { top.puts(id, text) } else { put(layers[..layers.size - 1], id, text) }
}
