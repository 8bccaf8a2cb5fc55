// A batch on its way into the index. Its notes are joined to their documents and indexed without
// the lock, so it may only be committed while those documents are still as they were read.
import ./batch { Batch }
import ./differences { are_in_order }
import ./publication { Publication }
import ./view { View }

// Each layer may become a segment. This many let a million documents be halved down to a few.
const most_layers = 20

// The first *layer* is the whole batch, and each later one redoes documents that changed after they
// were read. They're published in order, in one step. If a large batch started again instead, it
// would never finish while another importer kept revising a few of its documents.
pub type Draft {
  pub readonly layers: List<Publication>,
  pub readonly noted_ids: List<Int>,
  pub readonly basis: View,  // The notes are on the texts that this has.
}
  claim 1 <= @layers.size <= most_layers and @noted_ids.is_sorted()

pub fn Draft.of(changes: Batch, take basis: View) -> Draft {
  claim if basis.has_one_version() { result.is_made_from(changes) }

  Draft { layers: [Publication.of(changes, basis)], noted_ids: batch.noted_ids(changes), basis }
}

// Puts the notes on the texts that a later view has. `changes` must be the batch that the draft was
// made from.
pub fn Draft.catch_up(edit self, changes: Batch, take view: View) {
  claim identical(@basis, view)
  claim if (old self).is_made_from(changes) and are_in_order(old @basis, view) {
    @is_made_from(changes)
  }

  stale = differences.changed(@noted_ids, @basis, view)
  if not stale.is_empty() { redo(edit @layers, stale, changes, view) }
  @basis = view
}

// The new layer takes in those that are no larger. It only takes in a larger one to make room,
// since more documents would change while that was redone.
fn redo(edit layers: List<Publication>, take ids: Set<Int>, changes: Batch, basis: View) {
  claim 1 <= layers.size <= most_layers

  // It keeps some of the layers, and adds one that hasn't looked ahead.
  claim every layer in layers {
    layer.first_unseen == 0 or any kept in old layers { identical(layer, kept) }
  }

  claim if basis.has_one_version() and are_right_except(old layers, old ids, changes, basis) {
    are_right(layers, changes, basis)
  }

  while layers.last() is some(top)
      and (top.changed_ids.size <= ids.size or layers.size >= most_layers) {
    invariant if are_right_except(old layers, old ids, changes, basis) {
      are_right_except(layers, ids, changes, basis)
    }

    ids.extend(top.changed_ids)
    _ = layers.pop()
  }

  layers.push(Publication.of(batch.only(changes, ids), basis))
}

pub fn Draft.look_ahead(edit self, view: View) {
  claim Publication.look_ahead called
  claim every changes: Batch { @is_made_from(changes) == (old self).is_made_from(changes) }

  for edit layer in @layers { layer.look_ahead(view) }
}

// Whether each document that gets a note is still where it was read, or still missing.
pub fn Draft.is_current(self, view: View) -> Bool {
  claim if result and are_in_order(@basis, view) {
    every changes: Batch {
      if @is_made_from(changes) { are_right(@layers, changes, view) }
    }
  }

  // A batch without notes is never refused.
  claim if @noted_ids.is_empty() { result }

  differences.moved(@noted_ids, @basis, view).is_empty()
}

// Returns all the ids that the batch names, in ascending order.
pub fn Draft.changed_ids(self) -> [Int] { @layers[0].changed_ids }

pub fn Draft.adds_segment(self) -> Bool { @layers.any(layer => layer.segment is not none) }

pub spec fn Draft.is_made_from(self, changes: Batch) -> Bool {
  @basis.has_one_version() and are_right(@layers, changes, @basis) and every id: Int {
    @noted_ids.has(id) == (batch.notes_for(changes, id) is not none)
  }
}

// Whether the layers do just what the batch would, if the index were as in `basis`.
pub spec fn are_right(layers: [Publication], changes: Batch, basis: View) -> Bool {
  every id: Int { are_right_about(layers, id, changes, basis) }
}

spec fn are_right_except(
  layers: [Publication],
  ids: Set<Int>,
  changes: Batch,
  basis: View,
) -> Bool {
  every id: Int {
    (ids.has(id) and batch.touches(changes, id)) or are_right_about(layers, id, changes, basis)
  }
}

spec fn are_right_about(layers: [Publication], id: Int, changes: Batch, basis: View) -> Bool {
  touch(layers, id) == batch.touches(changes, id) and every text: Text {
    put(layers, id, text) == batch.gives(changes, basis, id, text)
  }
}

pub spec fn touch(layers: [Publication], id: Int) -> Bool {
  any layer in layers { layer.touches(id) }
}

// Whether the last of the layers to touch the id puts this text.
pub spec fn put(layers: [Publication], id: Int, text: [u8]) -> Bool {
  claim touch(layers, id) or not result

  top = layers.last() else return false
  if top.touches(id) { top.puts(id, text) } else { put(layers[..layers.size - 1], id, text) }
}
