// A batch on its way into the index. Its notes are joined to their documents and indexed without
// the lock, so it may only be committed while those documents are still as they were read.
import ./batch { Batch }
import ./differences
import ./publication { Publication }
import ./view { View }

pub type Draft {
  pub readonly publication: Publication,
  noted_ids: List<Int>,
  basis: View,  // The notes are on the texts that this has.
}

pub fn Draft.of(changes: Batch, take basis: View) -> Draft {
  Draft { publication: Publication.of(changes, basis), noted_ids: batch.noted_ids(changes), basis }
}

// Puts the notes on the texts that a later view has, and looks ahead in it. `changes` must be the
// batch that the draft was made from.
pub fn Draft.catch_up(edit self, changes: Batch, take view: View) {
  if not differences.changed(@noted_ids, @basis, view).is_empty() {
    @publication = Publication.of(changes, view)
  }

  @publication.look_ahead(view)
  @basis = view
}

// Whether each document that gets a note is still where it was read, or still missing.
pub fn Draft.is_current(self, view: View) -> Bool {
  differences.moved(@noted_ids, @basis, view).is_empty()
}

pub fn Draft.adds_segment(self) -> Bool { @publication.segment is not none }

pub spec fn Draft.is_made_from(self, changes: Batch) -> Bool {
  @publication.is_made_from(changes, @basis)
}
