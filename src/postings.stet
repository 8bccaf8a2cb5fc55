// A segment's word index. It's in parts of 65,536 documents, so that a list needs only two bytes
// for each.
import ./inversion
import ./lexicon { Lexicon, Place, Row, most_documents }
import ./lexicon_merge { Source }
import ./long_words { LongWords }
import ./query { Term }
import ./renumbering { Renumbering }

// A document's position in its segment.
pub type Slot = u32

pub const no_slot: Slot = 0xffff_ffff

pub type Postings { pub readonly parts: List<Part> }

pub type Part { short: Lexicon, long: LongWords }

// Returns none if no document has the word.
pub inline fn Part.row(self, term: Term) -> Row? {
  from self

  match term {
    :short(key) => @short.row(@short.words[try @short.find(key)].value)
    :long(hash, word) => @long.lexicon.row(@long.lexicon.words[try @long.find(word, hash)].value)
  }
}

// Starts loading what `row` will read.
pub inline fn Part.prefetch(self, term: Term) {
  match term {
    :short(key) => @short.prefetch(key)
    :long(hash, _) => @long.lexicon.prefetch(hash)
  }
}

// Indexes the texts, each of which gets its position as its slot.
pub fn Postings.of(texts: [Str]) -> Postings {
  var groups = List<Postings>(), slots = List<List<Slot>>(), start = 0
  while start < texts.size {
    size = inversion.next_group_size(texts[start..])
    (short, long) = inversion.invert(texts[start..start + size])
    group = Postings { parts: [Part { short, long }] }
    if size == texts.size { return group }
    groups.push(group)
    slots.push(List.filled_by(size, at => Slot(start + at)))
    start += size
  }

  var inputs = List<read Postings>()
  for group in groups { inputs.push(group) }
  Postings.merge(inputs, slots)
}

// Joins word indexes without reading any text. `new_slots` has a list for each input, which says
// where each of its documents goes, or has `no_slot` to leave it out. The slots must count up from
// zero throughout.
pub fn Postings.merge(inputs: [read Postings], new_slots: [List<Slot>]) -> Postings {
  var parts = List<Part>(), pieces = List<Piece>()
  for at, input in inputs {
    for number, source in input.parts {
      slots = new_slots[at].chunk_up_to(number, most_documents)
      last = slots.last_where(slot => slot != no_slot) else continue

      // The documents may finish one part of the result and begin the next.
      loop {
        base = parts.size * most_documents
        first = pieces.sum(piece => piece.renumbering.kept_count)
        end = min(base + most_documents, last + 1)
        renumbering = Renumbering.new(slots.size, first, place => base <= slots[place] < end)
        pieces.push(Piece { source, renumbering })
        if end == base + most_documents { parts.push(Part.merge(pieces.take())) }
        if last < end { break }
      }
    }
  }

  if not pieces.is_empty() { parts.push(Part.merge(pieces)) }
  Postings { parts }
}

type Piece { source: read Part, renumbering: Renumbering }

fn Part.merge(pieces: [Piece]) -> Part {
  var short = List<Source>(), long = List<(read LongWords, read Renumbering)>()
  for piece in pieces {
    lexicon = piece.source.short
    short.push(Source { words: lexicon.words, lexicon, renumbering: piece.renumbering })
    long.push((piece.source.long, piece.renumbering))
  }

  Part { short: lexicon_merge.merge(short), long: LongWords.merge(long) }
}
