// A segment's word index. It's in parts of 65,536 documents, so that a list needs only two bytes
// for each.
import ./ascending
import ./bitmaps
import ./inversion
import ./keys
import ./lexicon { Lexicon, Place, Row, most_documents }
import ./lexicon_merge { Source }
import ./long_words { LongWords }
import ./renumbering { Renumbering }

// A document's position in its segment.
pub type Slot = u32

pub const no_slot: Slot = 0xffff_ffff

pub type Postings { parts: List<Part> }

type Part { short: Lexicon, long: LongWords }

// Returns the slots of the documents that have all of the words, in ascending order. No words match
// no documents.
pub fn Postings.matching(self, words: [Text]) -> List<Slot> {
  var slots = List<Slot>()
  for number, each_part in @parts {
    for place in each_part.matching(words) { slots.push(Slot(number * most_documents + place)) }
  }

  slots
}

fn Part.matching(self, words: [Text]) -> List<Place> {
  var rows = List<Row>()
  for word in words { rows.push(@row(word) else return []) }
  rows.sort_by(row => row.count)

  rarest = rows.first() else return []
  var matches = copy rarest.list
  bitmaps.each_place(rarest.bitmap, place => matches.push(place))
  for row in rows[1..] {
    if row.bitmap.is_empty() {
      ascending.retain_shared(edit matches, row.list)
    } else {
      matches.retain(place => bitmaps.has(row.bitmap, place))
    }
  }

  matches
}

fn Part.row(self, word: [u8]) -> Row? {
  from self

  match keys.short_key(word) {
    some(key) => @short.row(@short.words[try @short.find(key)].value)
    none =>
      @long.lexicon.row(@long.lexicon.words[try @long.find(word, long_words.hash(word))].value)
  }
}

// Indexes the texts, each of which gets its position as its slot.
pub fn Postings.of(texts: [Str]) -> Postings {
  var groups = List<Postings>(), slots = List<List<Slot>>(), start = 0
  while start < texts.size {
    size = inversion.next_group_size(texts[start..])
    (short, long) = inversion.invert(texts[start..start + size])
    group = Postings { parts: [Part { short, long }] }
    if size == texts.size { return group }
    groups.push(group)
    slots.push(List.filled_by(size, at => Slot(start + at)))
    start += size
  }

  var inputs = List<read Postings>()
  for group in groups { inputs.push(group) }
  Postings.merge(inputs, slots)
}

// Joins word indexes without reading any text. `new_slots` has a list for each input, which says
// where each of its documents goes, or has `no_slot` to leave it out. The slots must count up from
// zero throughout.
pub fn Postings.merge(inputs: [read Postings], new_slots: [List<Slot>]) -> Postings {
  var parts = List<Part>(), pieces = List<Piece>()
  for at, input in inputs {
    for number, source in input.parts {
      slots = new_slots[at].chunk_up_to(number, most_documents)
      last = slots.last_where(slot => slot != no_slot) else continue

      // The documents may finish one part of the result and begin the next.
      loop {
        base = parts.size * most_documents
        first = pieces.sum(piece => piece.renumbering.kept_count)
        end = min(base + most_documents, last + 1)
        renumbering = Renumbering.new(slots.size, first, place => base <= slots[place] < end)
        pieces.push(Piece { source, renumbering })
        if end == base + most_documents { parts.push(Part.merge(pieces.take())) }
        if last < end { break }
      }
    }
  }

  if not pieces.is_empty() { parts.push(Part.merge(pieces)) }
  Postings { parts }
}

type Piece { source: read Part, renumbering: Renumbering }

fn Part.merge(pieces: [Piece]) -> Part {
  var short = List<Source>(), long = List<(read LongWords, read Renumbering)>()
  for piece in pieces {
    lexicon = piece.source.short
    short.push(Source { words: lexicon.words, lexicon, renumbering: piece.renumbering })
    long.push((piece.source.long, piece.renumbering))
  }

  Part { short: lexicon_merge.merge(short), long: LongWords.merge(long) }
}
