// A segment's word index. It's in parts of 65,536 documents, so that a list needs only two bytes
// for each.
import ./inversion
import ./lexicon { Lexicon, Place, Row, most_documents }
import ./lexicon_merge { Source }
import ./long_words { LongWords }
import ./query { Term }
import ./renumbering { Renumbering }

// A document's position in its segment.
pub type Slot = u32

pub const no_slot: Slot = 0xffff_ffff

pub type Postings { pub readonly parts: List<Part> }

pub type Part { short: Lexicon, long: LongWords }

// Returns none if no document has the word.
pub inline fn Part.row(self, term: Term) -> Row? {
  from self

  match term {
    :short(key) => @short.row(@short.words[try @short.find(key)].value)
    :long(hash, word) => @long.lexicon.row(@long.lexicon.words[try @long.find(word, hash)].value)
  }
}

// Starts loading what `row` will read.
pub inline fn Part.prefetch(self, term: Term) {
  match term {
    :short(key) => @short.prefetch(key)
    :long(hash, _) => @long.lexicon.prefetch(hash)
  }
}

// Indexes the texts, each of which gets its position as its slot.
pub fn Postings.of(texts: [Str]) -> Postings {
  var groups = List<Postings>(), slots = List<List<Slot>>(), start = 0
  while start < texts.size {
    size = inversion.next_group_size(texts[start..])
    (short, long) = inversion.invert(texts[start..start + size])
    group = Postings { parts: [Part { short, long }] }
    if size == texts.size { return group }
    groups.push(group)
    slots.push(List.filled_by(size, at => Slot(start + at)))
    start += size
  }

  var inputs = List<read Postings>()
  for group in groups { inputs.push(group) }
  Postings.merge(inputs, slots)
}

// Joins word indexes without reading any text. `new_slots` has a list for each input, which says
// where each of its documents goes, or has `no_slot` to leave it out. No slot may be left empty.
pub fn Postings.merge(inputs: [read Postings], new_slots: [List<Slot>]) -> Postings {
  var pieces = List<List<Piece>>()
  for at, input in inputs {
    for number, source in input.parts {
      // The documents may finish one part of the result and begin the next.
      slots = new_slots[at].chunk_up_to(number, most_documents)
      for target in parts_reached(slots) {
        renumbering = Renumbering.new(slots.size, place => {
          slot = slots[place]
          if (slot != no_slot) & (slot / most_documents == target) {
            Place.wrap(slot)
          } else {
            none
          }
        })

        while pieces.size <= target { pieces.push([]) }
        pieces[target].push(Piece { source, renumbering })
      }
    }
  }

  Postings { parts: pieces.map(each_part => Part.merge(each_part)) }
}

simd fn parts_reached(slots: [Slot]) -> List<Int> {
  var lowest = no_slot, past_highest: Slot = 0
  for slot in slots {
    (lowest, past_highest) = (min(lowest, slot), max(past_highest, slot +% 1))
  }

  first = Int(lowest) / most_documents
  List.filled_by(max(Int(past_highest).ceil_div(most_documents) - first, 0), step => first + step)
}

type Piece { source: read Part, renumbering: Renumbering }

fn Part.merge(pieces: [Piece]) -> Part {
  var short = List<Source>(), long = List<(read LongWords, read Renumbering)>()
  for piece in pieces {
    lexicon = piece.source.short
    short.push(Source { words: lexicon.words, lexicon, renumbering: piece.renumbering })
    long.push((piece.source.long, piece.renumbering))
  }

  Part { short: lexicon_merge.merge(short), long: LongWords.merge(long) }
}
