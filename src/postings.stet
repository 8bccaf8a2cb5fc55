// A segment's word index. It's in parts of 65,536 documents, so that a list needs only two bytes
// for each.
import ./buckets { Buckets }
import ./inversion
import ./lexicon { Lexicon, Place, documents_per_part }
import ./lexicon_merge { Source }
import ./long_words { LongWords }
import ./mentions { Mentions }
import ./renumbering { Renumbering }

// A document's position in its segment.
pub type Slot = u32

pub const no_slot: Slot = 0xffff_ffff

pub type Postings {
  pub readonly parts: List<Part>,
  pub readonly lengths: List<Size>,  // How many words each document has, by slot.
}

pub data Part { short: ShortWords, long: LongWords }
pub type ShortWords = few(Buckets) | many(Lexicon)

// More text than this isn't indexed at once, since it would outgrow the processor's cache.
const most_bytes = 1 << 20

fn ShortWords.of(size: Size, mentions: Mentions) -> ShortWords {
  if buckets.suit(size, mentions) {
    :few(Buckets.of(size, mentions))
  } else {
    :many(inversion.invert(size, mentions))
  }
}

// Indexes the texts, each of which gets its position as its slot.
pub fn Postings.of(texts: [Str]) -> Postings {
  var groups = List<Postings>(), slots = List<List<Slot>>(), start = 0
  while start < texts.size {
    size = next_group_size(texts[start..])
    (short, long, lengths) = mentions.of_texts(texts[start..start + size])
    group = Postings { parts: [Part { short: ShortWords.of(size, short), long }], lengths }
    if size == texts.size { return group }
    groups.push(group)
    slots.push(List.filled_by(size, at => Slot(start + at)))
    start += size
  }

  var inputs = List<read Postings>()
  for group in groups { inputs.push(group) }
  Postings.merge(inputs, slots)
}

fn next_group_size(texts: [Str]) -> Size {
  var bytes = 0
  for at, text in texts {
    bytes += text.size
    if at == inversion.most_at_once or (at > 0 and bytes > most_bytes) { return at }
  }

  texts.size
}

// Joins word indexes without reading any text. `new_slots` has a list for each input, which says
// where each of its documents goes, or has `no_slot` to leave it out. No slot may be left empty.
pub fn Postings.merge(inputs: [read Postings], new_slots: [List<Slot>]) -> Postings {
  var pieces = List<List<Piece>>()
  for at, input in inputs {
    for number, source in input.parts {
      // The documents may finish one part of the result and begin the next.
      slots = new_slots[at].chunk_up_to(number, documents_per_part)
      for target in parts_reached(slots) {
        renumbering = Renumbering.new(slots.size, place => {
          slot = slots[place]
          if (slot != no_slot) & (slot / documents_per_part == target) {
            Place(slot % documents_per_part)
          } else {
            none
          }
        })

        while pieces.size <= target { pieces.push([]) }
        pieces[target].push(Piece { source, renumbering })
      }
    }
  }

  size = pieces.sum(each_part => each_part.sum(piece => piece.renumbering.kept_count))
  Postings {
    parts: pieces.map(each_part => Part.merge(each_part)),
    lengths: merge_lengths(inputs, new_slots, size),
  }
}

fn merge_lengths(inputs: [read Postings], new_slots: [List<Slot>], size: Size) -> List<Size> {
  var lengths = List.filled(size, Size(0))
  for at, input in inputs {
    for slot, new_slot in new_slots[at] {
      if new_slot != no_slot { lengths[new_slot] = input.lengths[slot] }
    }
  }

  lengths
}

simd fn parts_reached(slots: [Slot]) -> List<Int> {
  // One past `no_slot` wraps to zero, so it counts for neither.
  var lowest = no_slot, past_highest: Slot = 0
  for slot in slots {
    (lowest, past_highest) = (min(lowest, slot), max(past_highest, slot +% 1))
  }

  first = Int(lowest) / documents_per_part
  List.filled_by(
    max(Int(past_highest).ceil_div(documents_per_part) - first, 0),
    step => first + step,
  )
}

type Piece { source: read Part, renumbering: Renumbering }

fn Part.merge(pieces: [Piece]) -> Part {
  var long = List<(read LongWords, read Renumbering)>()
  for piece in pieces { long.push((piece.source.long, piece.renumbering)) }
  Part {
    short: merge_buckets(pieces) else :many(merge_lexicons(pieces)),
    long: LongWords.merge(long),
  }
}

// Returns none unless every piece has buckets, and they're few enough to index at once.
fn merge_buckets(pieces: [Piece]) -> ShortWords? {
  var size = 0, count = 0
  for piece in pieces {
    :few(source) = piece.source.short else return none
    size += piece.renumbering.kept_count
    count += source.mentions.keys.size
  }

  if size > inversion.most_at_once or count > most_bytes / 6 { return none }
  var all = Mentions.with_room(count)
  for piece in pieces {
    if piece.source.short is :few(source) { all.add(source.mentions, piece.renumbering) }
  }

  ShortWords.of(size, all)
}

fn merge_lexicons(pieces: [Piece]) -> Lexicon {
  inverted = pieces.map(piece => match piece.source.short {
    :few(source) => inversion.invert(source.size, source.mentions)
    :many(_) => Lexicon { size: 0 }
  })

  var sources = List<Source>()
  for at, piece in pieces {
    lexicon = if piece.source.short is :many(own) { own } else { inverted[at] }
    sources.push(Source { words: lexicon.words, lexicon, renumbering: piece.renumbering })
  }

  lexicon_merge.merge(sources)
}

// A document's length, for any number.
pub spec fn Postings.length_at(self, slot: Int) -> Int { @lengths.get(slot) else 0 }
