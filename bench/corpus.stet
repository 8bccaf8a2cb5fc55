// Made-up evidence whose words are about as unevenly common as those of real text.
import random { Rng }

const vocabulary_size = 100_000

// A card is a stretch of one of two long texts, so that making it costs only a copy.
pub type Corpus { vocabulary: List<Text>, plain: Prose, typeset: Prose }

type Prose { text: Text = "", word_starts: List<u32> = [] }

pub fn Corpus.new() -> Corpus {
  var rng = random.new(1)
  vocabulary = List.filled_by(vocabulary_size, rank => any_spelling(edit rng, rank))
  plain = Prose.new(vocabulary, edit rng, 2_000_000, is_typeset: false)
  typeset = Prose.new(vocabulary, edit rng, 1_000_000, is_typeset: true)
  Corpus { vocabulary, plain, typeset }
}

// Where an importer has read to in each of the texts, in words.
pub data Bookmark { plain: Int, typeset: Int }

pub fn Corpus.any_bookmark(self, edit rng: Rng) -> Bookmark {
  Bookmark {
    plain: rng.below(@plain.word_starts.size),
    typeset: rng.below(@typeset.word_starts.size),
  }
}

// Returns 30 to 300 words, about 100 on average. A third of the cards aren't all ASCII.
pub fn Corpus.next_card(self, edit bookmark: Bookmark, edit rng: Rng) -> Str {
  from self

  size = 30 + min(rng.below(271), min(rng.below(271), rng.below(271)))
  if rng.below(3) == 0 {
    @typeset.read_on(edit bookmark.typeset, size)
  } else {
    @plain.read_on(edit bookmark.plain, size)
  }
}

fn Prose.read_on(self, edit at: Int, size: Int) -> Str {
  from self

  if at + size >= @word_starts.size { at = 0 }
  at += size
  @text[@word_starts[at - size]..@word_starts[at]]
}

// Rank 0 is the commonest.
pub fn Corpus.word(self, rank: Int) -> Str { @vocabulary[rank] }

// Returns one to four words, common and rare.
pub fn Corpus.query(self, edit rng: Rng) -> Text {
  List.filled_by(1 + rng.below(4), _ => @vocabulary[any_rank(edit rng)]).join(" ")
}

// Rarer words are longer, from 2 letters up to 13.
fn any_spelling(edit rng: Rng, rank: Int) -> Text {
  var word = ""
  for _ in 0..2 + u64(rank).bit_width() / 3 + rng.below(1 + u64(rank).bit_width() * 2 / 5) {
    word.push_char(Char(u8('a' + rng.below(26))))
  }

  word
}

// By Zipf's law, a word's chance is inversely proportional to its rank.
fn any_rank(edit rng: Rng) -> Int {
  F64(vocabulary_size).pow(rng.float()).to_int_clamped(1, vocabulary_size) - 1
}

fn Prose.new(vocabulary: [Text], edit rng: Rng, word_count: Int, is_typeset: Bool) -> Prose {
  var prose = Prose {}, starts_sentence = true
  for _ in 0..word_count {
    var word = copy vocabulary[any_rank(edit rng)]
    if starts_sentence or rng.below(30) == 0 { word = word[..1].upper_ascii() + word[1..] }
    if is_typeset and rng.below(25) == 0 { word = typeset(word, edit rng) }
    starts_sentence = rng.below(15) == 0
    prose.word_starts.push(u32(prose.text.size))
    prose.text.add(word)
    prose.text.add(if starts_sentence { ". " } else if rng.below(12) == 0 { ", " } else { " " })
  }

  prose
}

fn typeset(word: Str, edit rng: Rng) -> Text {
  match rng.below(4) {
    0 => "“{word}”"
    1 => "{word}’s"
    2 => "{word} —"
    else => word.replace("e", "é").replace("u", "ü").replace("n", "ñ")
  }
}
