// Made-up evidence whose words are about as unevenly common as those of real text.
import random { Rng }

const vocabulary_size = 100_000

pub type Corpus { vocabulary: List<Text> }

// Rarer words are longer, from 2 letters up to 13.
pub fn Corpus.new() -> Corpus {
  var rng = random.new(1)
  vocabulary = List.filled_by(vocabulary_size, rank => {
    var word = ""
    for _ in 0..2 + u64(rank).bit_width() / 3 + rng.below(1 + u64(rank).bit_width() * 2 / 5) {
      word.push_char(Char(u8('a' + rng.below(26))))
    }

    word
  })

  Corpus { vocabulary }
}

// By Zipf's law, a word's chance is inversely proportional to its rank.
pub fn Corpus.text(self, edit rng: Rng, word_count: Int) -> Text {
  var text = ""
  for _ in 0..word_count {
    rank = F64(vocabulary_size).pow(rng.float()).to_int_clamped(1, vocabulary_size)
    text.add("{@vocabulary[rank - 1]} ")
  }

  text
}
