// A lexicon of the words that don't fit in a key. The top half of such a word's key is a hash of
// its spelling, and the rest counts the words before it in the lexicon that have the same hash.
import ./keyed { Keyed }
import ./keys { Key }
import ./lexicon { Lexicon, Row }
import ./lexicon_merge { Source }
import ./renumbering { Renumbering }
import ./rows { Rows }

pub type LongWords { pub readonly lexicon: Lexicon, spellings: Rows<u8> }

const hash_bits: u64 = 0xffff_ffff_0000_0000

pub fn hash(word: [u8]) -> Key {
  var state = u64(word.size)
  for chunk in word.chunks(8) {
    state = (state.rotate_left(29) ^ chunk.load_le64_padded()) *% keys.golden_ratio
  }

  (state & hash_bits) | (1 << 32)  // No key is zero.
}

// Takes each use of a word, in order of place.
pub fn LongWords.of(size: Size, spellings: Rows<u8>, places: [Int]) -> LongWords {
  var mentions =
    List.filled_by(places.size, at => Keyed { key: hash(spellings.row(at)), value: at })
  keyed.sort(edit mentions)
  finish_keys(edit mentions, at => spellings.row(at))
  placed = mentions.map(mention => Keyed { key: mention.key, value: places[mention.value] })
  LongWords.spelled(Lexicon.of_mentions(size, placed), mentions, at => spellings.row(at))
}

pub fn LongWords.find(self, word: [u8], word_hash: Key) -> Row? {
  from self

  words = @lexicon.words
  first = @lexicon.position(word_hash)
  for at in first..words.size {
    if (words[at].key & hash_bits) != word_hash { break }
    if @spellings.row(at) == word { return @lexicon.row(words[at].value) }
  }

  none
}

// Calls `visit` with the row of each word that begins with the prefix.
pub fn LongWords.each_starting_with(self, prefix: [u8], visit: fn(Row)) {
  for at, word in @lexicon.words {
    if @spellings.row(at).starts_with(prefix) { visit(@lexicon.row(word.value)) }
  }
}

pub fn LongWords.merge(inputs: [(read LongWords, read Renumbering)]) -> LongWords {
  var words = List<Keyed>(), spellings = List<[u8]>(), starts: List<Int> = [0]
  total = inputs.sum(((input, _)) => input.lexicon.words.size)
  words.reserve_exact(total)
  spellings.reserve_exact(total)
  for (input, _) in inputs {
    words.extend(input.lexicon.words)
    for at in 0..input.lexicon.words.size { spellings.push(input.spellings.row(at)) }
    starts.push(words.size)
  }

  // The inputs first have to agree on each word's key.
  var mentions = List.filled_by(total, at => Keyed { key: words[at].key & hash_bits, value: at })
  var bounds = copy starts, spare = List<Keyed>()
  keyed.merge_runs(edit mentions, edit bounds, edit spare)
  finish_keys(edit mentions, at => spellings[at])
  for mention in mentions { words[mention.value].key = mention.key }

  sources = List.filled_by(inputs.size, at => Source {
    words: words[starts[at]..starts[at + 1]],
    lexicon: inputs[at].0.lexicon,
    renumbering: inputs[at].1,
  })

  LongWords.spelled(lexicon_merge.merge(sources), mentions, at => spellings[at])
}

// Takes mentions in order of hash, and gives different keys to different words that share one.
fn finish_keys(edit mentions: [Keyed], spelling: fn(Int) -> [u8]) {
  var start = 0
  while start < mentions.size {
    first = mentions[start]
    var end = start + 1, is_one_word = true
    while end < mentions.size and mentions[end].key == first.key {
      is_one_word = is_one_word and spelling(mentions[end].value) == spelling(first.value)
      end += 1
    }

    if not is_one_word {
      mentions[start..end].sort_by(mention => spelling(mention.value))
      for at in start + 1..end {
        is_new = spelling(mentions[at].value) != spelling(mentions[at - 1].value)
        mentions[at].key = mentions[at - 1].key + u64(is_new)
      }
    }

    start = end
  }
}

fn LongWords.spelled(
  take lexicon: Lexicon,
  mentions: [Keyed],
  spelling: fn(Int) -> [u8],
) -> LongWords {
  var spellings = Rows<u8> {}, next = 0, last_key: Key = 0
  spellings.bounds.reserve_exact(lexicon.words.size)
  for edit word in lexicon.words {
    while mentions[next].key != word.key { next += 1 }
    spellings.push(spelling(mentions[next].value))

    // A word with the same hash may have been dropped.
    word.key = max(word.key & hash_bits, last_key + 1)
    last_key = word.key
  }

  spellings.items.shrink_to_fit()
  LongWords { lexicon, spellings }
}
