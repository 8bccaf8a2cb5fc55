// A query's words, in the form that they're looked up by.
import ./keys { Key }
import ./long_words
import ./words

// A long word has its hash as the key.
pub type SearchWord = short(Key) | long(Key, List<u8>)

const word_bytes = ascii_set_where(c => c is 'a'..='z' | '0'..='9')

// A query is too short to pay for setting up a Splitter.
pub fn search_words(query: Str) -> List<SearchWord> {
  if not query.is_ascii() { return words.split(query).map(word => search_word(word)) }

  lowered = query.bytes.lower_ascii()
  var found = List<SearchWord>(), start = 0
  while start < lowered.size {
    end = lowered.skip(start, word_bytes)
    if end > start { found.push(search_word(lowered[start..end])) }
    start = end + 1
  }

  found
}

pub fn search_word(word: [u8]) -> SearchWord {
  if keys.short_key(word) is some(key) {
    :short(key)
  } else {
    :long(long_words.hash(word), copy word)
  }
}
