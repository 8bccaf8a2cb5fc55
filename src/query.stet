// A query's words, in the form that they're looked up by.
import ./keys { Key }
import ./long_words
import ./words

// A long word has its hash as the key.
pub type Term = short(Key) | long(Key, List<u8>)

const word_bytes = ascii_set_where(c => c is 'a'..='z' | '0'..='9')

// A query is too short to pay for setting up a Splitter.
pub fn terms(query: Str) -> List<Term> {
  if not query.is_ascii() { return words.split(query).map(word => term(word)) }

  lowered = query.bytes.lower_ascii()
  var found = List<Term>(), start = 0
  while start < lowered.size {
    end = lowered.skip(start, word_bytes)
    if end > start { found.push(term(lowered[start..end])) }
    start = end + 1
  }

  found
}

pub fn term(word: [u8]) -> Term {
  if keys.short_key(word) is some(key) {
    :short(key)
  } else {
    :long(long_words.hash(word), copy word)
  }
}
