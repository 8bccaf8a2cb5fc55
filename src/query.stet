// A query's words, in the form that they're looked up by.
import ./keys { Key, Splitter }
import ./long_words

// A long word has its hash as the key.
pub type Term = short(Key) | long(Key, List<u8>)

pub fn terms(query: Str) -> List<Term> {
  var splitter = Splitter.new(), short = List<Key>(), long = List<Term>()
  splitter.each_word(
    query,
    group => short.extend(group),
    word => long.push(:long(long_words.hash(word), copy word)),
  )

  short.map(key => Term.short(key)) + long
}
