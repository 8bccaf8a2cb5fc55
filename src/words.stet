// Splits text into the words that are indexed and searched for. A word is a run of letters, digits
// and combining marks, in lower case and without accents.
import text_search
import unicode

// Keeps its buffer from one text to the next, so that ASCII words cost no allocation.
pub type Splitter { lowered: List<u8> = [] }

pub fn Splitter.new() -> Splitter { Splitter {} }

// Calls `visit` with each word of `text`, in order.
pub fn Splitter.each_word(edit self, text: Str, visit: fn([u8])) {
  @lowered.clear()
  @lowered.extend(text)
  for edit byte in @lowered { byte = byte.lower_ascii() }

  var at = 0
  while at < @lowered.size {
    start = at
    while at < @lowered.size and may_be_in_word(@lowered[at]) { at += 1 }
    run = @lowered[start..at]
    at += 1
    if not run.is_ascii() {
      for word in unicode_words(text[start..start + run.size]) { visit(word) }
    } else if not run.is_empty() {
      visit(run)
    }
  }
}

// Returns the words of `text`, in order.
pub fn split(text: Str) -> List<List<u8>> {
  var splitter = Splitter.new(), found = List<List<u8>>()
  splitter.each_word(text, word => found.push(copy word))
  found
}

fn may_be_in_word(byte: u8) -> Bool { byte is 'a'..='z' | '0'..='9' | 0x80..=0xff }

fn unicode_words(text: Str) -> List<Text> {
  unicode
    .split_where(text, c => not is_in_word(c))
    .map(word => text_search.fold(word))
    .into_filtered(word => not word.is_empty())
}

fn is_in_word(c: Char) -> Bool {
  unicode.is_letter(c) or unicode.category(c) is :decimal_number | :nonspacing_mark | :spacing_mark
}
