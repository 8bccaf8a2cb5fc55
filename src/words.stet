// The rule for what's indexed and searched for. A word is a run of letters, digits and combining
// marks, in one case and style, without accents. keys.stet has the shortcuts for common text.
import text_search
import unicode

// Returns the words of `text`, in order.
pub fn split(text: Str) -> List<Text> {
  // Folding comes first, since it turns some letters into apostrophes.
  unicode
    .split_where(fold(text), c => not is_in_word(c))
    .filter_map(word => if word.is_empty() { none } else { Text(word) })
}

// `text_search.fold` needs composed text, and knows the case of only the commoner letters.
fn fold(text: Str) -> Text {
  var plain = ""
  plain.reserve(text.size)
  for c in text.chars {
    if is_ignored(c) { continue }
    if is_styled(c) { plain.add(unicode.nfkc("{c}")) } else { plain.push_char(c) }
  }

  unicode.fold_full(text_search.fold(unicode.nfc(plain)))
}

// Whether it's a subscript digit, or in a mathematical style. NFKC of a whole text would also join
// a footnote's number, or ™, to the word before it.
fn is_styled(c: Char) -> Bool {
  match c {
    '₀'..='₉' | '\u{1d400}'..='\u{1d7ff}' | '\u{1ee00}'..='\u{1eeff}' => true
    // Some of the letters, such as ℎ and ℝ, are scattered among other symbols.
    '\u{2102}' | '\u{210a}'..='\u{2134}' | '\u{213c}'..='\u{2149}' => unicode.is_letter(c)
    else => false
  }
}

pub fn without_ignored(text: Str) -> Text { unicode.split_where(text, is_ignored).join("") }

// Of the characters that can't be seen, the zero-width space and non-joiner end a word.
fn is_ignored(c: Char) -> Bool {
  unicode.is_default_ignorable(c) and c is not '\u{200b}' | '\u{200c}'
}

fn is_in_word(c: Char) -> Bool {
  if c is 'ʾ' | 'ʿ' { return false }  // These letters count as apostrophes, but don't fold to one.
  unicode.is_letter(c) or unicode.category(c) is :decimal_number | :nonspacing_mark | :spacing_mark
}
