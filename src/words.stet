// The rule for what's indexed and searched for. A word is a run of letters, digits and combining
// marks, in one case and without accents. keys.stet has the shortcuts for common text.
import text_search
import unicode

// Returns the words of `text`, in order.
pub fn split(text: Str) -> List<Text> {
  // Folding comes first, since it turns some letters into apostrophes.
  unicode
    .split_where(fold(text), c => not is_in_word(c))
    .filter_map(word => if word.is_empty() { none } else { Text(word) })
}

// `text_search.fold` needs composed text, and knows the case of only the commoner letters.
fn fold(text: Str) -> Text {
  unicode.fold_full(text_search.fold(unicode.nfc(without_ignored(text))))
}

pub fn without_ignored(text: Str) -> Text { unicode.split_where(text, is_ignored).join("") }

// Of the characters that can't be seen, the zero-width space and non-joiner end a word.
fn is_ignored(c: Char) -> Bool {
  unicode.is_default_ignorable(c) and c is not '\u{200b}' | '\u{200c}'
}

fn is_in_word(c: Char) -> Bool {
  unicode.is_letter(c) or unicode.category(c) is :decimal_number | :nonspacing_mark | :spacing_mark
}
