// The rule for what's indexed and searched for. A word is a run of letters, digits and combining
// marks, in lower case and without accents. keys.stet has the shortcuts for common text.
import text_search
import unicode

// Returns the words of `text`, in order.
pub fn split(text: Str) -> List<Text> {
  unicode
    .split_where(text, c => not is_in_word(c))
    .map(word => text_search.fold(word))
    .into_filtered(word => not word.is_empty())
}

pub fn is_in_word(c: Char) -> Bool {
  unicode.is_letter(c) or unicode.category(c) is :decimal_number | :nonspacing_mark | :spacing_mark
}
