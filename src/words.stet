// Splits text into the words that are indexed and searched for. A word is a run of letters, digits
// and combining marks, in lower case and without accents.
import masks
import text_search
import unicode

// Keeps its buffer from one text to the next, so that ASCII words cost no allocation.
pub type Splitter { lowered: List<u8> = [] }

pub fn Splitter.new() -> Splitter { Splitter {} }

// Calls `visit` with each word of `text`, in order.
pub simd fn Splitter.each_word(edit self, text: Str, visit: fn([u8])) {
  @lowered.clear()
  @lowered.extend(text)
  @lowered.grow_to((text.size + 1).round_up(64), 0)  // At least one zero follows the last word.
  for edit byte in @lowered { byte = byte.lower_ascii() }

  // Words are found from a mask of 64 bytes at a time. A loop over bytes would mispredict the end
  // of each word.
  is_all_ascii = text.is_ascii()
  var carry: u64 = 0, start = 0
  for base in 0..@lowered.size by 64 {
    block = @lowered[base..base + 64]
    inside = masks.bitmask_x64(lane => may_be_in_word(block[lane]))
    after_inside = (inside <<% 1) | carry
    var starts = inside & ~after_inside, ends = after_inside & ~inside, is_open = carry == 1
    while ends != 0 {
      if not is_open { start = base + take_first(edit starts) }
      is_open = false
      end = base + take_first(edit ends)
      if is_all_ascii or @lowered[start..end].is_ascii() {
        visit(@lowered[start..end])
      } else {
        for word in unicode_words(text[start..end]) { visit(word) }
      }
    }

    if starts != 0 { start = base + take_first(edit starts) }
    carry = inside >> 63
  }
}

inline fn take_first(edit mask: u64) -> Int {
  position = masks.first_set_bit(mask)
  mask = masks.clear_first_set_bit(mask)
  position
}

// Returns the words of `text`, in order.
pub fn split(text: Str) -> List<List<u8>> {
  var splitter = Splitter.new(), found = List<List<u8>>()
  splitter.each_word(text, word => found.push(copy word))
  found
}

fn may_be_in_word(byte: u8) -> Bool { byte is 'a'..='z' | '0'..='9' | 0x80..=0xff }

fn unicode_words(text: Str) -> List<Text> {
  unicode
    .split_where(text, c => not is_in_word(c))
    .map(word => text_search.fold(word))
    .into_filtered(word => not word.is_empty())
}

fn is_in_word(c: Char) -> Bool {
  unicode.is_letter(c) or unicode.category(c) is :decimal_number | :nonspacing_mark | :spacing_mark
}
