// Finds the words of a text as 64-bit keys, which is many times faster than handling their bytes.
// A word is *short* if it's up to 8 ASCII letters and digits, or up to 12 letters, and then no
// other word has its key. The rest are *long*, and have to be kept with their spelling.
import masks
import ./words

part proofs/keys

// Keys are spread evenly over this range, and none is zero.
pub type Key = u64

// An odd factor, so multiplying by it loses nothing.
pub const golden_ratio: u64 = 0x9e37_79b9_7f4a_7c15
const inverse_ratio: u64 = 0xf1de_83e1_9937_733d  // Multiplying by this undoes it.

const block_size = 64
const group_size = 128
const room = group_size + block_size

// A character's code is 1 to 26 for a letter of either case, its ASCII for a digit, or one of
// these.
const gap: u8 = 0
const stand_in: u8 = 0x1f  // It keeps the place of words that were found by the full rule.
const beyond_ascii: u8 = 0x80

const stand_in_key: Key = u64(stand_in) *% golden_ratio

// The code of each Latin letter and common mark of punctuation, or `beyond_ascii` if it needs the
// full rule.
const latin_codes: List<u8> = List.filled_by(0x250, point => code_by_rule(point))
const punctuation_codes: List<u8> = List.filled_by(0x70, point => code_by_rule(0x2000 + point))

// Keeps its buffers from one text to the next.
pub type Splitter {
  codes: List<u8> = [],
  // Where each word of the current group starts, and the 16 codes from there.
  starts: [Int; room] = [0; room],
  heads: [u64; room] = [0; room],
  tails: [u64; room] = [0; room],
  keys: [Key; room] = [0; room],
  long_words: [u64; room / 64] = [0; room / 64],  // A bit for each long word or stand-in.
  spelling: List<u8> = [],
}

pub fn Splitter.new() -> Splitter { Splitter {} }

// Any number of consecutive short words, or one long one.
pub type Stretch = short([Key]) | long([u8])

// Passes on the words that `words.split` would find, in order.
pub inline fn Splitter.each_word(edit self, text: Str, visit: fn(Stretch)) {
  // The shortcuts would only slow down a text that's mostly in another script.
  unusual_bytes = @encode(text)
  is_mostly_ascii = unusual_bytes <= text.size / 2
  if not is_mostly_ascii {
    for word in words.split(text) { pass_on(word, visit) }
    return
  }

  others = if unusual_bytes > 0 { @encode_beyond_ascii(text) } else { [] }
  var at = 0, next_other = 0
  while at < text.size {
    (found, next) = @find_group(at, text.size)
    var done = 0
    for base in 0..found.ceil_div(64) {
      var left = @long_words[base]
      while left != 0 {
        position = 64 * base + masks.first_set_bit(left)
        left = masks.clear_first_set_bit(left)
        visit(:short(@keys[done..position]))
        done = position + 1
        if @keys[position] == stand_in_key {
          for word in others[next_other] { pass_on(word, visit) }
          next_other += 1
        } else {
          @spell(@starts[position])
          visit(:long(@spelling))
        }
      }
    }

    visit(:short(@keys[done..found]))
    at = next
  }
}

inline fn pass_on(word: Str, visit: fn(Stretch)) {
  if short_key(word) is some(key) { visit(:short([key])) } else { visit(:long(word.bytes)) }
}

// Fills `codes`, and returns how many are `beyond_ascii`.
simd fn Splitter.encode(edit self, text: Str) -> Int {
  size = text.size.round_up(block_size) + 16
  @codes.grow_to(size + block_size, gap)
  @codes[..text.size].copy_from(text)
  @codes[text.size..text.size + block_size + 16].fill(gap)

  var count = 0
  for at in 0..text.size by block_size {
    edit block = @codes[at..at + block_size]
    count += masks.bitmask_x64(lane => block[lane] >= beyond_ascii).count_ones()
    for edit byte in block { byte = code(byte) }
  }

  count
}

inline fn code(byte: u8) -> u8 {
  if (byte | 0x20) -% 'a' < 26 {
    byte & 0x1f
  } else if byte -% '0' < 10 {
    byte
  } else {
    byte & beyond_ascii
  }
}

// Replaces each `beyond_ascii` in `codes`. A run of characters that the tables don't cover becomes
// a `stand_in`. Returns the words of each such run.
simd fn Splitter.encode_beyond_ascii(edit self, text: Str) -> List<List<Text>> {
  var others = List<List<Text>>()
  for base in 0..text.size by block_size {
    loop {
      block = @codes[base..base + block_size]
      left = masks.bitmask_x64(lane => block[lane] >= beyond_ascii)
      if left == 0 { break }
      at = base + masks.first_set_bit(left)
      if replace_character(edit @codes, text, at) { continue }

      var start = at, end = at
      while start > 0 and code(text[start - 1]) != gap { start -= 1 }
      while end < text.size and code(text[end]) != gap { end += 1 }
      @codes[start..end].fill(gap)
      @codes[start] = stand_in
      others.push(words.split(text[start..end]))
    }
  }

  others
}

// Returns false if the character at `at` isn't in the tables, or is deep inside a long word.
fn replace_character(edit codes: [u8], text: Str, at: Int) -> Bool {
  (character, size) = text.bytes.decode_char(at) else panic("characters are replaced whole")
  point = Int(character)
  replacement = latin_codes.get(point) else punctuation_codes.get(point - 0x2000) else beyond_ascii
  if replacement == beyond_ascii { return false }
  if replacement == gap {
    for offset in 0..size { codes[at + offset] = gap }
    return true
  }

  // One code takes the place of several bytes, so the start of the word moves up to meet it.
  var from = at, to = at + size - 1
  codes[to] = replacement
  while from > 0 and codes[from - 1] != gap {
    if at - from > 32 { return false }
    (from, to) = (from - 1, to - 1)
    codes[to] = codes[from]
  }

  for stale in from..to { codes[stale] = gap }
  true
}

fn code_by_rule(point: Int) -> u8 {
  character = Char.of(u32(point)) else return beyond_ascii
  match words.split("a{character}b") {
    ["a", "b"] => gap
    [word] if word.size == 3 and word[1].is_letter() => code(word[1])
    else => beyond_ascii
  }
}

// Sets `keys` for the next group of words, with zero for a long one. Returns how many there are,
// and where the next group begins.
simd fn Splitter.find_group(edit self, start: Int, end: Int) -> (Int, Int) {
  var count = 0, base = start, carry = u64(start > 0 and @codes[start - 1] != gap)
  while base < end and count < group_size {
    block = @codes[base..base + block_size + 16]
    inside = masks.bitmask_x64(lane => block[lane] != gap)
    var starts = inside & ~((inside <<% 1) | carry), next = count
    count += starts.count_ones()
    carry = inside >> 63

    // Taking 12 words at a time, even if there are fewer, avoids a branch that's hard to predict.
    while next < count {
      for lane in 0..12 {
        offset = masks.first_set_bit(starts)
        starts = masks.clear_first_set_bit(starts)
        @starts[next + lane] = base + offset
        @heads[next + lane] = block.load_le64(offset)
        @tails[next + lane] = block.load_le64(offset + 8)
      }

      next += 12
    }

    base += block_size
  }

  for first in 0..count by 8 {
    var row = [u64(0); 8]
    for lane in 0..8 {
      row[lane] = key_of(@heads[first + lane], @tails[first + lane])
    }

    for lane in 0..8 { @keys[first + lane] = row[lane] }
  }

  for first in 0..count by 64 {
    keyless =
      masks.bitmask_x64(lane => (@keys[first + lane] == 0) | (@keys[first + lane] == stand_in_key))
    @long_words[first / 64] = keyless & (u64.max_value() >> max(first + 64 - count, 0))
  }

  (count, base)
}

// Takes the 16 codes from the start of a word, and returns its key, or zero if it's long.
inline fn key_of(first: u64, second: u64) -> Key {
  claim if is_one_word(first, second) { result == pack(first, second) *% golden_ratio }

  head = first & before_gap(first)
  tail = if gaps(first) == 0 { second & before_gap(second) } else { 0 }
  prove if is_one_word(first, second) { head == first and tail == second } by bits
  pack(head, tail) *% golden_ratio
}

// A letter needs only five bits, so four more fit in the spare bits of the first eight.
inline fn pack(head: u64, tail: u64) -> u64 {
  claim if are_codes(head | tail) and result != 0 { head_of(result) == head } by bits
  claim if are_codes(head | tail) and result != 0 { tail_of(result) == tail } by bits

  spread = ((tail & 0x0707_0707) <<% 5) | ((tail & 0x1818_1818) <<% 34) | (1 << 63)
  misfits = (tail & ~0x1f1f_1f1f) | (head & 0x2020_2020_2020_2020)
  if tail == 0 { head } else if misfits == 0 { head | spread } else { 0 }
}

// The lowest bit that's set is the top bit of the first gap.
inline fn gaps(codes: u64) -> u64 { (codes -% 0x0101_0101_0101_0101) & 0x8080_8080_8080_8080 }

inline fn before_gap(codes: u64) -> u64 { gaps(codes) ^ (gaps(codes) -% 1) }

simd fn Splitter.spell(edit self, start: Int) {
  @spelling.clear()
  var at = start
  loop {
    var letters = [gap; 16]
    block = @codes[at..at + 16]
    for lane in 0..16 {
      letters[lane] = if block[lane] <= 26 { block[lane] | 0x60 } else { block[lane] }
    }

    @spelling.extend(letters)
    gaps = masks.bitmask_x16(lane => block[lane] == gap)
    if gaps != 0 {
      return @spelling.truncate(at - start + gaps.trailing_zeros())
    }

    at += 16
  }
}

// Returns the key of a word that's already folded, or none if it's long.
pub fn short_key(word: [u8]) -> Key? {
  claim if result is some(key) { is_key_of(word, key) }

  if word.size > 12 { return none }
  var codes = [gap; 16]
  for at, byte in word {
    invariant every place in 0..16 { codes[place] == code_at(word[..at], place) }
    invariant every earlier in word[..at] { earlier is 'a'..='z' | '0'..='9' }

    if byte is not 'a'..='z' | '0'..='9' { return none }
    codes[at] = code(byte)
  }

  prove codes.load_le64(0) == eight_codes(word, 0) and codes.load_le64(8) == eight_codes(word, 8)
  proof codes_are_one_word(word)
  key = key_of(codes.load_le64(0), codes.load_le64(8))
  if key == 0 { none } else { key }
}

// Takes a short word's key, and returns that of its first `size` characters, or of all if it has
// fewer.
pub inline fn truncate(key: Key, size: Size) -> Key {
  packed = key *% inverse_ratio
  spare_bits = 0xe0e0_e0e0_e0e0_e0e0 *% (packed >> 63)
  (head, spread) = (packed & ~spare_bits, packed & spare_bits)
  tail = ((spread >> 5) & 0x0707_0707) | ((spread >> 34) & 0x1818_1818)
  pack(first_codes(head, size), first_codes(tail, size - 8)) *% golden_ratio
}

// Whether a short word begins with another, which has `size` characters.
pub inline fn starts_with(key: Key, prefix: Key, size: Size) -> Bool {
  // The low five bits of each code rule nearly every word out, and need no unpacking.
  differences = (key *% inverse_ratio) ^ (prefix *% inverse_ratio)
  (differences & first_codes(0x1f1f_1f1f_1f1f_1f1f, size)) == 0 and truncate(key, size) == prefix
}

inline fn first_codes(codes: u64, count: Int) -> u64 {
  if count >= 8 {
    codes
  } else if count <= 0 {
    0
  } else {
    codes & ~(u64.max_value() <<% (8 * count))
  }
}

pub proof fn different_short_words_have_different_keys(word: [u8], other: [u8]) {
  claim if short_key(word) is some(key) and short_key(other) == key { word == other }

  if short_key(word) is some(key) and short_key(other) == key {
    mixing_loses_nothing(
      pack(eight_codes(word, 0), eight_codes(word, 8)),
      pack(eight_codes(other, 0), eight_codes(other, 8)),
    )
    codes_are_one_word(word)
    codes_are_one_word(other)
    prove every at in 0..16 { code_at(word, at) == code_at(other, at) }
    prove every at in 0..13 { word.get(at) == other.get(at) }
  }
}
