// Why a short word can be read back from its key.
part of keys

spec fn is_key_of(word: [u8], key: Key) -> Bool {
  (first, second) = (eight_codes(word, 0), eight_codes(word, 8))
  word.size <= 12
    and (every byte in word { byte is 'a'..='z' | '0'..='9' })
    and is_one_word(first, second)
    and key == key_of(first, second)
    and key != 0
}

spec fn code_at(word: [u8], at: Int) -> u8 {
  if word.get(at) is some(byte) { code(byte) } else { gap }
}

spec fn eight_codes(word: [u8], at: Int) -> u64 {
  joined(code_at(word, at), code_at(word, at + 1), code_at(word, at + 2), code_at(word, at + 3))
    | (joined(
      code_at(word, at + 4),
      code_at(word, at + 5),
      code_at(word, at + 6),
      code_at(word, at + 7),
    ) <<% 32)
}

spec fn joined(a: u8, b: u8, c: u8, d: u8) -> u64 {
  u64(a) | (u64(b) <<% 8) | (u64(c) <<% 16) | (u64(d) <<% 24)
}

spec fn byte_of(first: u64, second: u64, at: Int) -> u64 {
  ((if at < 8 { first } else { second }) >> (8 * (at & 7))) & 0xff
}

// Whether these are 16 codes with only gaps after the first gap.
spec fn is_one_word(first: u64, second: u64) -> Bool {
  are_codes(first | second) and every at in 0..15 {
    byte_of(first, second, at) != 0 or byte_of(first, second, at + 1) == 0
  }
}

spec fn are_codes(bytes: u64) -> Bool { (bytes & 0xc0c0_c0c0_c0c0_c0c0) == 0 }

// These two undo `pack`.
spec fn head_of(packed: u64) -> u64 {
  if (packed >> 63) == 0 { packed } else { packed & 0x1f1f_1f1f_1f1f_1f1f }
}

spec fn tail_of(packed: u64) -> u64 {
  if (packed >> 63) == 0 { return 0 }
  ((packed >> 5) & 0x0707_0707) | ((packed >> 34) & 0x1818_1818)
}

proof fn codes_are_one_word(word: [u8]) {
  require every byte in word { byte is 'a'..='z' | '0'..='9' }

  claim is_one_word(eight_codes(word, 0), eight_codes(word, 8))
  claim every at in 0..16 {
    byte_of(eight_codes(word, 0), eight_codes(word, 8), at) == code_at(word, at)
  }

  prove every at in 0..16 {
    code_at(word, at) < 0x40 and (code_at(word, at) == gap) == (at >= word.size)
  }

  prove every at in 0..16 {
    byte_of(eight_codes(word, 0), eight_codes(word, 8), at) == code_at(word, at)
  }
}

proof fn mixing_loses_nothing(a: u64, b: u64) {
  require a *% golden_ratio == b *% golden_ratio

  claim a == b

  inverse = 0xf1de_83e1 * (1 << 32) + 0x9937_733d
  wraps = a * golden_ratio / (1 << 64) - b * golden_ratio / (1 << 64)
  prove (a - b) * golden_ratio == wraps * (1 << 64)
  equal_after_wrapping(a, b, wraps * inverse - (a - b) * (golden_ratio * inverse / (1 << 64)))
}

proof fn equal_after_wrapping(a: u64, b: u64, wraps: Int) {
  require a - b == wraps * (1 << 64)

  claim a == b
}
