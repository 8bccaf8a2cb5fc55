fn joined(text: Str) -> Text { split(text).join("|") }

test joined {
  ""                         => ""
  " ,. "                     => ""
  "Carbon TAX, 2027!"        => "carbon|tax|2027"
  "cap-and-trade isn't"      => "cap|and|trade|isn|t"
  "“Quoted”—and dashed…"     => "quoted|and|dashed"
  "Café CAFE\u{301} Straße"  => "cafe|cafe|strasse"
  "ΟΔΟΣ οδός हिन्दी"          => "οδοσ|οδοσ|हिन्दी"
  "a\u{0}b \u{301} c\u{a0}d" => "a|b|c|d"
}

// These rules come from Unicode's tables, and not from how `split` works.
fn characters() -> List<Char> {
  points = List.filled_by(0x2_0000, at => at) + List.filled_by(0x1000, at => 0xe_0000 + at)
  points.filter_map(point => Char.of(u32(point)))
}

test "a character that can't be seen doesn't hide a word" {
  for hidden in characters().filter(c => unicode.is_default_ignorable(c)) {
    expect joined("{hidden}tax{hidden}") == "tax"

    // Thai and Persian put these two between words.
    is_break = hidden is '\u{200b}' | '\u{200c}'
    expect joined("carbon{hidden}tax") == if is_break { "carbon|tax" } else { "carbontax" }
  }
}

test "a letter's case doesn't matter" {
  for letter in characters().filter(c => unicode.is_letter(c)) {
    for other in [unicode.lower_char(letter), unicode.upper_char(letter)] {
      if other != letter { expect split("{letter}") == split("{other}") }
    }
  }
}

test "it doesn't matter whether a character is composed" {
  for text in characters().map(c => "a{c}b") {
    decomposed = unicode.nfd(text)
    if decomposed != text { expect split(decomposed) == split(text) }
  }
}

fn expect_alike(pasted: Char, typed: Str) {
  for (before, after) in [("", ""), ("a", "b"), ("a", "\u{301}b"), ("ж", "\u{ad}7")] {
    expect split("{before}{pasted}{after}") == split("{before}{typed}{after}")
  }
}

test "a letter or a digit in a mathematical style counts as the plain one" {
  for range in (unicode.property_ranges("Math") else panic("Unicode has it")).chunks(2) {
    for point in range[0]..=range[1] {
      styled = Char.of(u32(point)) else continue
      is_own_symbol = "ϒℇℵℶℷℸ".char_list().has(styled)
      if (unicode.is_letter(styled) or unicode.is_digit(styled)) and not is_own_symbol {
        expect_alike(styled, unicode.nfkc("{styled}"))
      }
    }
  }
}

test "a subscript digit counts as the plain one, and a superscript ends a word" {
  for digit, subscript in "₀₁₂₃₄₅₆₇₈₉".char_list() { expect_alike(subscript, "{digit}") }
  for superscript in "⁰¹²³⁴⁵⁶⁷⁸⁹".chars { expect_alike(superscript, " ") }
}

test "the letters that are written for an apostrophe count as one" {
  for mark in "\u{2bb}\u{2bc}\u{2be}\u{2bf}".chars { expect_alike(mark, "'") }
}

test "each word that's indexed is found by its own spelling" {
  set_time_limit(120s)

  for character in characters() {
    for word in split("a{character}b") { expect joined(word) == word }
  }
}
