fn joined(text: Str) -> Text { split(text).join("|") }

test joined {
  ""                         => ""
  " ,. "                     => ""
  "Carbon TAX, 2027!"        => "carbon|tax|2027"
  "cap-and-trade isn't"      => "cap|and|trade|isn|t"
  "“Quoted”—and dashed…"     => "quoted|and|dashed"
  "Café CAFE\u{301} Straße"  => "cafe|cafe|strasse"
  "ΟΔΟΣ οδός हिन्दी"          => "οδοσ|οδοσ|हिन्दी"
  "a\u{0}b \u{301} c\u{a0}d" => "a|b|c|d"
}

// These rules come from Unicode's tables, and not from how `split` works.
fn characters() -> List<Char> {
  points = List.filled_by(0x2_0000, at => at) + List.filled_by(0x1000, at => 0xe_0000 + at)
  points.filter_map(point => Char.of(u32(point)))
}

test "a character that can't be seen doesn't hide a word" {
  for hidden in characters().filter(c => unicode.is_default_ignorable(c)) {
    expect joined("{hidden}tax{hidden}") == "tax"

    // Thai and Persian put these two between words.
    is_break = hidden is '\u{200b}' | '\u{200c}'
    expect joined("carbon{hidden}tax") == if is_break { "carbon|tax" } else { "carbontax" }
  }
}

test "a letter's case doesn't matter" {
  for letter in characters().filter(c => unicode.is_letter(c)) {
    for other in [unicode.lower_char(letter), unicode.upper_char(letter)] {
      if other != letter { expect split("{letter}") == split("{other}") }
    }
  }
}

test "it doesn't matter whether a character is composed" {
  for text in characters().map(c => "a{c}b") {
    decomposed = unicode.nfd(text)
    if decomposed != text { expect split(decomposed) == split(text) }
  }
}

test "each word that's indexed is found by its own spelling" {
  set_time_limit(120s)

  for character in characters() {
    for word in split("a{character}b") { expect joined(word) == word }
  }
}
