fn joined(text: Str) -> Text { split(text).map(word => word.utf8_lossy()).join("|") }

test joined {
  ""                         => ""
  " ,. "                     => ""
  "Carbon TAX, 2027!"        => "carbon|tax|2027"
  "cap-and-trade isn't"      => "cap|and|trade|isn|t"
  "“Quoted”—and dashed…"     => "quoted|and|dashed"
  "Café CAFE\u{301} Straße"  => "cafe|cafe|strasse"
  "ΟΔΟΣ οδός हिन्दी"          => "οδοσ|οδοσ|हिन्दी"
  "a\u{0}b \u{301} c\u{a0}d" => "a|b|c|d"
}

test "the shortcut for ASCII finds the same words as the rule for any text" (
  pieces: List<(Text, u8)>,
) {
  text = pieces.map(((piece, size)) => piece + "x".repeat(size)).join("")
  expect joined(text) == unicode_words(text).join("|")
}

test "a word may begin and end anywhere in a block" {
  for gap in [0, 1, 62, 63, 64, 65] {
    for size in [1, 2, 63, 64, 65, 128] {
      word = "x".repeat(size)
      expect joined(" ".repeat(gap) + word) == word
      expect joined(" ".repeat(gap) + word + "É b") == word + "e|b"
    }
  }
}

test "each ASCII character is a letter, a digit or a gap" {
  for code in 0..128 {
    text = "a{Char(u8(code))}b"
    expect joined(text) == unicode_words(text).join("|")
  }
}

test "a splitter keeps nothing of the text before" {
  var splitter = Splitter.new(), found = List<Text>()
  for text in ["a long first text", "", "next"] {
    splitter.each_word(text, word => found.push(word.utf8_lossy()))
  }

  expect found == ["a", "long", "first", "text", "next"]
}
