import sim

type Found = short(Key) | long(List<u8>)

fn found_by(edit splitter: Splitter, text: Str) -> List<Found> {
  var found = List<Found>()
  splitter.each_word(text, stretch => match stretch {
    :short(keys) => for key in keys { found.push(:short(key)) }
    :long(word) => found.push(:long(copy word))
  })

  found
}

fn found_by_rule(text: Str) -> List<Found> {
  words.split(text).map(word => if short_key(word) is some(key) {
    Found.short(key)
  } else {
    Found.long(copy word.bytes)
  })
}

fn expect_the_rule(text: Str) {
  var splitter = Splitter.new()
  expect found_by(edit splitter, text) == found_by_rule(text)

  // Spaces make sure that it's mostly ASCII, so that the shortcuts are tried.
  expect found_by(edit splitter, text + " ".repeat(text.size)) == found_by_rule(text)
}

test "the shortcuts find the same words as the rule for any text" (pieces: List<(Text, u8)>) {
  expect_the_rule(pieces.map(((piece, size)) => piece + "x".repeat(size)).join(""))
}

test "the shortcuts find the same words as the rule in typeset prose" (size: u8) {
  pieces = [
    " ",
    " ",
    "a",
    "Tax",
    "7",
    "emission",
    "é",
    "Ñ",
    "ß",
    "’",
    "—",
    "ʼ",
    "\u{301}",
    "δ",
    "×",
    "=",
    "\u{338}",
    "\u{93c}",
    "\u{ad}",
    "\u{200d}",
    "\u{fe0f}",
    "₂",
    "²",
    "ʾ",
    "ℎ",
    "𝐁",
  ]
  text = List.filled_by(size, _ => sim.one_of(pieces)).join("")
  trace(text)
  expect_the_rule(text)
}

test "a word may begin and end anywhere in a block" {
  for gap_size in [0, 1, 62, 63, 64, 65] {
    for size in [1, 2, 7, 8, 9, 11, 12, 13, 33, 34, 63, 64, 65, 128] {
      for ending in ["", "É b", "1", "—é"] {
        expect_the_rule(" ".repeat(gap_size) + "x".repeat(size) + ending)
      }
    }
  }
}

test "each character in and around the tables follows the rule" {
  for (first, last) in [(0, 0x260), (0x1ff0, 0x2080)] {
    for point in first..last {
      character = Char.of(u32(point)) else panic("not a surrogate")
      expect_the_rule("{character} a{character}b")
    }
  }
}

test "a text may have many groups of words" {
  expect_the_rule("a b ".repeat(400))
  expect_the_rule(List.filled_by(300, n => "w{n} δ{n}—é € environmentally").join(" "))
  expect_the_rule(List.filled_by(700, n => "w".repeat(n % 15) + "{n % 4}".repeat(n % 2)).join(" "))
}

test "a splitter keeps nothing of the text before" {
  var splitter = Splitter.new()
  for text in ["a long first text é".repeat(9), "", "next"] {
    expect found_by(edit splitter, text) == found_by_rule(text)
  }
}

test "changing one character of a short word changes its key" {
  var all = Set<Text>(), seen = Set<Key>()
  for filler in ["a", "p", "z", "0"] {
    for size in 1..=12 {
      for at in 0..size {
        for character in "abcdefghijklmnopqrstuvwxyz0123456789".chars {
          word = filler.repeat(at) + "{character}" + filler.repeat(size - at - 1)
          key = short_key(word)
          expect (key is not none) == (size <= 8 or word.bytes.all(byte => byte.is_letter()))
          if key is some(known) { expect seen.add(known) == all.add(word) }
        }
      }
    }
  }
}

test "a truncated key is that of the start of the word" {
  word = each("a", "tax", "2027", "co2taxes", "emissions", "emissionless", "zzzzzzzzzzzz")
  size = each(1..20)
  expect short_key(word).map(key => truncate(key, size)) == short_key(word.first_bytes(size))
}

test "a short word begins with its own start, and not if one character of that is changed" {
  word = each("emissionless", "zzzzzzzzzzzz", "q1p0y9ab")
  key = short_key(word) else panic("it's short")
  for size in 1..=word.size {
    for at in 0..size {
      for character in "abcdefghijklmnopqrstuvwxyz0123456789".chars {
        prefix = "{word[..at]}{character}{word[at + 1..size]}"
        expect starts_with(key, short_key(prefix) else continue, size) == word.starts_with(prefix)
      }
    }
  }
}
