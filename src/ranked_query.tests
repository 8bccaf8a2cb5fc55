import sim

// Writes a phrase's words with + between them, alternatives with |, and the excluded terms last.
fn read_as(text: Str) -> Text {
  query = parse(text) catch refusal { return refusal.name }
  spelled = query.words.map(word => word.spelling + if word.is_prefix { "*" } else { "" })
  terms = query.terms.map(term => term.map(word => spelled[word]).join("+"))
  wanted = query.wanted.map(alternatives => alternatives.map(term => terms[term]).join("|"))
  (wanted + query.excluded.map(term => "-{terms[term]}")).join(" ")
}

test read_as {
  ""                                  => ""
  ` * "" - -* -"" ?! `                => ""
  "Carbon\tTAX\ncafé\u{a0}a\u{3000}b" => "carbon tax cafe a b"
  "cap-and-trade isn’t a\u{200b}b"    => "cap+and+trade isn+t a+b"
  `"a b" “c d” ”e f“ “g h"`           => "a+b c+d e+f g+h"
  `a"b c"d""e`                        => "a b+c d e"
  `a* b-c* d** e.* f*"g"`             => "a* b+c* d* e* f* g"
  `"a*" "b"* c*, *d e*f`              => "a b c* d e+f"
  `-a --b -c-d* -"e f" "g"-h`         => "g -a -b -c+d* -e+f -h"
  `- a "-b" c-"d" --"e" - "f" (-g`    => "a b c d f -e -g"
  `"a"-"b"`                           => "a -b"
  `a b OR c OR "d e" f`               => "a b|c|d+e f"
  `"a"OR"b" c OR * - "" d`            => "a|b c|d"
  `or Or "OR" OR, OR* -OR`            => "or or* -or"
  `"a`                                => "unclosed_quote"
  `OR "a" ”`                          => "unclosed_quote"
  "OR"                                => "misplaced_or"
  "-a OR b"                           => "misplaced_or"
  "a -b OR c"                         => "misplaced_or"
  `a OR -"b c"`                       => "misplaced_or"
  "a OR * OR b"                       => "misplaced_or"
}

test "terms are the same if their words are, and both or neither end in a prefix" {
  query = parse(`TAX OR "tax" OR tax* OR tax-cuts OR "tax cuts" OR tax-cuts* -tax -Tax`)
  expect query.wanted.flatten() == [0, 0, 1, 2, 2, 3] and query.excluded == [0]
}

test "any text is refused for its quotes just if they're odd in number" (pieces: List<Text>) {
  text = pieces.join("“")
  quotes = text.count(`"`) + text.count("“") + text.count("”")
  expect (read_as(text) == "unclosed_quote") == (quotes % 2 == 1)
}

const some_dashes: [Str] = ["-", "\u{2010}", "\u{2011}", "\u{2013}", "\u{2212}"]
const punctuation: [Str] = ["(", ")", "[", ",", "?", "'", "’", "—", "…", "¹", "\u{200b}", "\u{301}"]

fn up_to(most: Int, choices: [Str]) -> Text {
  List.filled_by(Sim.below(most + 1), _ => sim.one_of(choices)).join("")
}

fn amid_punctuation(sign: Str) -> Text { up_to(2, punctuation) + sign + up_to(2, punctuation) }

data Meaning { is_excluded: Bool, is_phrase: Bool, is_quoted: Bool, has_star: Bool }

test "a term means what its dash and star say, whatever punctuation is around them" (
  meanings: List<Meaning>,
) {
  for meant in meanings {
    lead = amid_punctuation(if meant.is_excluded { sim.one_of(some_dashes) } else { "*" })
    inner = if meant.is_phrase { "é*{sim.one_of(some_dashes)}b" } else { "b" }
    body = inner + amid_punctuation(if meant.has_star { "*" } else { sim.one_of(some_dashes) })
    expect read_as(if meant.is_quoted { "{lead}“{body}”" } else { lead + body })
      == "-".repeat(Int(meant.is_excluded))
        + (if meant.is_phrase { "e+b" } else { "b" })
        + "*".repeat(Int(meant.has_star and not meant.is_quoted))
  }
}

test "unseen characters, wherever they are, don't change how a query is read" (size: u8) {
  unseen: [Str] = ["\u{ad}", "\u{200d}", "\u{200e}", "\u{2060}", "\u{fe0f}", "\u{feff}"]
  query = up_to(size, ["a", "é", " ", " ", " OR ", "-", "–", "*", "(", `"b c"`, `"`])
  padded = query.char_list().map(character => "{up_to(2, unseen)}{character}").join("")
  expect read_as(padded + up_to(2, unseen)) == read_as(query)
}

test "that holds of each unseen character that words ignore" {
  for point in 0..0xe_1000 {
    hidden = Char.of(u32(point)) else continue
    if unicode.is_default_ignorable(hidden) and words.split("a{hidden}b") == ["ab"] {
      query = `ab* OR c -d -"e f"`.char_list().map(character => "{hidden}{character}").join("")
      expect read_as(query) == "ab*|c -d -e+f"
    }
  }
}
