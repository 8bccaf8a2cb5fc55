// Writes a phrase's words with + between them, alternatives with |, and the excluded terms last.
fn read_as(text: Str) -> Text {
  query = parse(text) catch refusal { return refusal.name }
  spelled = query.words.map(word => word.spelling + if word.is_prefix { "*" } else { "" })
  terms = query.terms.map(term => term.map(word => spelled[word]).join("+"))
  wanted = query.wanted.map(alternatives => alternatives.map(term => terms[term]).join("|"))
  (wanted + query.excluded.map(term => "-{terms[term]}")).join(" ")
}

test read_as {
  ""                                  => ""
  ` * "" - -* -"" ?! `                => ""
  "Carbon\tTAX\ncafé\u{a0}a\u{3000}b" => "carbon tax cafe a b"
  "cap-and-trade isn’t a\u{200b}b"    => "cap+and+trade isn+t a+b"
  `"a b" “c d” ”e f“ “g h"`           => "a+b c+d e+f g+h"
  `a"b c"d""e`                        => "a b+c d e"
  `a* b-c* d** e.* f*"g"`             => "a* b+c* d* e* f* g"
  `"a*" "b"* c*, *d e*f`              => "a b c d e+f"
  `-a --b -c-d* -"e f" "g"-h`         => "g -a -b -c+d* -e+f -h"
  `- a "-b" c-"d" --"e" - "f" (-g`    => "a b c d e f g"
  `"a"-"b"`                           => "a -b"
  `a b OR c OR "d e" f`               => "a b|c|d+e f"
  `"a"OR"b" c OR * - "" d`            => "a|b c|d"
  `or Or "OR" OR, OR* -OR`            => "or or* -or"
  `"a`                                => "unclosed_quote"
  `OR "a" ”`                          => "unclosed_quote"
  "OR"                                => "misplaced_or"
  "-a OR b"                           => "misplaced_or"
  "a -b OR c"                         => "misplaced_or"
  `a OR -"b c"`                       => "misplaced_or"
  "a OR * OR b"                       => "misplaced_or"
}

test "terms are the same if their words are, and both or neither end in a prefix" {
  query = parse(`TAX OR "tax" OR tax* OR tax-cuts OR "tax cuts" OR tax-cuts* -tax -Tax`)
  expect query.wanted.flatten() == [0, 0, 1, 2, 2, 3] and query.excluded == [0]
}

test "any text is refused for its quotes just if they're odd in number" (pieces: List<Text>) {
  text = pieces.join("“")
  quotes = text.count(`"`) + text.count("“") + text.count("”")
  expect (read_as(text) == "unclosed_quote") == (quotes % 2 == 1)
}
