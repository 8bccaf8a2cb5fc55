// Ranked queries with the brackets, dashes and unseen characters that come with pasted text.
import textindex { QueryError, View }
import ./helpers { scores, view_of }

fn three_cards() -> View {
  view_of(["A carbon tax cuts emissions.", "Taxes on carbon hurt.", "A carbon levy."])
}

test "any dash before a term's first word excludes it" {
  dash = each("-", "\u{2010}", "\u{2011}", "\u{2013}", "\u{2212}", "\u{200e}-")
  for query in ["carbon {dash}levy", "carbon ({dash}levy)", "carbon {dash}(levy)"] {
    expect scores(three_cards(), query) == "2 (0.133531), 1 (0.121142)"
  }

  expect three_cards().ranked_search("tax OR {dash}levy") fails QueryError.misplaced_or
  expect three_cards().search("carbon {dash}levy").map(card => card.id) == [3]
}

test "a term with a dash and no words excludes the quote straight after it" {
  query = each(`carbon (-"tax cuts")`, `carbon –"tax cuts"`, `carbon --"tax cuts"`)
  expect scores(three_cards(), query) == "3 (0.148744), 2 (0.133531)"
}

test "an em dash excludes nothing, and nor does a dash by itself or after a word" {
  query = each("carbon —levy", "carbon – levy", "carbon–levy", `carbon-"levy"`)
  expect scores(three_cards(), query) == "3 (1.241313)"
}

test "any star after an unquoted term's last word makes it a prefix" {
  view = three_cards()
  for query in ["tax*", "tax*,", "tax*?", "(tax*)", "tax*\u{200e}"] {
    expect scores(view, query) == "2 (0.470004), 1 (0.426395)"
  }

  expect scores(view, "carbon (-tax*)") == "3 (0.148744)"
  expect scores(view, `"tax*"`) == "1 (0.889824)" and scores(view, "tax*,cuts") == "1 (1.779649)"
}

test "an unseen character doesn't hide an OR" {
  expect scores(three_cards(), "tax OR\u{200e} levy") == "3 (1.092569), 1 (0.889824)"
}

test "brackets don't group terms, and AND and NOT are only words" {
  view = three_cards()
  expect scores(view, "-(tax levy)") == "3 (1.092569)"
  expect scores(view, "(carbon tax) OR levy") == "3 (1.241313), 1 (1.010966)"
  expect scores(view, "carbon AND tax") == "" and scores(view, "carbon NOT levy") == ""
}

test "a term that's both wanted and excluded keeps its cards out of a ranked search" {
  view = three_cards()
  expect scores(view, "tax -tax") == ""
  expect scores(view, "tax OR levy -tax") == "3 (1.092569)"
  expect scores(view, "tax* -tax") == "2 (0.470004)"
  expect view.search("tax -tax").map(card => card.id) == [1]
}
