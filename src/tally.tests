import ./ranked_query

fn counts_of(terms: Str, text: Str) -> List<Int> {
  query = ranked_query.parse(terms)
  var tally = Tally.new(query)
  tally.count_in(terms)  // Nothing of this may be left over.
  tally.count_in(text)
  expect tally.found.sorted()
    == List.filled_by(query.terms.size, term => term).filter(term => tally.counts[term] > 0)
  tally.counts
}

test "words and prefixes are counted each time, in any case and with any accents" {
  expect counts_of("tax tax* t* taxes* levy", "Tax, TAXES to táx") == [2, 3, 4, 1, 0]
  expect counts_of("env* environmental* environmental", "envy environmentally") == [2, 1, 0]
  expect counts_of("οδός* co2* stras*", "ΟΔΟΣΤΡΩΜΑ, co2δ and co2 on the Straße") == [1, 2, 1]
  expect counts_of("tax", "") == [0]
}

test "a phrase is its words in order, with only punctuation between them" {
  expect counts_of("tax-cuts cuts-tax tax-tax tax-c*", "Tax cuts; tax... cuts! Tax credit")
    == [2, 2, 0, 3]
  expect counts_of("no-no no-no-no no-no-no-no", "no no no") == [2, 1, 0]
  expect counts_of("ta* tax-cuts ta-cuts", "tax cuts") == [1, 1, 0]
}

test "a long or foreign word keeps its place in a phrase" {
  word = each("environmentally", "κλίμα", "Straße")
  expect counts_of("carbon-tax carbon-{word}-tax", "a carbon {word} tax, or a carbon € tax")
    == [1, 1]
}
