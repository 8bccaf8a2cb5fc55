// Reads the query of a ranked search. README.md has the syntax.
import unicode
import ./words

pub type QueryError = unclosed_quote | misplaced_or

pub QueryError is Shown {
  fn text(self) -> Text {
    match self {
      :unclosed_quote => "the query has a quote that isn't closed"
      :misplaced_or => "the query has an OR without a wanted term on each side"
    }
  }
}

// The spelling is folded.
pub data Word { spelling: Text, is_prefix: Bool }

// These are positions in a query's `words` and `terms`.
pub type WordNumber = Int
pub type TermNumber = Int

pub type RankedQuery {
  pub readonly words: Set<Word> = Set(),
  // Each has at least one word, and only its last may be a prefix.
  pub readonly terms: Set<List<WordNumber>> = Set(),
  // A match needs one of the alternatives in each list.
  pub readonly wanted: List<List<TermNumber>> = [],
  pub readonly excluded: List<TermNumber> = [],
}

type Token = wanted(List<Word>) | excluded(List<Word>) | or_operator

pub fn parse(text: Str) -> RankedQuery fails QueryError {
  all = tokens(words.without_ignored(text))
  check_operators(all)

  var query = RankedQuery {}
  for at, token in all {
    match token {
      :wanted(term) => {
        number = query.add_term(term)
        if all.get(at - 1) is not some(:or_operator) { query.wanted.push([]) }
        query.wanted[query.wanted.size - 1].push(number)
      }
      :excluded(term) => {
        number = query.add_term(term)
        query.excluded.push(number)
      }
      :or_operator => {}
    }
  }

  // A repeat would only be looked up and tested again.
  query.wanted = Set.of(query.wanted).keys()
  query.excluded = Set.of(query.excluded).keys()
  query
}

// `counts` has how often each term occurs in a document.
pub fn RankedQuery.is_met_by(self, counts: [Int]) -> Bool {
  not @wanted.is_empty()
    and @wanted.all(alternatives => alternatives.any(term => counts[term] > 0))
    and @excluded.all(term => counts[term] == 0)
}

fn RankedQuery.add_term(edit self, term: [Word]) -> TermNumber {
  numbers = term.map(word => number_in(edit @words, word))
  number_in(edit @terms, numbers)
}

fn number_in<T: Key + Copy + Owned>(edit all: Set<T>, item: T) -> Int {
  all.add(item)
  all.position(item) else panic("it was just added")
}

fn check_operators(all: [Token]) fails QueryError {
  for at, token in all {
    is_between_wanted = all.get(at - 1) is some(:wanted(_)) and all.get(at + 1) is some(:wanted(_))
    if token is :or_operator and not is_between_wanted { fail :misplaced_or }
  }
}

// It leaves out the terms that have no words.
fn tokens(text: Str) -> List<Token> fails QueryError {
  // Every second piece is inside quotes.
  pieces = unicode.split_where(text, c => c is '"' | '“' | '”')
  if pieces.size % 2 == 0 { fail :unclosed_quote }

  var found = List<Token>()
  for at in 0..pieces.size by 2 {
    unquoted = unicode.split_where(pieces[at], c => c.is_space())
    found.append(unquoted.filter_map(term => unquoted_token(term)))

    quoted = pieces.get(at + 1) else break
    is_excluded = unquoted.last() is some(lead) and has_leading_dash(lead) and has_no_words(lead)
    if term_token(quoted, is_excluded, is_prefix: false) is some(token) { found.push(token) }
  }

  found
}

fn unquoted_token(text: Str) -> Token? {
  if text == "OR" { return :or_operator }
  term_token(text, is_excluded: has_leading_dash(text), is_prefix: has_trailing_star(text))
}

// Whether it has a dash that no word comes before.
fn has_leading_dash(text: Str) -> Bool {
  unicode.split_where(text, is_dash) is [before, _, ..] and has_no_words(before)
}

// Whether it has a star that no word comes after.
fn has_trailing_star(text: Str) -> Bool {
  text.cut_last('*') is (_, some(after)) and has_no_words(after)
}

// These are the hyphens, the en dash and the minus sign. An em dash is only punctuation.
fn is_dash(c: Char) -> Bool { c is '-' | '\u{2010}' | '\u{2011}' | '\u{2013}' | '\u{2212}' }

fn has_no_words(text: Str) -> Bool { words.split(text).is_empty() }

fn term_token(text: Str, is_excluded: Bool, is_prefix: Bool) -> Token? {
  var term = words.split(text).map(spelling => Word { spelling, is_prefix: false })
  if term.is_empty() { return none }
  term[term.size - 1].is_prefix = is_prefix
  if is_excluded { :excluded(term) } else { :wanted(term) }
}
