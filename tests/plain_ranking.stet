// The plain version of the ranked search, which reads every card for every term. It shares only the
// rule for words with the package. It isn't a .tests file, so that test/large.stet can use it too.
import textindex { QueryError, Rank, View }
import unicode
import ../src/words

pub type Cards { words_by_id: Map<Int, List<Text>> = Map() }

pub fn Cards.new() -> Cards { Cards {} }
pub fn Cards.put(edit self, id: Int, text: Str) { @words_by_id[id] = words.split(text) }

// Whether the view gives the plain answer or refusal, both whole and in pages of this size.
pub fn Cards.agree_with(self, view: View, query: Str, page_size: Size) -> Bool {
  expected = @scores(query) catch refusal {
    _ = view.ranked_search(query) catch actual { return actual == refusal }
    return false
  }

  hits = view.ranked_search(query).hits
  var paged = List<Rank>()
  for _ in 0..=hits.size.ceil_div(page_size) {
    page = view.ranked_search(query, page_size, paged.last())
    if page.total != expected.size or page.hits.size > page_size { return false }
    paged.append(page.hits.map(hit => hit.rank()))
  }

  hits.map(hit => hit.id).sorted() == expected.keys().sorted()
    and hits.all(hit => expected.get(hit.id) is some(score) and (hit.score - score).abs() < 1e-9)
    and hits.all(hit => view.get(hit.id) == hit.text)
    and paged == hits.map(hit => hit.rank())
    and paged == paged.sorted_by(rank => (-rank.score, rank.id))
}

fn Cards.scores(self, query: Str) -> Map<Int, F64> {
  (groups, excluded) = grouped(items_of(query))
  wanted = Set.of(groups.flatten()).keys()
  weights = wanted.map(term => @weight(term))
  average = F64(@words_by_id.map((_, card) => card.size).sum()) / F64(@words_by_id.size)

  var scores = Map<Int, F64>()
  for id, card in @words_by_id {
    if groups.is_empty() or not groups.all(group => group.any(term => term.count_in(card) > 0)) {
      continue
    }

    if excluded.any(term => term.count_in(card) > 0) { continue }
    for at, term in wanted {
      f = F64(term.count_in(card))
      scores.get_or_insert(id, 0.0) += weights[at] * 2.2 * f
        / (f + 0.3 + 0.9 * F64(card.size) / average)
    }
  }

  scores
}

fn Cards.weight(self, term: Term) -> F64 {
  var total = 0.0
  for at, word in term.words {
    alone = Term { words: [word], is_prefix: term.is_prefix and at == term.words.size - 1 }
    n = F64(@words_by_id.count((_, card) => alone.count_in(card) > 0))
    total += (1.0 + (F64(@words_by_id.size) - n + 0.5) / (n + 0.5)).ln()
  }

  total
}

type Term { words: List<Text>, is_prefix: Bool }
type Item = wanted(Term) | excluded(Term) | join

fn Term.count_in(self, card: [Text]) -> Int {
  var count = 0
  for end in @words.size..=card.size {
    (last, own_last) = (card[end - 1][..], @words[@words.size - 1][..])
    count += Int(
      (if @is_prefix { last.starts_with(own_last) } else { last == own_last })
        and card[end - @words.size..end - 1] == @words[..@words.size - 1]
    )
  }

  count
}

fn grouped(items: [Item]) -> (List<List<Term>>, List<Term>) {
  var groups = List<List<Term>>(), excluded = List<Term>(), rest = items
  while not rest.is_empty() {
    match rest[0] {
      :join => fail QueryError.misplaced_or
      :excluded(term) => excluded.push(term)
      :wanted(term) => {
        var group: List<Term> = [term]
        while rest is [_, :join, :wanted(other), ..] {
          group.push(other)
          rest = rest[2..]
        }

        groups.push(group)
      }
    }

    rest = rest[1..]
  }

  (groups, excluded)
}

fn items_of(query: Str) -> List<Item> {
  var items = List<Item>(), text = "", is_quoted = false, follows_dash = false
  for character in "{query} ".chars {
    if unicode.is_default_ignorable(character) and words.split("a{character}b").size == 1 {
      continue
    }

    is_quote = "\"“”".char_list().has(character)
    if not is_quote and (is_quoted or not character.is_space()) {
      text.push_char(character)
      continue
    }

    term = Term { words: words.split(text), is_prefix: not is_quoted and has_late_star(text) }
    is_excluded = if is_quoted { follows_dash } else { has_early_dash(text) }
    if not is_quoted and text == "OR" {
      items.push(:join)
    } else if not term.words.is_empty() {
      items.push(if is_excluded { :excluded(term) } else { :wanted(term) })
    }

    follows_dash = has_early_dash(text) and term.words.is_empty()
    is_quoted = is_quoted != is_quote
    text.clear()
  }

  if is_quoted { fail QueryError.unclosed_quote }
  items
}

// Whether all of the text's words come after some dash.
fn has_early_dash(text: Str) -> Bool {
  unicode.char_indices(text).any(((at, character)) => {
    [0x2d, 0x2010, 0x2011, 0x2013, 0x2212].has(Int(character))
      and words.split(text[at..]) == words.split(text)
  })
}

// Whether all of its words come before some star.
fn has_late_star(text: Str) -> Bool {
  unicode.char_indices(text).any(((at, character)) => {
    character == '*' and words.split(text[..at]) == words.split(text)
  })
}
