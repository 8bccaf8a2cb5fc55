// Six cards, and the ranked answers that any view of just those has to give.
import textindex { View }
import ./helpers { scores }

pub const texts: [Str] = [
  "A carbon tax cuts emissions.",
  "Tax cuts, tax cuts, tax cuts!",
  "Taxes on carbon hurt cafés.",
  "Cap-and-trade beats a carbon levy.",
  "Trade and cap the carbon tax.",
  "A carbon tax cuts emissions.",
]

const tax: Str = "2 (0.685666), 1 (0.464173), 6 (0.464173), 5 (0.431450)"

const scored: [(Str, Str)] = [
  ("tax", tax),
  (`TAX tax "tax"`, tax),
  (`"tax*"`, tax),
  (`"tax cuts"`, "2 (1.761338), 1 (1.192367), 6 (1.192367)"),
  ("“tax cuts”", "2 (1.761338), 1 (1.192367), 6 (1.192367)"),
  (`"cuts tax"`, "2 (1.535199)"),
  ("cap-and-trade", "4 (2.817641)"),
  ("cap-and-tr*", "4 (2.817641)"),
  ("cap and trade", "5 (3.016274), 4 (2.817641)"),
  ("tax*", "2 (0.374251), 1 (0.253356), 3 (0.253356), 6 (0.253356), 5 (0.235495)"),
  ("CAFE*", "3 (1.618333)"),
  ("tax tax*", "2 (1.059917), 1 (0.717528), 6 (0.717528), 5 (0.666945)"),
  ("carbon tax OR levy", "4 (1.625173), 1 (0.717528), 6 (0.717528), 5 (0.666945)"),
  ("carbon tax or levy", ""),
  (`carbon -"tax cuts"`, "3 (0.253356), 5 (0.235495), 4 (0.219987)"),
]

const ordered: [(Str, Str)] = [
  ("tax OR cuts OR levy", "2, 4, 1, 6, 5"),
  ("carbon -tax*", "4"),
  ("tax - cuts", "2, 1, 6"),
]

// Returns all the scores, unrounded.
pub fn expect_answers(view: View) -> List<F64> {
  for (query, expected) in scored { expect scores(view, query) == expected }
  for (query, expected) in ordered {
    expect view.ranked_search(query).hits.map(hit => "{hit.id}").join(", ") == expected
  }

  (scored + ordered).flat_map(((query, _)) => view.ranked_search(query).hits.map(hit => hit.score))
}
