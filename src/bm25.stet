// Scores a match by BM25. It's given only whole numbers that describe a view's live documents, so
// how they're split into segments can't change a score's rounding.
import ./ranked_query { RankedQuery }
import ./tally { Tally }

pub data Collection { document_count: Int, word_count: Int }

pub type Scorer {
  collection: Collection,
  weights: List<F64>,  // By term.
}

// `document_counts` has how many documents have each of the query's words.
pub fn Scorer.new(query: RankedQuery, collection: Collection, document_counts: [Int]) -> Scorer {
  of_words = document_counts.map(count => collection.weight(count))
  Scorer { collection, weights: query.terms.map(term => add_up(term.map(word => of_words[word]))) }
}

// The tally is of a match, so it has found only wanted terms.
pub fn Scorer.score(self, tally: Tally, length: Size) -> F64 {
  add_up(
    tally.found.map(term => @weights[term] * @collection.saturation(tally.counts[term], length))
  )
}

fn Collection.weight(self, documents_with_word: Int) -> F64 {
  (having, lacking) = (F64(documents_with_word), F64(@document_count - documents_with_word))
  (1.0 + (lacking + 0.5) / (having + 0.5)).ln()
}

// This is 2.2 f / (f + 0.3 + 0.9 L / A) as one quotient of whole numbers, so that rounding doesn't
// break a tie between documents of different lengths.
fn Collection.saturation(self, frequency: Int, length: Size) -> F64 {
  (words, documents) = (F64(@word_count), F64(@document_count))
  scaled = F64(frequency) * words
  22.0 * scaled / (10.0 * scaled + 3.0 * words + 9.0 * F64(length) * documents)
}

// It adds the smallest first, so that the same numbers in another order have just the same sum.
fn add_up(take numbers: List<F64>) -> F64 {
  numbers.sort_by(number => number)
  numbers.sum()
}
