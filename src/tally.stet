// Counts a query's terms in a text. The word index has no positions or frequencies, which would
// slow every import and merge, so a ranked search reads the texts that may match.
import ./bitmaps
import ./keys { Key, Splitter, Stretch }
import ./ranked_query { RankedQuery, TermNumber, WordNumber }

// Keeps its buffers from one text to the next.
pub type Tally {
  query: read RankedQuery,
  probes: List<Probe>,
  terms_ending_in: List<List<TermNumber>>,  // By word.
  splitter: Splitter = Splitter.new(),
  sightings: List<Sighting> = [],
  text_words: List<WordNumber> = [],
  pub readonly counts: List<Int>,             // By term.
  pub readonly found: List<TermNumber> = [],  // The terms whose counts aren't zero.
}

// `position` counts the text's words.
type Sighting { position: Int, word: WordNumber }

const other_word: WordNumber = -1

pub fn Tally.new(query: RankedQuery) -> Tally {
  var probes = Map<Size?, Probe>()
  for number in 0..query.words.size {
    word = query.words.key_at(number)
    size: Size? = if word.is_prefix { word.spelling.size } else { none }
    probes.get_or_insert_by(size, () => Probe { prefix_size: size }).add(word.spelling, number)
  }

  var terms_ending_in = List.filled(query.words.size, List<TermNumber>())
  for number in 0..query.terms.size {
    term = query.terms.key_at(number)
    terms_ending_in[term[term.size - 1]].push(number)
  }

  Tally {
    query,
    probes: probes.values(),
    terms_ending_in,
    counts: List.filled(query.terms.size, 0),
  }
}

// Sets `counts` and `found`. Occurrences may overlap.
pub fn Tally.count_in(edit self, text: Str) {
  for term in @found { @counts[term] = 0 }
  @found.clear()
  @find_words(text)
  for sighting in @sightings {
    for term in @terms_ending_in[sighting.word] {
      words = @query.terms.key_at(term)
      if not @text_words[..sighting.position].ends_with(words[..words.size - 1]) { continue }
      if @counts[term] == 0 { @found.push(term) }
      @counts[term] += 1
    }
  }
}

// Sets `sightings`, and `text_words`, which leaves the prefixes out.
fn Tally.find_words(edit self, text: Str) {
  @sightings.clear()
  var length = 0
  @splitter.each_word(text, stretch => {
    for probe in @probes { probe.look(stretch, length, edit @sightings) }
    length += if stretch is :short(run) { run.size } else { 1 }
  })

  @text_words.clear()
  @text_words.grow_to(length, other_word)
  for sighting in @sightings {
    if not @query.words.key_at(sighting.word).is_prefix {
      @text_words[sighting.position] = sighting.word
    }
  }
}

// Recognizes the query's prefixes of one size in bytes, or else its whole words.
type Probe {
  prefix_size: Size?,
  by_spelling: Map<List<u8>, WordNumber> = Map(),
  by_key: Map<Key, WordNumber> = Map(),
  filter: [u64; 64] = [0; 64],  // It spares most words a lookup in `by_key`.
}

inline fn filter_bit(key: Key) -> u16 { u16(key >> 52) }

fn Probe.add(edit self, spelling: [u8], number: WordNumber) {
  @by_spelling[spelling] = number
  key = keys.short_key(spelling) else return
  @by_key[key] = number
  bitmaps.add_all(edit @filter, [filter_bit(key)])
}

// `start` is the position of the stretch's first word.
fn Probe.look(self, stretch: Stretch, start: Int, edit out: List<Sighting>) {
  match stretch {
    :long(spelling) => {
      word = @by_spelling.get(spelling.first_items(@prefix_size else spelling.size)) else return
      out.push(Sighting { position: start, word })
    }
    :short(run) => for at, whole in run {
      key = if @prefix_size is some(size) { keys.truncate(whole, size) } else { whole }
      if bitmaps.has(@filter, filter_bit(key)) and @by_key.get(key) is some(word) {
        out.push(Sighting { position: start + at, word })
      }
    }
  }
}
