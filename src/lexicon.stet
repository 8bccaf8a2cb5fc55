// The words of up to 65,536 documents, by key, each with the documents that have it.
import ./keyed { Keyed }
import ./keys { Key }

// A document's position among those of its lexicon.
pub type Place = u16

pub const most_documents = 1 << 16

// The words are in order of key, and so are their lists in `places`. Each list ascends.
pub data Lexicon { words: List<Keyed> = [], places: List<Place> = [] }

// A word's value is the *extent* of its list: where that starts, and its size.
const size_bits = 18

pub inline fn extent(start: Int, size: Int) -> Int { (start <<% size_bits) | size }
pub inline fn start_of(extent: Int) -> Int { extent >> size_bits }
pub inline fn size_of(extent: Int) -> Int { extent & ((1 << size_bits) - 1) }

// Takes each use of a word, with its place as the value, in order of key and then of place.
pub fn Lexicon.of_mentions(mentions: [Keyed]) -> Lexicon {
  var words = List<Keyed>(), places = List<Place>(), last = Keyed {}
  for mention in mentions {
    if mention == last { continue }
    if mention.key != last.key {
      words.push(Keyed { key: mention.key, value: extent(places.size, 0) })
    }

    words[words.size - 1].value += 1
    places.push(Place(mention.value))
    last = mention
  }

  Lexicon { words, places }
}

pub fn Lexicon.find(self, key: Key) -> Int? {
  at = keyed.position(@words, key)
  if at < @words.size and @words[at].key == key { at } else { none }
}

pub fn Lexicon.list(self, word: Int) -> [Place] {
  start = start_of(@words[word].value)
  @places[start..start + size_of(@words[word].value)]
}
