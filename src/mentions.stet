// Each use of a short word in some documents, which is what their index is made from.
import ./keys { Key, Splitter }
import ./lexicon { Place }
import ./long_words { LongWords }
import ./renumbering { Renumbering }
import ./rows { Rows }

// Among the uses of one word, those in the same document are together.
pub data Mentions { keys: List<Key> = [], places: List<Place> = [] }

// Each text gets its position as its place. The long words are few, and are indexed at once. It
// also returns how many words each text has.
pub fn of_texts(texts: [Str]) -> (Mentions, LongWords, List<Size>) {
  var splitter = Splitter.new(), short = Mentions.with_room(texts.sum(text => text.size) / 5)
  var spellings = Rows<u8> {}, places = List<Int>(), lengths = List.filled(texts.size, Size(0))
  for place, text in texts {
    earlier_words = short.places.size + places.size
    splitter.each_word(text, stretch => match stretch {
      :short(group) => short.keys.extend(group)
      :long(word) => spellings.push(word)
    })

    short.places.grow_to(short.keys.size, Place(place))
    places.grow_to(spellings.bounds.size - 1, place)
    lengths[place] = short.places.size + places.size - earlier_words
  }

  (short, LongWords.of(texts.size, spellings, places), lengths)
}

pub fn Mentions.with_room(size: Size) -> Mentions {
  var mentions = Mentions {}
  mentions.keys.reserve_exact(size)
  mentions.places.reserve_exact(size)
  mentions
}

// Adds the mentions of the documents that are kept, at their new places.
pub fn Mentions.add(edit self, others: Mentions, renumbering: Renumbering) {
  if renumbering.keeps_all {
    start = @places.size
    @keys.extend(others.keys)
    @places.grow_by(others.places.size, 0)
    renumbering.map(others.places, edit @places[start..])
    return
  }

  for at, place in others.places {
    @places.push(renumbering.new_place(place) else continue)
    @keys.push(others.keys[at])
  }
}

// Whether the document at this place uses the word.
pub spec fn Mentions.has(self, key: Key, place: Place) -> Bool {
  any at in 0..@keys.size { @is_at(at, key, place) }
}

pub spec fn Mentions.is_at(self, at: Int, key: Key, place: Place) -> Bool {
  @keys.get(at) == key and @places.get(at) == place
}
