// Finds the documents of one part that have a word or a prefix. The words are in order of hash, so
// a prefix is compared with all of the part's different words, though no text is read.
import ./bitmaps
import ./keys
import ./lexicon { Row }
import ./postings { Part }
import ./query
import ./ranked_query { Word }

// Returns a bitmap, which includes deleted documents. `size` is how many documents the part has.
pub fn documents_with(word: Word, source: Part, size: Size) -> List<u64> {
  var found = List.filled(size.ceil_div(64), u64(0))
  if word.is_prefix {
    add_prefix(edit found, source, word.spelling)
  } else {
    add_word(edit found, source, word.spelling)
  }

  found
}

fn add_word(edit found: [u64], source: Part, word: [u8]) {
  match query.search_word(word) {
    :long(hash, _) => if source.long.find(word, hash) is some(row) { add_row(edit found, row) }
    :short(key) => match source.short {
      :few(short) => bitmaps.unite(edit found, short.find(key)[..found.size])
      :many(short) => if short.find(key) is some(row) { add_row(edit found, row) }
    }
  }
}

fn add_prefix(edit found: [u64], source: Part, prefix: [u8]) {
  source.long.each_starting_with(prefix, row => add_row(edit found, row))

  // The start of a short word is short too.
  wanted = keys.short_key(prefix) else return
  match source.short {
    :few(short) => for at, key in short.mentions.keys {
      if keys.starts_with(key, wanted, prefix.size) {
        bitmaps.add_all(edit found, [short.mentions.places[at]])
      }
    }
    :many(short) => for word in short.words {
      if keys.starts_with(word.key, wanted, prefix.size) {
        add_row(edit found, short.row(word.value))
      }
    }
  }
}

fn add_row(edit found: [u64], row: Row) {
  if row.list.is_empty() {
    bitmaps.unite(edit found, row.bitmap)
  } else {
    bitmaps.add_all(edit found, row.list)
  }
}
