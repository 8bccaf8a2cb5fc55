// A segment's word index: its words in order, each with the documents that have it.
import ./ascending
import ./rows { Rows }
import ./words { Splitter }

// A document's position in its segment.
pub type Slot = u32

// A word is kept as its head, which is its first eight bytes as a number, and its tail, which is
// the rest. Words are ordered by head and then by tail, so most comparisons are of two numbers.
pub type Postings {
  heads: List<u64> = [],
  tails: Rows<u8> = Rows {},
  slots: Rows<Slot> = Rows {},  // Each row ascends.
}

// No word has a zero byte, so padding with zeros can't make two words alike.
fn head(word: [u8]) -> u64 { word.first_items(8).load_le64_padded() }

fn tail(word: [u8]) -> [u8] { word[min(word.size, 8)..] }

// Returns the slots of the documents that have all of the words, in ascending order. No words match
// no documents.
pub fn Postings.matching(self, words: [List<u8>]) -> List<Slot> {
  var lists = List<[Slot]>()
  for word in words { lists.push(@slots.row(@find(word) else return [])) }
  lists.sort_by(list => list.size)

  var matches = copy (lists.first() else return [])
  for list in lists[1..] {
    var kept = List<Slot>()
    ascending.each_shared(matches, list, (at, _) => kept.push(matches[at]))
    matches = kept
  }

  matches
}

fn Postings.find(self, word: [u8]) -> Int? {
  wanted = (head(word), tail(word))
  var low = 0, high = @heads.size
  while low < high {
    middle = (low + high) / 2
    is_before = if @heads[middle] == wanted.0 {
      @tails.row(middle) < wanted.1
    } else {
      @heads[middle] < wanted.0
    }

    if is_before { low = middle + 1 } else { high = middle }
  }

  if low < @heads.size and @word(low) == wanted { low } else { none }
}

fn Postings.word(self, at: Int) -> (u64, [u8]) { (@heads[at], @tails.row(at)) }

// Indexes the texts, each of which gets its position as its slot.
pub fn Postings.of(texts: [Str]) -> Postings {
  var splitter = Splitter.new(), builder = Builder {}
  for text in texts {
    splitter.each_word(text, word => builder.add_word(word))
    builder.end_document()
  }

  builder.invert()
}

// Numbers each word as it's first met, and lists each document's distinct words by those numbers.
type Builder { vocabulary: Map<List<u8>, Usage> = Map(), documents: Rows<u32> = Rows {} }

type Usage { document_count: Int = 0, last_document: Int = -1 }

fn Builder.add_word(edit self, word: [u8]) {
  document = @documents.bounds.size - 1
  number = @vocabulary.position_or_insert(word, Usage {})
  edit usage = @vocabulary.value_at(number)
  if usage.last_document == document { return }
  usage.last_document = document
  usage.document_count += 1
  @documents.items.push(u32(number))
}

fn Builder.end_document(edit self) { @documents.bounds.push(@documents.items.size) }

// Turns the words of each document into the documents of each word, by a counting sort.
fn Builder.invert(self) -> Postings {
  in_order = List
    .filled_by(@vocabulary.size, number => {
      word = @vocabulary.key_at(number)
      (head(word), tail(word), number)
    })
    .sorted()

  var postings = Postings {}, next_free = List.filled(@vocabulary.size, 0), total = 0
  for (word_head, word_tail, number) in in_order {
    next_free[number] = total
    total += @vocabulary.value_at(number).document_count
    postings.heads.push(word_head)
    postings.tails.push(word_tail)
    postings.slots.bounds.push(total)
  }

  postings.slots.items = List.filled(total, Slot(0))
  for slot in 0..@documents.bounds.size - 1 {
    for number in @documents.row(slot) {
      postings.slots.items[next_free[number]] = Slot(slot)
      next_free[number] += 1
    }
  }

  postings
}
