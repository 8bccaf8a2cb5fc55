// A segment's word index: its words in order, each with the documents that have it.
import ./ascending
import ./keys { Key, Splitter }
import ./rows { Rows }

// A document's position in its segment.
pub type Slot = u32

pub const no_slot: Slot = 0xffff_ffff

// A short word is kept as a head, which is its key. A long one has a head of zero, and its spelling
// as a tail. Words are ordered by head and then by tail.
pub type Postings {
  heads: List<Int> = [],
  tails: Rows<u8> = Rows {},
  slots: Rows<Slot> = Rows {},  // Each row ascends.
}

fn head_and_tail(word: [u8]) -> (Int, [u8]) {
  if keys.short_key(word) is some(key) { (Int.wrap(key), "".bytes) } else { (0, word) }
}

// Returns the slots of the documents that have all of the words, in ascending order. No words match
// no documents.
pub fn Postings.matching(self, words: [Text]) -> List<Slot> {
  var lists = List<[Slot]>()
  for word in words { lists.push(@slots.row(@find(word) else return [])) }
  lists.sort_by(list => list.size)

  var matches = copy (lists.first() else return [])
  for list in lists[1..] { ascending.retain_shared(edit matches, list) }
  matches
}

fn Postings.find(self, word: [u8]) -> Int? {
  wanted = head_and_tail(word)
  var low = 0, high = @heads.size
  while low < high {
    middle = (low + high) / 2
    is_before = if @heads[middle] == wanted.0 {
      @tails.row(middle) < wanted.1
    } else {
      @heads[middle] < wanted.0
    }

    if is_before { low = middle + 1 } else { high = middle }
  }

  if low < @heads.size and @word(low) == wanted { low } else { none }
}

fn Postings.word(self, at: Int) -> (Int, [u8]) { (@heads[at], @tails.row(at)) }

// Indexes the texts, each of which gets its position as its slot.
pub fn Postings.of(texts: [Str]) -> Postings {
  var splitter = Splitter.new(), builder = Builder {}
  for slot, text in texts {
    var long = List<List<u8>>()
    splitter.each_word(
      text,
      short => for key in short { builder.add_word(key, "", Slot(slot)) },
      word => long.push(copy word),
    )

    for word in long { builder.add_word(0, word, Slot(slot)) }
    builder.end_document()
  }

  builder.invert()
}

// Numbers each word as it's first met, and lists each document's distinct words by those numbers.
// Most words are short enough to be looked up by their heads, which is much quicker than by bytes.
type Builder {
  short_words: Map<Int, Usage> = Map(),
  long_words: Map<List<u8>, Usage> = Map(),
  documents: Rows<u32> = Rows {},
}

type Usage { number: u32, last_document: Slot = no_slot }

fn Builder.word_count(self) -> Int { @short_words.size + @long_words.size }

inline fn Builder.add_word(edit self, key: Key, word: [u8], document: Slot) {
  unseen = Usage { number: u32(@word_count()) }
  edit usage = if key != 0 {
    @short_words.get_or_insert(Int.wrap(key), unseen)
  } else {
    @long_words.get_or_insert(word, unseen)
  }

  if usage.last_document == document { return }
  usage.last_document = document
  @documents.items.push(usage.number)
}

fn Builder.end_document(edit self) { @documents.bounds.push(@documents.items.size) }

// Turns the words of each document into the documents of each word, by a counting sort.
fn Builder.invert(self) -> Postings {
  var counts = List.filled(@word_count(), 0)
  for number in @documents.items { counts[number] += 1 }

  var postings = Postings {}, next_free = List.filled(counts.size, 0), total = 0
  for (word_head, word_tail, number) in @words_in_order() {
    next_free[number] = total
    total += counts[number]
    postings.heads.push(word_head)
    postings.tails.push(word_tail)
    postings.slots.bounds.push(total)
  }

  postings.slots.items = List.filled(total, Slot(0))
  for slot in 0..@documents.bounds.size - 1 {
    for number in @documents.row(slot) {
      postings.slots.items[next_free[number]] = Slot(slot)
      next_free[number] += 1
    }
  }

  postings
}

// Returns each word's head, tail and number.
fn Builder.words_in_order(self) -> List<(Int, [u8], u32)> {
  var all = List<(Int, [u8], u32)>()
  all.reserve_exact(@word_count())
  for word_head, usage in @short_words { all.push((word_head, "".bytes, usage.number)) }
  for word, usage in @long_words { all.push((0, word[..], usage.number)) }

  // The radix sort does nearly all of the work, and leaves the other only ties to settle.
  all.sort_by_int(((word_head, _, _)) => word_head)
  all.sort()
  all
}

// Joins word indexes without reading any text. `new_slots` has a list for each input, which says
// where each of its documents goes, or has `no_slot` to leave it out. The slots must ascend
// throughout.
pub fn Postings.merge(inputs: [read Postings], new_slots: [List<Slot>]) -> Postings {
  var merged = Postings {}, cursors = List.filled(inputs.size, 0), holders = List<Int>()
  merged.slots.items = List.filled(inputs.sum(input => input.slots.items.size), Slot(0))

  var total = 0
  loop {
    find_least_word(inputs, cursors, edit holders)
    first = holders.first() else break
    (word_head, word_tail) = inputs[first].word(cursors[first])
    start = total
    for holder in holders {
      row = inputs[holder].slots.row(cursors[holder])
      total += renumber(row, new_slots[holder], edit merged.slots.items[total..total + row.size])
      cursors[holder] += 1
    }

    // A word that only deleted documents had is dropped.
    if total == start { continue }
    merged.heads.push(word_head)
    merged.tails.push(word_tail)
    merged.slots.bounds.push(total)
  }

  merged.slots.items.truncate(total)
  merged.slots.items.shrink_to_fit()
  merged
}

// Sets `holders` to the inputs whose cursors are at the least word that's left.
fn find_least_word(inputs: [read Postings], cursors: [Int], edit holders: List<Int>) {
  holders.clear()
  for at, input in inputs {
    if cursors[at] == input.heads.size { continue }
    if holders.first() is some(first) {
      word = input.word(cursors[at])
      least = inputs[first].word(cursors[first])
      if least < word { continue }
      if least != word { holders.clear() }
    }

    holders.push(at)
  }
}

// Writes the new slots of a row's surviving documents to `out`, and returns how many there are.
// It writes every slot and advances only past the survivors, since a branch would be mispredicted.
fn renumber(row: [Slot], new_slots: [Slot], edit out: [Slot]) -> Int {
  var count = 0
  for slot in row {
    new_slot = new_slots[slot]
    out[count] = new_slot
    count += Int(new_slot != no_slot)
  }

  count
}
