# textindex
A text index in memory, as a Stet package. Threads import and revise documents while others search them.

Each importer indexes its own batch, and publishes it as a segment that never changes. Background threads merge segments of similar size, and importers slow down if the merging falls behind. A search reads a *view*, which is a counted reference to one set of segments, and stays the same for as long as you hold it.

When no merge could start, a merger *rewrites* any segment that's more than half deleted or revised, by size, so that the memory comes back. The calls below treat a rewrite as a merge, but it doesn't count in the backlog.

## Using it
Add this folder to your program:

    stet add PATH/TO/THIS/FOLDER debate/textindex

Then write `may use tasks`, indented, below its entry in your package.stet.

```stet
import cores
import debate/textindex { Batch, Index }

locked port Evidence = Index

// This tells the index that an importer has finished, even if it fails.
unique type Importing {} cleanup Evidence.importer_finished()

const cards: [Str] = ["A carbon tax cuts emissions.", "The tax hurts cafés, and carbon leaks."]

fn main() {
  with Evidence = Index.new() {
    // Two threads import, and a third merges until they've finished.
    Evidence.expect_importers(2)
    cores.each(3, thread => {
      if thread == 2 { return textindex.merge_while_importing(Evidence) }

      _importing = Importing {}
      var batch = Batch.new()
      batch.put(thread, cards[thread])
      textindex.publish(Evidence, batch)
    })

    // Any thread can do this, at any time.
    view = Evidence.view()
    for card in view.search("carbon tax") { Console.print("{card.id}: {card.text}") }
    print_best_first(view, `carbon "tax cuts" OR hurt* -levy`)
  }
}
```

demo/main.stet also revises and deletes. To run it: `stet build demo/main.stet -o tmp/demo && tmp/demo`.

| Call | What it does |
|-|-|
| `batch.put(id, text)`, `batch.delete(id)` | Adds, revises or deletes a document. An id is any Int. |
| `batch.append(id, note)` | Adds a note to the end of a document. See below. |
| `textindex.publish(Evidence, batch)` | Indexes the batch on this thread, and shows all of it at once. It fails with `Canceled`, having published nothing, if the task is canceled or passes its deadline. |
| `Evidence.view()` | Returns all that's been published so far. |
| `view.search(query, limit: 20, after: id)` | Returns the documents that have every word, in order of id, ignoring case and accents. `limit` and `after` are optional, for paging. |
| `view.ranked_search(query, limit: 20, after: hit.rank())` | Returns a page of the best matches, and their total. See below. |
| `view.count(query)`, `view.get(id)`, `view.documents()` | Counts the matches, reads one document, or lists them all. |
| `Evidence.expect_importers(n)` | Adds n to the importers that are still expected, so imports can overlap. |
| `Evidence.importer_finished()` | Takes one away, if any is expected. An importer has to call it even if it fails, or `merge_while_importing` waits for it in every later import too. |
| `textindex.merge_while_importing(Evidence)` | Merges until the expected importers have finished and no merge is due. |
| `textindex.keep_merging(Evidence)` | Merges until its task is canceled, for a program that runs on. |
| `textindex.merge_once(Evidence)` | Does one merge if any is due, for a program with one thread. |
| `Evidence.backlog()`, `Evidence.pause()`, `view.segment_count()` | Show how merging is keeping up. |

**Something has to merge, or `publish` ends up waiting forever.** Give each merger its own thread. Two are better than one, since small merges then go on during a large one. If a limit on memory or CPU time stops a merger, another takes its merge over, so keep one outside such limits.

Both searches find "CO₂" by `co2`, "Qurʾān" by `qur'an` and "𝐛𝐨𝐥𝐝" by `bold`. **A script without spaces is only split at its punctuation,** so `排放` doesn't find "碳税减少排放".

`Index.new` takes two optional settings:
- **`MergePolicy`.** By default a merge takes 4 to 10 segments, the largest at most 3 times the smallest.
- **`Throttle`.** The *backlog* is how many segments are being merged or could be. By default importers run freely up to 20, then pause for a time that grows toward 100 ms, and at 60 wait for a merge.

## Notes
`batch.append(7, " Smith 2026")` adds the note, with nothing before it, to the text that card 7 has when the batch is published. That's an ordinary revision. If there's no such card the note does nothing, and publishing the batch again appends it again.

A batch's changes to one id apply in order, and count once in `batch.size()`. So notes add up, a note after a `put` goes on that text, and one after a `delete` does nothing. A later `put` or `delete` discards the earlier notes.

Importers can append to one card at the same time, and no note is lost. If a card changes while its note is being indexed, `publish` does that card again. So that it can finish, **other batches that change those cards wait their turn,** for about as long as that takes. Views, searches, mergers and all other batches go on.

A batch holds up nobody while it's throttled or waiting its own turn, or once it's canceled or stopped. If it's in the middle of indexing, it only notices a cancel afterward. A wait for a turn can be canceled like any other.

## Ranked search
| Write | To find the cards that have |
|-|-|
| `carbon tax` | Both *terms*, ignoring case and accents. |
| `"tax cuts"`, `“tax cuts”`, `cap-and-trade` | That *phrase*: its words in order, with only punctuation between them. |
| `tax*`, `cap-and-tr*` | A word that begins so, alone or at the end of a phrase. Inside quotes, `*` is punctuation. |
| `carbon tax OR levy` | "carbon", and either of the others. `OR` has to be in capitals, and can be chained. |
| `carbon -levy -"tax cuts"` | "carbon", and neither of the others. A query with only exclusions finds nothing. |

An unquoted term is excluded if a *dash* comes anywhere before its first word, as in `(-levy)`. A dash is `-`, another hyphen (U+2010 or U+2011), an en dash or a minus sign, but not an em dash. The term's last word is a prefix if a `*` comes anywhere after it, as in `tax*,`.

**Brackets don't group terms.** They're only punctuation, so `-(tax levy)` excludes "tax" and wants "levy".

A query with a quote that isn't closed fails with `QueryError.unclosed_quote`. Otherwise, one whose `OR` lacks a term on either side, or has an excluded one there, fails with `QueryError.misplaced_or`.

A `Page` has the `total` number of matches, and `hits`, each with its `id`, `text` and `score`. The highest score comes first, and equal scores are in order of id. `limit` and `after` are optional. `after` is a hit's `rank()`, or any `Rank { score, id }`. **Page through one view,** since scores change as cards come and go.

```stet
// Prints the best ten, and then the next ten.
fn print_best_first(view: textindex.View, query: Str) {
  first = view.ranked_search(query, limit: 10) catch refusal {
    return Console.print("Can't search: {refusal}")
  }

  print_page(first)
  if first.total > first.hits.size and first.hits.last() is some(last) {
    print_page(view.ranked_search(query, limit: 10, after: last.rank()))
  }
}

fn print_page(page: textindex.Page) {
  Console.print("{page.hits.size} of {page.total} cards")
  for hit in page.hits { Console.print("{hit.id} ({hit.score.to_fixed(2)}): {hit.text}") }
}
```

**Each page scores every match again,** so don't loop over pages to list them all. Call `view.ranked_search(query)` once, with no limit. For 30,000 matches that takes about 0.03 s, and so does each of their 3,000 pages of 10.

The score is BM25. It's the sum, over the different terms that a card has, of `weight × 2.2 × f / (f + 0.3 + 0.9 × L / A)`. The term occurs f times among the card's L words, and the view's N cards have A words on average. A word or a prefix that n of them have weighs `ln(1 + (N − n + 0.5) / (n + 0.5))`, and a phrase weighs the sum of its words. Deleted cards and replaced versions count toward nothing.

Like the plain search, it takes no lock and runs on your thread, so don't run a long one on an importer's or a merger's.

## Speed
`stet build bench/main.stet -o tmp/bench && tmp/bench` makes a million changes to cards of about 100 words, with two importers, two mergers and a searcher. Then it runs 20,000 more searches, and reads 100,000 cards by id. On four shared cores the import takes about 2 s and the rest 0.5 s, give or take a fifth. It leaves 630,000 cards in 10 to 20 segments, with about 40 at the most. Memory peaks at 840 to 970 MB, depending on whether a last large merge falls due.

| Step | Median | Worst |
|-|-|-|
| Index and publish 1,000 cards | 2 ms | 10 ms |
| Index and publish 1 to 50 cards | 46 µs | 10 ms |
| Take a view and search it, during the import | 19 µs | 14 ms |
| Get a page of 20, or count the matches, afterward | 18 µs | under 1 ms |

Reading a card by id takes about 0.5 µs. Publishing 1,000 cards holds the lock for about 20 µs, which grows with the number of documents that they revise or delete, to 25 ms for a million. A deletion from a segment of ten million adds 60 µs, and rewriting it takes under a second. Text that's mostly in a script other than Latin is indexed about ten times more slowly than English.

`stet build bench/ranked.stet -o tmp/ranked && tmp/ranked` times a ranked page of 20, with its total, on 600,000 such cards.

| Query | Best time |
|-|-|
| A word that about 1,000 cards have | 1.2 ms |
| A prefix that about 1,000 cards have | 5 ms |
| A phrase of that word and the commonest | 1.4 ms |
| The commonest word, which 584,000 cards have | 0.7 s |

- A ranked search reads each card that has the words that it needs, whatever the limit. That takes about 1 µs a card, or 17 µs in a script other than Latin, where the commonest word takes 10 s.
- Each prefix is compared with the index's different words, which are 100,000 here. With up to five million it takes 20 ms, and with a million that are all over 12 characters, 60 ms.
- Keeping each card's length adds 8 bytes to it, and about 3% to the time that publishing takes. Importing cards of one word takes about a tenth more time and memory.

`stet build bench/notes.stet -o tmp/notes && tmp/notes` appends to 100,000 such cards in one batch, which indexes each whole card again. That takes 0.3 s alone, and longer beside other importers.

| Cards that get a note | Meanwhile | Time |
|-|-|-|
| 100,000 | Another revises 50 of them each millisecond | 0.4 s |
| 100,000 | Another revises 1,000 at a time, nonstop | 0.6 to 1.3 s |
| 10,000 | Another revises 50 at a time, nonstop | 0.1 s |
| 10,000 | 31 others each append to them all | 1.3 s for all 32, against 0.85 s in turn |

Each of those 32 batches is indexed twice, so on one core they take a little over twice as long as in turn.

## How it works
- **A text is stored once.** The index keeps the Text that you give `put`, and merges share it. So if the cards that survive a rewrite are scattered, the space between them is reused by later imports, and may not go back to the system.
- **A word is a 64-bit key** (src/keys.stet). One that doesn't fit is kept with its spelling (long_words.stet).
- **A segment is in parts of 65,536 documents,** each in order of id, so a page usually needs only the start of each part (search.stet).
- **A part's word index suits its size.** A few documents get hash buckets (buckets.stet). More get a lexicon of sorted keys, with two bytes for each document that has a word, or a bitmap if the word is common (lexicon.stet).
- **The word index has no positions or frequencies.** For a ranked search it gives the candidates, and how many cards have each word (survey.stet). Then the terms are counted in each candidate's text (tally.stet).
- **A note is joined to its card and indexed without the lock** (draft.stet). Under the lock, `publish` only checks that the card is still where it was read (differences.stet).
- **A batch with notes joins a line once it's indexed** (line.stet). Each later publish compares its ids with those in line, without the lock, and joins too if it has to wait.

## What's proved
The numbers are those of the rules in NOTES.md. The proofs are about calls that return, so none says that a batch ever gets through. Array positions and sums that the compiler couldn't prove safe are checked at run time, where a bad one is a panic.

**One version of each card, with its notes (1, 2).** These hold for any number of importers, merges and rewrites, in any order of their steps (proved.stet). That `publish` and `merge_once` take just those steps, with the batch that you gave, is only tested.
- A view has just the last published version of each card. None is lost, and none that was deleted or revised comes back, even if that happened during a merge.
- A card's text is what was last put, and then the notes of each later publish, once each and in order. A note never adds a card or brings one back.
- A batch's changes to one id apply in order, and it changes no card that it doesn't name.
- `view.get` returns the view's version of a card, and none only if it has none.

**Searches (part of 4).** No proof says that a search finds the right cards, or any at all. Reading the query, passing on its `limit` and `after`, finding its matches, and measuring and scoring them are only tested, as is rule 3.
- Both searches return only cards that the view has, with their text there, and no more than your limit.
- A plain search's cards are in order of id.
- A ranked page has no card twice, and only hits that rank after your `after`.
- The step that cuts a ranked page from the scored matches takes the best that rank after `after`, in order, and counts all the matches in the total. The choice and the order assume that no score is NaN.
- Each segment's total of words, from which scores get the average length, leaves out deleted cards and replaced versions.
- Some inner steps of the plain search are proved singly: giving each short word its own key, looking a word up, finding the cards that have every word, and cutting a page that skips none of them. They assume a well-formed word index. Building that, and joining the steps up, are only tested.

**Merges and rewrites (6 to 8).** A merge is *due* if it could start now. Noticing that a merger was stopped, and recording which segments its merge had, are only tested.
- No segment joins two merges or rewrites. One that's taken over from a stopped merger gets only the segments that were recorded for it.
- The index hands out a merge or a rewrite whenever it's asked and one is due.
- Of all the merges that are due, new or stopped, the one that starts copies least per segment removed. Deleted cards don't count as copying.
- A rewrite starts only if no merge is due, and no other rewrite would copy less. A new one takes one segment that's more than half deleted.
- Once no merge or rewrite is due or under way, no segment in a new view is more than half deleted. That the memory then comes back is only tested.

**Throttling and waiting (parts of 9 and 12).** These are about what the index tells its threads. That they then pause, wait and go on as they should is only tested, in both `publish` and `merge_while_importing`.
- The backlog is never out of date. It counts segments that await merging only if a merge is due.
- With no merge due or under way, an importer has room and no pause, even if rewrites are due. Starting a rewrite doesn't count as starting a merge. That it stays out of the backlog until it ends is only tested.
- The pause is zero up to the free backlog, never shrinks as the backlog grows, and never passes its limit.
- While the backlog is full, no publish raises the number of segments, even if its notes were redone. That a batch which only deletes still has room is only tested.
- When no merge is due, fewer than `min_segments` segments are of similar size, apart from those being merged or rewritten.
- `expect_importers` adds just its count, `importer_finished` takes away one unless there's none, and nothing else lowers the count.
- Mergers are signaled when work falls due after there was none, and when the last importer finishes. Importers are signaled when there's room again, or no more need to pause.

**Turns (part of 10).** A publish's *rivals* are the batches that it may wait for. That it joins the line with the right ids and rivals, goes on in its turn and always leaves is only tested, as is noticing that one was stopped.
- Of the batches that it finds in line, its rivals are just those that append to a card that it changes.
- It has its turn just while no rival ahead of it has one. The first in line always has its turn.
- While the backlog is full, a batch that needs no room isn't told to wait, and those in line are signaled when it fills.

**Brief publishing (11).** These limit what's done under the lock, and not how long it's held.
- The lock is never held to index a batch, copy segments, or run a `search`, `ranked_search`, `count` or `documents`. If you add a read-only method to `Index`, it has to state that claim for itself.
- Under the lock, `publish` looks for the versions that it replaces only in segments that it didn't check beforehand. That those are few, and that checking its notes is brief, are only tested.
- However large a batch is, finding its ids in a segment takes at most 64 lookups for each card there.

## What's only tested
- A search finds just the documents that have its words, and lists each once. The same goes for `count` and `documents`. The index is compared with a plain map over generated orders of publishing and merging, on generated and real text, and with over 300,000 cards, and again on simulated and real threads.
- A ranked search's matches, scores, pages and refusals are those of a plain version (tests/plain_ranking.stet), on generated queries and histories, with over 300,000 cards, and on simulated threads. After generated histories, its answers are exactly those of an index that got the same cards in one batch (3).
- Those generated histories have notes too, so a card with notes is found and scored as if it had been put whole (3).
- Notes on missing cards aren't throttled. Notes get through beside nonstop revisions, 10,000 in under 2 s and 100,000 in under 5 s, and 32 batches at once take at most twice as long as in turn (10).
- Batches that race all get through, in generated orders, whichever of the others are throttled, canceled or stopped (10).
- Punctuation around a term doesn't hide its dash or its `*`, and an unseen character that words ignore doesn't change a query (5).
- The shortcuts for finding words, in order, agree with the plain rule in src/words.stet, and different long words are never confused.
- Building and merging word indexes keeps each word's documents, in the form that the proofs above assume.
- A view never changes, and a segment's memory stays while a view holds it and goes afterward (1). That rests on Stet's frozen values and reference counts.
- A finished merge or rewrite replaces its inputs, segments stay few during an import, pauses grow in small steps, and a merge or rewrite that a limit stopped is finished by another merger.
- `view`, `backlog` and `pause` take about as long on a million cards as on 1,000.
- The ranked searches in the table take under 50 ms, or 3 s for the commonest word. Apart from the limits on notes, the other times above are only measured.
