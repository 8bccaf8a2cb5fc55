# textindex
This Stet package lets some threads add and revise texts while others search them. It was written for a debate team's evidence, so this page calls each text a *card*. The code calls the same thing a *document*.

You can search for words, or rank the matches for phrases, prefixes and alternatives. The index lives in memory, and is never saved.

## A first program
Make a program, add this package to it, and let the package use tasks:

```sh
stet new cards tool empty
cd cards
stet add PATH/TO/THIS/FOLDER debate/textindex
echo '  may use tasks' >> package.stet
```

Replace src/main.stet with this:

```stet
import cores
import debate/textindex { Batch, Index, Page, View }

// Threads share the index through this port.
locked port Evidence = Index

// This tells the index that an importer has finished, even if it fails.
unique type Importing {} cleanup Evidence.importer_finished()

const cards: [Str] = ["A carbon tax cuts emissions.", "The tax hurts cafés, and carbon leaks."]

fn main() {
  with Evidence = Index.new() {
    // Two threads each import a card, and a third merges until they've finished.
    Evidence.expect_importers(2)
    cores.each(3, thread => {
      if thread == 2 { return textindex.merge_while_importing(Evidence) }

      _importing = Importing {}
      var batch = Batch.new()
      batch.put(thread, cards[thread])
      textindex.publish(Evidence, batch)
    })

    // Any thread can do this, at any time.
    view = Evidence.view()
    for card in view.search("carbon tax") { Console.print("{card.id}: {card.text}") }
    print_best_first(view, `carbon "tax cuts" OR hurt* -levy`)
  }
}

// Prints the best ten, and then the next ten.
fn print_best_first(view: View, query: Str) {
  first = view.ranked_search(query, limit: 10) catch refusal {
    return Console.print("Can't search: {refusal}")
  }

  print_page(first)
  if first.total > first.hits.size and first.hits.last() is some(last) {
    print_page(view.ranked_search(query, limit: 10, after: last.rank()))
  }
}

fn print_page(page: Page) {
  Console.print("{page.hits.size} of {page.total} cards")
  for hit in page.hits { Console.print("{hit.id} ({hit.score.to_fixed(2)}): {hit.text}") }
}
```

Then `stet run` prints the plain search's two cards, and the ranked search's page:

```text
0: A carbon tax cuts emissions.
1: The tax hurts cafés, and carbon leaks.
2 of 2 cards
0 (1.14): A carbon tax cuts emissions.
1 (0.82): The tax hurts cafés, and carbon leaks.
```

To see revisions and deletions too, read demo/main.stet, or run `stet run demo/main.stet` in this folder.

## Changing cards
An *importer* is a thread that collects changes in a *batch*, and then publishes it. An id is any Int.

| Call | What it does |
|-|-|
| `batch.put(id, text)` | Adds a card, or revises it. |
| `batch.delete(id)` | Deletes a card. |
| `batch.append(id, note)` | Adds a note to the end of a card. |
| `textindex.publish(Evidence, batch)` | Indexes the batch on this thread, and shows all of it at once. It fails with `Canceled`, having published nothing, if the task is canceled or passes its deadline. |

A batch's changes to one id apply in order, and count once in `batch.size()`. So notes add up, a note after a `put` goes on that text, and one after a `delete` does nothing. A `put` or a `delete` discards the earlier changes.

A note goes, with nothing before it, on the text that its card has when the batch is published. That's an ordinary revision, so the whole card is indexed again. If there's no such card the note does nothing, and publishing the batch again appends it again.

Importers can append to one card at the same time, and no note is lost. If a card changes while its note is being indexed, `publish` does that card again. So that it can finish, **other batches that change those cards wait their turn in a line,** and that wait can be canceled. A batch holds up nobody while it's throttled or waiting its own turn, or once it's canceled or stopped. But if it's in the middle of indexing, it only notices a cancel afterward.

## Searching
`Evidence.view()` returns a *view* of all that's been published so far, which stays the same for as long as you hold it. A search takes no lock and runs on your thread, so don't run a long one on a thread that imports or merges.

| Call | What it does |
|-|-|
| `view.search(query, limit: 20, after: id)` | Returns the cards that have every word, in order of id. |
| `view.ranked_search(query, limit: 20, after: hit.rank())` | Returns a page of the best matches, and their total. |
| `view.count(query)` | Counts the cards that `search` would find. |
| `view.get(id)`, `view.documents()` | Reads one card, or lists them all. |

`limit` and `after` are optional, for paging. Both searches ignore case and accents, and find "CO₂" by `co2`, "Qurʾān" by `qur'an` and "𝐛𝐨𝐥𝐝" by `bold`. **A script without spaces is only split at its punctuation,** so `排放` doesn't find "碳税减少排放".

### Ranked queries
| Write | To find the cards that have |
|-|-|
| `carbon tax` | Both *terms*. |
| `"tax cuts"`, `“tax cuts”`, `cap-and-trade` | That *phrase*: its words in order, with only punctuation between them. |
| `tax*`, `cap-and-tr*` | A word that begins so, alone or at the end of a phrase. Inside quotes, `*` is punctuation. |
| `carbon tax OR levy` | "carbon", and either of the others. `OR` has to be in capitals, and can be chained. |
| `carbon -levy -"tax cuts"` | "carbon", and neither of the others. A query with only exclusions finds nothing. |

An unquoted term is excluded if a *dash* comes anywhere before its first word, as in `(-levy)`. A dash is `-`, another hyphen (U+2010 or U+2011), an en dash or a minus sign, but not an em dash. The term's last word is a prefix if a `*` comes anywhere after it, as in `tax*,`. **Brackets don't group terms,** so `-(tax levy)` excludes "tax" and wants "levy".

A query with a quote that isn't closed fails with `QueryError.unclosed_quote`. Otherwise, one whose `OR` lacks a term on either side, or has an excluded one there, fails with `QueryError.misplaced_or`.

### Ranked pages
A `Page` has the `total` number of matches, and `hits`, each with its `id`, `text` and `score`. The highest score comes first, and equal scores are in order of id. `after` is a hit's `rank()`, or any `Rank { score, id }`.

- **Page through one view,** since scores change as cards come and go.
- **Each page scores every match again,** so don't loop over pages to list them all. Call `view.ranked_search(query)` once, with no limit, which takes about as long as one page.

The score is BM25. It's the sum, over the different terms that a card has, of `weight × 2.2 × f / (f + 0.3 + 0.9 × L / A)`. The term occurs f times among the card's L words, and the view's N cards have A words on average. A word or a prefix that n of them have weighs `ln(1 + (N − n + 0.5) / (n + 0.5))`, and a phrase weighs the sum of its words. Deleted cards and replaced versions count toward nothing.

## Merging
Each batch's new texts become a *segment*, which never changes. A search reads every segment, so threads called *mergers* keep them few by joining those of similar size. The *backlog* is how many segments are being merged or could be, and importers are *throttled* as it grows.

**Something has to merge, or `publish` ends up waiting forever.** Give each merger its own thread. Two are better than one, since small merges then go on during a large one. If a limit on memory or CPU time stops a merger, another takes its merge over, so keep one outside such limits.

| Call | What it does |
|-|-|
| `textindex.keep_merging(Evidence)` | Merges until its task is canceled, for a program that runs on. |
| `textindex.merge_while_importing(Evidence)` | Merges until the expected importers have finished and no merge is due. |
| `textindex.merge_once(Evidence)` | Does one merge if any is due, for a program with one thread. |
| `Evidence.expect_importers(n)` | Adds n to the importers that are still expected, so imports can overlap. |
| `Evidence.importer_finished()` | Takes one away, if any is expected. An importer has to call it even if it fails, or `merge_while_importing` waits for it in every later import too. |
| `Evidence.backlog()`, `Evidence.pause()`, `view.segment_count()` | Show how merging is keeping up. |

When no merge could start, a merger *rewrites* any segment that's more than half deleted or revised, by size, to free that memory. A rewrite doesn't count in the backlog, but in every other way it's a merge. If the cards that survive are scattered, the space between them is reused by later imports, and may not go back to the system.

`Index.new` takes two optional settings:
- **`MergePolicy`.** By default a merge takes 4 to 10 segments, the largest at most 3 times the smallest.
- **`Throttle`.** By default importers run freely up to a backlog of 20, then pause for a time that grows toward 100 ms, and at 60 wait for a merge.

## Speed
These times are for English cards of about 100 words, on four shared cores. The searches are of some 600,000 cards, which take just under 1 GB. To measure your own machine, run `stet build bench/main.stet -o tmp/bench && tmp/bench`, or the same with bench/ranked.stet or bench/notes.stet.

| Step | Time |
|-|-|
| Index and publish 1,000 cards | 2 to 3 ms |
| Append a note to each of 100,000 cards | 0.3 s, or about 1 s beside nonstop revisions |
| Get a plain page of 20, or count the matches | 20 µs |
| Rank a word, a phrase or a prefix that 1,000 cards have | 1 to 5 ms |
| Rank a word that nearly every card has | 0.7 s |

- A ranked search reads each card that has the words that it needs, whatever the limit. It also compares each prefix with all of the index's different words, which can take 20 to 60 ms if there are millions.
- **Scripts other than Latin are slower,** by about 10 times to index and 17 times to rank. The commonest word then takes 10 s.
- A publish holds the lock for a time that grows with the cards that it revises or deletes, to 25 ms for a million.
- Batches that append to the same cards at once are each indexed twice. On one core they take a little over twice as long as in turn.

## What's proved, and what's only tested
The numbers are those of the rules in NOTES.md. The proofs are about calls that return, so none says that a batch ever gets through. Array positions and sums that the compiler couldn't prove safe are checked at run time, where a bad one is a panic.

The tests compare the index with plain versions of it, on generated histories, on simulated and real threads, and with over 300,000 cards. `stet prove --thorough` checks the proofs, and `stet test --thorough --scripts` runs the tests.

| Rule | Proved | Only tested |
|-|-|-|
| **1. One version of each card** | A view has just the last published version of each card, in any order of the importers' and mergers' steps. None is lost or comes back. `view.get` returns that version, and none only if there's none. | `publish` and `merge_once` take just those steps, with your batch. A held view never changes, and its memory stays until it's dropped. |
| **2. Notes** | A card's text is what was last put, and then each later note, once and in order. A note never adds a card. A batch's changes apply in order, and only to the cards that it names. | As for rule 1. |
| **3. Answers don't depend on history** | A segment's total of words, from which scores get the average length, leaves out deleted and replaced cards. | The rest, including every score. |
| **4. Searches and pages** | Both searches return only the view's cards, with their texts, and no more than your limit. A plain page is in order of id. A ranked page has no card twice, and only hits after your `after`. Given the scored matches, with no NaN, the step that cuts a page takes the best in order and counts them all. | **A search finds the right cards, or any at all,** and so do `count` and `documents`. That takes in reading the query, building the word index, and passing on `limit` and `after`. Some inner steps are proved singly, but they assume a sound word index. |
| **5. Unseen characters** | Nothing. | All of it. |
| **6. No segment in two merges** | No segment is given to two merges or rewrites. One that's taken over gets only the segments that were recorded for it. | The right ones are recorded, and a stopped merger is noticed and replaced. A finished merge replaces its inputs. |
| **7. The cheapest merge first** | The index hands out a merge or a rewrite whenever it's asked and one is due. That's the merge, new or stopped, that copies the least live data per segment removed. With no merge due, it's the rewrite that copies least. | Ties go as NOTES.md says. |
| **8. Rewrites** | A new rewrite takes one segment that's more than half deleted. Once no merge or rewrite is due or under way, a new view has no such segment. | The memory then comes back. |
| **9. Few segments, and throttling** | The backlog is never out of date. With no merge due or under way, an importer has room and no pause. The pause is zero up to the free backlog, never shrinks as the backlog grows, and never passes its limit. While the backlog is full, no publish raises the number of segments. Importers are signaled when there's room again, or no need to pause. When no merge is due, fewer than `min_segments` segments are of similar size, apart from those being merged or rewritten. | Importers pause, wait and go on as they're told, and pauses grow in small steps. Segments stay few during an import. A merge stays in the backlog until it ends, and a rewrite stays out. A batch that adds no segment isn't throttled. |
| **10. Turns** | Of the batches that it finds in line, a publish's *rivals* are just those that append to a card that it changes. It has its turn just while no rival ahead has one, so the first always does. A full backlog signals the line, and lets a batch that needs no room go on. | A publish joins with the right ids, goes on in its turn and always leaves. Every batch gets through, whichever others are throttled, canceled or stopped. |
| **11. Brief publishing** | The lock is never held to index, copy segments, search, count or list. Under it, `publish` looks up ids only in segments that it didn't check beforehand, with at most 64 hash lookups for each card there. | Those segments are few, and checking notes is brief. `view`, `backlog` and `pause` are about as quick on a million cards as on 1,000. |
| **12. Mergers wait for importers** | `expect_importers` adds just its count, and only `importer_finished` lowers it, by one. Mergers are signaled when work falls due, and when the last importer finishes. | `merge_while_importing` waits and returns as it should. |

Tests also limit some times, for English text. The ranked searches under Speed have to take under 50 ms, or 3 s for the commonest word. Beside nonstop revisions, 10,000 notes have to take under 2 s, and 100,000 under 5 s. On several cores, 32 batches of notes at once have to take at most twice as long as in turn. The other times on this page are only measured.

## Finding your way in the code
textindex.stet has the public calls and every call that takes the lock, and proved.stet has the proof of rules 1 and 2. **If you add a read-only method to `Index`, it has to claim `does_no_slow_work()` for itself.** The rest is in src/:

| For | Start with |
|-|-|
| Preparing a batch, and taking turns | draft.stet and line.stet |
| The set of segments, and choosing a merge or a rewrite | catalog.stet and job.stet |
| A segment and its word index | segment.stet and postings.stet |
| What counts as a word | words.stet and keys.stet |
| The two searches | search.stet and ranked_search.stet |

Most modules have their tests beside them. Tests of the whole index are in tests/, and share tests/helpers.tests. The scripts in test/ use real threads and large inputs.
