# textindex
A text index in memory, as a Stet package. Threads import and revise documents while others search them.

Each importer indexes its own batch, and publishes it as a segment that never changes. Background threads merge segments of similar size, and importers slow down if the merging falls behind. A search reads a *view*, which is a counted reference to one set of segments, and stays the same for as long as you hold it.

## Using it
Add this folder to your program:

    stet add PATH/TO/THIS/FOLDER debate/textindex

Then write `may use tasks`, indented, below its entry in your package.stet.

```stet
import cores
import debate/textindex { Batch, Index }

locked port Evidence = Index

const cards: [Str] = ["A carbon tax cuts emissions.", "The tax hurts cafés, and carbon leaks."]

fn main() {
  with Evidence = Index.new() {
    // Two threads import, and a third merges until they've finished.
    Evidence.expect_importers(2)
    cores.each(3, thread => {
      if thread == 2 { return textindex.merge_while_importing(Evidence) }

      var batch = Batch.new()
      batch.put(thread, cards[thread])
      textindex.publish(Evidence, batch)
      Evidence.importer_finished()
    })

    // Any thread can do this, at any time.
    view = Evidence.view()
    for card in view.search("carbon tax") { Console.print("{card.id}: {card.text}") }
  }
}
```

demo/main.stet also revises and deletes. To run it: `stet build demo/main.stet -o tmp/demo && tmp/demo`.

| Call | What it does |
|-|-|
| `batch.put(id, text)`, `batch.delete(id)` | Adds, revises or deletes a document. An id is any Int. |
| `textindex.publish(Evidence, batch)` | Indexes the batch on this thread, and shows all of it at once. It fails with `Canceled`, having published nothing, if the task is canceled or passes its deadline. |
| `Evidence.view()` | Returns all that's been published so far. |
| `view.search(query, limit: 20, after: id)` | Returns the documents that have every word, in order of id, ignoring case and accents. `limit` and `after` are optional, for paging. |
| `view.count(query)`, `view.get(id)`, `view.documents()` | Counts the matches, reads one document, or lists them all. |
| `textindex.merge_while_importing(Evidence)` | Merges until the expected importers have finished and no merge is due. |
| `textindex.keep_merging(Evidence)` | Merges until its task is canceled, for a program that runs on. |
| `textindex.merge_once(Evidence)` | Does one merge if any is due, for a program with one thread. |
| `Evidence.backlog()`, `Evidence.pause()`, `view.segment_count()` | Show how merging is keeping up. |

**Something has to merge, or `publish` ends up waiting forever.** Give each merger its own thread. Two are better than one, since small merges then go on during a large one. If a limit on memory or CPU time stops a merger, another takes its merge over, so keep one outside such limits.

`Index.new` takes two optional settings:
- **`MergePolicy`.** By default a merge takes 4 to 10 segments, the largest at most 3 times the smallest.
- **`Throttle`.** The *backlog* is how many segments are being merged or could be. By default importers run freely up to 20, then pause for a time that grows toward 100 ms, and at 60 wait for a merge.

## Speed
`stet build bench/main.stet -o tmp/bench && tmp/bench` makes a million changes to cards of about 100 words, with two importers, two mergers and a searcher. Then it runs 20,000 more searches, and reads 100,000 cards by id. On four shared cores the import takes about 2 s and the rest 0.5 s, give or take a fifth. It leaves 630,000 cards in 10 to 20 segments, with about 40 at the most. Memory peaks at 840 to 970 MB, depending on whether a last large merge falls due.

| Step | Median | Worst |
|-|-|-|
| Index and publish 1,000 cards | 2 ms | 10 ms |
| Index and publish 1 to 50 cards | 46 µs | 10 ms |
| Take a view and search it, during the import | 19 µs | 14 ms |
| Get a page of 20, or count the matches, afterward | 18 µs | under 1 ms |

Reading a card by id takes about 0.5 µs. Publishing 1,000 cards holds the lock for about 20 µs, which grows with the number of documents that they revise or delete. Text that's mostly in a script other than Latin is indexed about five times more slowly than English.

## How it works
- **A text is stored once.** The index keeps the Text that you give `put`, and merges share it.
- **A word is a 64-bit key** (src/keys.stet). One that doesn't fit is kept with its spelling (long_words.stet).
- **A segment is in parts of 65,536 documents,** each in order of id, so a page usually needs only the start of each part (search.stet).
- **A part's word index suits its size.** A few documents get hash buckets (buckets.stet). More get a lexicon of sorted keys, with two bytes for each document that has a word, or a bitmap if the word is common (lexicon.stet).

## What's proved
- No segment joins two merges. A merge takes only idle segments, and those never become idle again.
- Of all the sets of idle segments that the policy allows, the merge that starts copies least per segment removed, and a merger that asks gets one if there's any. Measuring the segments' sizes is only tested.
- When a merge ends, each document that has been deleted from its inputs is either marked as left out, or deleted at its new place in the result. That the documents are copied to those places is only tested.
- The throttle's pause is zero up to the free backlog, never shrinks as the backlog grows, and never passes its limit.

## What's only tested
- A search finds the right documents, one version of each, and a view never changes. The index is compared with a plain map over generated orders of publishing and merging, on generated and real text, and with over 300,000 cards. These rules are checked again on simulated and real threads.
- The shortcuts for finding words agree with the plain rule in src/words.stet, and different words are never confused.
- A segment's memory stays while a view holds it, and goes afterward. That rests on Stet's reference counts.
- The backlog is counted rightly, segments stay few, pauses grow in small steps, and waiting importers and mergers wake up.
- The times above are only measured.

Indexes and sums that the compiler couldn't prove safe are checked at run time.
