# textindex
A text index in memory, as a Stet package. Threads import and revise documents while others search them.

Each importer indexes its own batch, and publishes it as a segment that never changes. Background threads merge segments of similar size, and importers slow down if the merging falls behind. A search reads a *view*, which is a counted reference to one set of segments, and stays the same for as long as you hold it.

## Using it
Add this folder to your program:

    stet add PATH/TO/THIS/FOLDER debate/textindex

Then write `may use tasks`, indented, below its entry in your package.stet.

```stet
import cores
import debate/textindex { Batch, Index }

locked port Evidence = Index

const cards: [Str] = ["A carbon tax cuts emissions.", "The tax hurts cafés, and carbon leaks."]

fn main() {
  with Evidence = Index.new() {
    // Two threads import, and a third merges until they've finished.
    Evidence.expect_importers(2)
    cores.each(3, thread => {
      if thread == 2 { return textindex.merge_while_importing(Evidence) }

      var batch = Batch.new()
      batch.put(thread, cards[thread])
      textindex.publish(Evidence, batch)
      Evidence.importer_finished()
    })

    // Any thread can do this, at any time.
    view = Evidence.view()
    for card in view.search("carbon tax") { Console.print("{card.id}: {card.text}") }
  }
}
```

demo/main.stet also revises and deletes. To run it: `stet build demo/main.stet -o tmp/demo && tmp/demo`.

| Call | What it does |
|-|-|
| `batch.put(id, text)`, `batch.delete(id)` | Adds, revises or deletes a document. An id is any Int. |
| `textindex.publish(Evidence, batch)` | Indexes the batch on this thread, and shows all of it at once. It fails with `Canceled`, having published nothing, if the task is canceled or passes its deadline. |
| `Evidence.view()` | Returns all that's been published so far. |
| `view.search(query, limit: 20, after: id)` | Returns the documents that have every word, in order of id, ignoring case and accents. `limit` and `after` are optional, for paging. |
| `view.count(query)`, `view.get(id)`, `view.documents()` | Counts the matches, reads one document, or lists them all. |
| `textindex.merge_while_importing(Evidence)` | Merges until the expected importers have finished and no merge is due. |
| `textindex.keep_merging(Evidence)` | Merges until its task is canceled, for a program that runs on. |
| `textindex.merge_once(Evidence)` | Does one merge if any is due, for a program with one thread. |
| `Evidence.backlog()`, `Evidence.pause()`, `view.segment_count()` | Show how merging is keeping up. |

**Something has to merge, or `publish` ends up waiting forever.** Give each merger its own thread, outside any request or other work that a limit may stop. Two are better than one, since small merges then go on during a large one.

`Index.new` takes two optional settings:
- **`MergePolicy`.** By default a merge takes 4 to 10 segments, the largest at most 3 times the smallest.
- **`Throttle`.** The *backlog* is how many segments are being merged or could be. By default importers run freely up to 20, then pause for a time that grows toward 100 ms, and at 60 wait for a merge.

## Speed
`stet build bench/main.stet -o tmp/bench && tmp/bench` makes a million changes to cards of 100 words, with two importers, two mergers and a searcher. On four cores that takes about 7 s and 1.2 GB, and leaves 690,000 cards in about 9 segments, with about 30 at the most.

| Step | Median | Worst |
|-|-|-|
| Index and publish 1,000 cards | 11 ms | 40 ms |
| Take a view during the import | under 1 µs | 2 ms |
| Count two words' matches, or get the first 20 | 0.4 ms | 10 ms |
| Get every match, of which there may be over 600,000 | 0.5 ms | 180 ms |

Publishing that batch holds the lock for about 50 µs, which grows with the number of documents that it revises or deletes.

## What's proved
- No segment joins two merges. A merge takes only idle segments, and those never become idle again.
- Of all the sets of idle segments that the policy allows, the merge that starts copies least per segment removed, and a merger that asks gets one if there's any. Measuring the segments' sizes is only tested.
- When a merge ends, each document that has been deleted from its inputs is either marked as left out, or deleted at its new place in the result. That the documents are copied to those places is only tested.
- The throttle's pause is zero up to the free backlog, never shrinks as the backlog grows, and never passes its limit.

## What's only tested
- A search finds the right documents, one version of each, and a view never changes. The index is compared with a plain map over generated orders of publishing and merging, and these rules are checked again on simulated and real threads.
- A segment's memory stays while a view holds it, and goes afterward. That rests on Stet's reference counts.
- Segments stay few, pauses grow in small steps, and waiting importers and mergers wake up.
- The times above are only measured.

Indexes and sums that the compiler couldn't prove safe are checked at run time.
