# Notes
A *card* is what SPEC.md and the code call a document.

## Rules that must always hold
1. A view has exactly one version of each card: the last that was published before the view was taken, whichever was written first. No merge or rewrite loses a card, or brings back one that was deleted or revised, even while it was under way. A view gives the same answers for as long as it's held, and none of its segments is changed or freed.
2. Each publish adds a note to its card just once, and changes no card that the batch doesn't name.
3. An answer, with its exact scores and order, depends only on the query and on the texts in the view. It's the same however those were batched, revised, built up from notes, merged or rewritten.
4. Paging through one view gives every matching card just once, in its version there, and no other card.
5. An unseen character that words ignore never changes a query's answer.
6. No segment joins two merges or rewrites.
7. Of the merges that could start, the one with the least copying per segment removed goes first.
8. Once no merge or rewrite is due or under way, no segment in a new view is more than half deleted.
9. Segments stay few. Importers slow down gradually as the backlog grows, and are never throttled when there's nothing to merge.
10. Apart from throttling, a publish waits only for its turn, and only if it changes cards that another batch is appending to. Views, searches and mergers never wait for such a batch. Every publish gets through unless it's canceled, however fast others change its cards, and one that's throttled, canceled or stopped leaves no other waiting its turn. The one exception is that a batch that's canceled while it's indexing its cards again may keep its turn until that work ends. It then shows or fails.
11. Publishing is brief: the lock is never held while someone indexes text, copies segments, searches or lists the cards.
12. `merge_while_importing` doesn't return while an expected importer hasn't finished, unless it's canceled or stopped.

## Other rules
### Words and queries
- A word is a run of letters, digits and combining marks. So "isn't" is two words.
- Characters that can't be seen, such as a soft hyphen or an emoji's selector, are ignored, except that a zero-width space or non-joiner ends a word. Composed and decomposed text match, and ʻ, ʼ, ʾ and ʿ count as apostrophes.
- Subscript digits count as the plain ones, and so do letters and digits in mathematical styles. Those include ℎ, ℓ and ℝ, but not ℵ or ℹ. A superscript digit ends a word, since it often marks a footnote.
- A query with no words finds nothing.
- In a ranked search, white space is Unicode's, so a no-break space separates terms. A zero-width space only ends a word, so it makes a phrase.
- A quote is excluded if it directly follows an unquoted term that has a dash and no words. So `--"b c"` excludes the phrase, and `a-"b c"` wants it. A new term begins straight after a closing quote, so `"a"-b` excludes b.
- `-OR`, `OR*` and `OR,` have the word "or". A term that's both wanted and excluded keeps its cards out.
- Nothing ranks after a score that's NaN.

### Publishing
- Deleting an id that isn't there does nothing.
- A note goes on the text that its card has at the moment when the batch shows, even if that changed while `publish` was indexing or waiting.
- Turns go in the order in which batches finish their first indexing and any pause. A later batch may pass one that's waiting its turn.
- A batch whose notes had to be redone may add up to 20 segments at once, and needs only the room for one.
- A batch that only deletes, or appends to missing cards, is never throttled, since it adds no segment. One whose cards are only deleted after `publish` began may still be.
- A pause ends early if the backlog falls to where importers run freely. Importers that wait for room don't go in any set order.
- A call of `importer_finished` when none is expected isn't counted against a later import.

### Merges and rewrites
- A card's size is the bytes of its text, plus a fixed amount for its id and its place. That measures both how much of a segment is deleted and how much a merge copies, since the word index is taken to grow with the text.
- Of the rewrites that are due, the one that copies least goes first, and a stopped one wins a tie. A stopped merge goes before them all.
- A deleted card's memory is freed once its segment has been merged, rewritten or emptied, and no view holds it.
- If a limit or a panic stops a merger, its merge stays in the backlog, and is done again from the same segments by the next merger that finds no cheaper one. A new merge wins a tie.
- A merge that keeps being stopped is never given up. If it stops every merger, it holds up the dearer merges and all rewrites, and in the end the importers.
- A segment holds fewer than 2^32 cards, and building a larger one is a panic.
