# Notes

## Open questions
SPEC.md leaves these open. Each has the answer that the package gives today.
- **How soon must a canceled batch of notes let others go?** A task only learns of a cancel or a deadline at a wait. So one that's indexing cards again finishes that first, and then shows or fails. A limit frees its turn at once.
- **Is the index saved?** No. It lives in memory, and reaches no file.
- **Which version wins when two importers revise one document?** The one that's published last, whichever was written first.
- **What is "similar size"?** The largest segment of a merge is at most three times the smallest. A merge takes four to ten segments. All three numbers are options.
- **How is copying measured?** By the documents that aren't deleted: the bytes of each one's text, plus a fixed amount for its id and its place. A merge shares the text and copies only the word index, which is taken to grow with the text.
- **Does throttling ever become a stop?** Yes. Pauses alone can't keep segments few, so at a set backlog importers wait for a merge.

## Rules that must always hold
1. A search sees exactly one version of each document in its view: the last that was published before the view was taken.
2. A document that I deleted or revised never comes back, even if its segment was being merged at the time.
3. My view gives the same answers for as long as I hold it. None of its segments is changed or freed.
4. No segment joins two merges.
5. Of the merges that could start, the one with the least copying per segment removed goes first.
6. Segments stay few. Importers slow down gradually as the backlog grows, and are never held up when there's nothing to merge. The one exception is that a publish may wait its turn, if it changes cards that another batch is appending to.
7. Publishing is brief: the lock is never held while someone indexes text, copies segments, searches or lists the documents.
8. `merge_while_importing` doesn't return while an expected importer hasn't finished, unless it's canceled or stopped.
9. Once no merge or rewrite is due or under way, no segment in a new view is more than half deleted.
10. A rewrite changes no answer: no card is lost, none that I deleted or revised comes back, and a view that I hold stays the same.
11. A ranked answer depends only on what I ask and on the cards in my view. Its scores and order are exactly the same however those cards were batched, revised, merged or rewritten.
12. Paging through one view gives me every matching card just once, in its current version there, and no other card.
13. Each publish adds a note to its card just once, and changes no card that the batch doesn't name.
14. A card with notes is found and scored exactly as if I had put its whole text.
15. An unseen character that words ignore never changes a query's answer.
16. My notes get published, once each, however fast others change those cards. A publish that waits its turn gets through too, unless it's canceled.
17. An importer that's throttled, canceled or stopped never leaves another waiting its turn.
18. Views, searches, mergers, and batches that name none of its noted cards, never wait for a batch with notes.

## Other rules
- A word is a run of letters, digits and combining marks. So "isn't" is two words.
- Characters that can't be seen, such as a soft hyphen or an emoji's selector, are ignored, except that a zero-width space or non-joiner ends a word. Composed and decomposed text match, and ʻ, ʼ, ʾ and ʿ count as apostrophes. That's worth the slower indexing of other scripts.
- Subscript digits count as the plain ones, and so do letters and digits in mathematical styles, including ℎ, ℓ and ℝ. ℵ and ℹ stay as they are. A superscript digit ends a word, since it often marks a footnote.
- A query with no words finds nothing.
- In a ranked search, white space is Unicode's, so a no-break space separates terms. A zero-width space only ends a word, so it makes a phrase.
- A quote is excluded if it directly follows an unquoted term that has a dash and no words. So `--"b c"` excludes the phrase, and `a-"b c"` wants it. A new term begins straight after a closing quote, so `"a"-b` excludes b.
- `-OR`, `OR*` and `OR,` have the word "or". A term that's both wanted and excluded keeps its cards out.
- Nothing ranks after a score that's NaN.
- The ranked search's time limits are for text like English. README.md gives the slower times for other text.
- Within a batch, a put or a delete discards the earlier changes to its id. Deleting an id that isn't there does nothing.
- A note goes on the text that its card has at the moment when the batch shows, even if that changed while `publish` was indexing or waiting.
- Turns go in the order in which batches finish their first indexing and any pause. A batch that's waiting its turn holds up nobody, so a later one may pass it.
- A batch whose notes had to be redone may add up to 20 segments at once, and needs only the room for one.
- A batch that only deletes, or appends to missing cards, is never throttled, since it adds no segment. One whose cards are only deleted after `publish` began may still be.
- A pause ends early if the backlog falls to where importers run freely. Importers that wait for room don't go in any set order.
- A *rewrite* is due for an idle segment whose deleted or revised documents are more than half of its size, measured as for copying. A merger replaces it with one that has just its live documents.
- A rewrite starts only when no merge could, whether new or stopped. The one that copies least goes first, and a stopped one wins a tie.
- A segment doesn't count in the backlog for awaiting or undergoing a rewrite. In every other way a rewrite is a merge.
- A deleted document's memory is freed once its segment has been merged, rewritten or emptied, and no view holds it.
- If a limit or a panic stops a merger, its merge stays in the backlog, and is done again from the same segments by the next merger that finds no cheaper one. A new merge wins a tie. It's still the one merge, so its segments join no other.
- A merge that keeps being stopped is never given up. If it stops every merger, it holds up the dearer merges and all rewrites, and in the end the importers.
- A publish holds the lock for a time that grows with the cards that it revises or deletes. 25 ms for a million is acceptable.
- `expect_importers` adds to the number still expected. `importer_finished` does nothing when none is, and isn't counted against a later import. An importer that fails without calling it stays expected.
- A segment holds fewer than 2^32 documents, and building a larger one is a panic.
