# Reviews

## 2027-01-08, at 58d3884
**No bug found.**

### What I tried
- **Answers.** 670 random histories of puts, deletes, notes, repeated publishes, merges and held views, against a model in Python with its own rule for words. Plain searches, counts, pages, phrases, prefixes, `OR`, exclusions and scores all agreed. They had up to 200,000 ids, batches around 192, 4,096 and 65,536 cards, the extreme ids and limits, many ties, and four merge policies.
- **Threads.** 10,800 publishes of notes by three importers, beside a searcher and three mergers, under three throttles. Deadlines canceled 605 of them, memory limits stopped 2,217, and two of the mergers had limits too. No note was lost or doubled, no failed publish showed, and the backlog always cleared.
- **Words.** Every character up to U+1FFFF against Python's Unicode tables, pasted text, and an accent that comes in a note.
- **Sizes.** A word of 50 MB, a million accents on one letter, 12 million different words, 3 million empty cards, 2,000 cards the size of books, ids that crowd the hash table, and queries of 3,000 terms. No step took over 5 s.
- **The gaps that README.md and NOTES.md name.** Each behaves as they say. Those that could hurt a user follow.

### For the owner to decide
1. **Should a batch of notes always get through?** NOTES.md has this open, and the batch needn't be very large. I appended to every card, each of about 100 words, while another thread kept revising them at random. `publish` keeps a core busy meanwhile, and gives no sign unless it has a deadline.

   | Cards | The other thread revises | The notes took |
   |-|-|-|
   | 1,000 | 50 at a time, nonstop | 3.4 s |
   | 10,000 | 50 at a time, nonstop | Not published in 20 s |
   | 100,000 | 1,000, and then sleeps 1 ms | Not published in 20 s |
   | 100,000 | 1,000, and then sleeps 10 ms | 0.3 s |

2. **Should notes stop waiting once their cards are gone?** With the backlog full and no merger, I published a batch that appends to card 1 and deletes card 2. Half a second later another thread deleted card 1. The batch then only deleted, but it waited until its deadline, so card 2 stayed. NOTES.md allows this, while the ticket says that such a batch is "never throttled". An empty note on a card waits too.
3. **Should a wait that can't end be reported?** With no merger, or with one whose memory limit stops every merge, the 61st batch waits until its deadline. So does `merge_while_importing` after an earlier importer never called `importer_finished`. All three are documented, and no published card is lost.
4. **Should the rule for words cover more pasted text?** `co2` doesn't find "CO₂", which is indexed as "co". Nor does `排放` find "碳税减少排放", or `bold` find "𝐛𝐨𝐥𝐝". Each follows NOTES.md, but the search misses the card without warning.

A ranked search for a word in all of 600,000 Russian cards took 9 s. The owner has already accepted that.

## 2027-01-08, at 496f1e1
**No bug found.** I looked where the review above didn't.

### What I tried
- **Work stopped partway.** CPU limits and cancels ended 890 of 2,400 publishes, 245 mergers and 3,048 ranked searches, on real threads. The cards always matched a plain map, and memory didn't grow. Another 1,200 stopped merges were all taken over after their `cores.each` had ended.
- **Inside an HTTP server** on three cores, with `keep_merging` in the background: 15,542 publishes, some from callers who hung up, beside 3,600 searches. Each search saw only whole batches.
- **Crowds.** 64 importers that share one batch of notes, 64 mergers, 32 readers that never rest, and 500 importing tasks on one thread. Also the smallest and largest `Throttle` and `MergePolicy`. Nothing hung, and no card or note was lost.
- **A large batch among small ones.** 100,000 puts took under 1 s beside up to 100 other importers, even with a slow merger.
- **A long run.** Two million revisions of 2,000 cards, one at a time, kept about 3 MB in use.
- **The lock.** While a million cards with scattered ids were revised, noted or deleted, even during a merge, a reader waited 50 ms at most.
- **Words.** 50,000 cards that mix scripts, accents and unseen characters, by word and by scored prefix. Letters with every pair of combining accents. Long words that share a hash, through deletions and merges. The one miss was two Hangul jamo with an accent between them, which the same jamo without it don't find. Real text doesn't have that.

### For the owner to decide
README.md, NOTES.md or a ticket allows each of these.

1. **Should punctuation around a term silently change a ranked query?** Card 1 is "A carbon tax cuts emissions.", 2 is "Taxes on carbon hurt.", and 3 is "A carbon levy."
   - `carbon -levy` gives 2 and 1. But `carbon (-levy)` gives only 3, the card that was meant to be left out. So does an en dash or a minus sign (U+2212) in place of the `-`, or an unseen U+200E before it.
   - `tax*,` and `tax*?` miss card 2, and so does `tax*` with a U+200E after it.
2. **Should README.md's example page through every match?** Each page scores all the matches again, so the loop in `print_best_first` takes a time that grows with their square. Callers are likely to copy it. These cards have about 100 words.

   | Matches | In pages of 10 | In one call, with no limit |
   |-|-|-|
   | 4,860 | 3.6 s | 9 ms |
   | 9,737 | 12 s | 14 ms |
   | 29,183 | 125 s | 29 ms |

3. **Should batches of notes on the same cards take turns?** This bears on the first open question in NOTES.md. When each importer appended a tag to the same 100,000 cards at once, 4 importers took 1.8 s, 16 took 18 s, and 32 took 82 s on four cores. The same 32 batches took 15 s one after another. Every note arrived.
4. **Should more marks count as apostrophes?** NOTES.md names only ʻ and ʼ. So neither `qur'an` nor `quran` finds "Qurʾān", whose mark is U+02BE.
