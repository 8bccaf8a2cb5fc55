# Reviews

## 2027-01-08, at 58d3884
**No bug found.**

### What I tried
- **Answers.** 670 random histories of puts, deletes, notes, repeated publishes, merges and held views, against a model in Python with its own rule for words. Plain searches, counts, pages, phrases, prefixes, `OR`, exclusions and scores all agreed. They had up to 200,000 ids, batches around 192, 4,096 and 65,536 cards, the extreme ids and limits, many ties, and four merge policies.
- **Threads.** 10,800 publishes of notes by three importers, beside a searcher and three mergers, under three throttles. Deadlines canceled 605 of them, memory limits stopped 2,217, and two of the mergers had limits too. No note was lost or doubled, no failed publish showed, and the backlog always cleared.
- **Words.** Every character up to U+1FFFF against Python's Unicode tables, pasted text, and an accent that comes in a note.
- **Sizes.** A word of 50 MB, a million accents on one letter, 12 million different words, 3 million empty cards, 2,000 cards the size of books, ids that crowd the hash table, and queries of 3,000 terms. No step took over 5 s.
- **The gaps that README.md and NOTES.md name.** Each behaves as they say. Those that could hurt a user follow.

### For the owner to decide
1. **Should a batch of notes always get through?** NOTES.md has this open, and the batch needn't be very large. I appended to every card, each of about 100 words, while another thread kept revising them at random. `publish` keeps a core busy meanwhile, and gives no sign unless it has a deadline.

   | Cards | The other thread revises | The notes took |
   |-|-|-|
   | 1,000 | 50 at a time, nonstop | 3.4 s |
   | 10,000 | 50 at a time, nonstop | Not published in 20 s |
   | 100,000 | 1,000, and then sleeps 1 ms | Not published in 20 s |
   | 100,000 | 1,000, and then sleeps 10 ms | 0.3 s |

2. **Should notes stop waiting once their cards are gone?** With the backlog full and no merger, I published a batch that appends to card 1 and deletes card 2. Half a second later another thread deleted card 1. The batch then only deleted, but it waited until its deadline, so card 2 stayed. NOTES.md allows this, while the ticket says that such a batch is "never throttled". An empty note on a card waits too.
3. **Should a wait that can't end be reported?** With no merger, or with one whose memory limit stops every merge, the 61st batch waits until its deadline. So does `merge_while_importing` after an earlier importer never called `importer_finished`. All three are documented, and no published card is lost.
4. **Should the rule for words cover more pasted text?** `co2` doesn't find "CO₂", which is indexed as "co". Nor does `排放` find "碳税减少排放", or `bold` find "𝐛𝐨𝐥𝐝". Each follows NOTES.md, but the search misses the card without warning.

A ranked search for a word in all of 600,000 Russian cards took 9 s. The owner has already accepted that.
