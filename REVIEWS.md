# Reviews

## 2027-01-07, of 84a0936
I found one bug, in the README's example and the demo, and none in the package's own calls.

### Bug: the kept-table sync gives up on differences that the kept tables can list
- **Input:** `Kept` and `find_difference`, copied from "Keeping one table" in README.md, with `Format { max_key_size: 8, value_size: 4, seed: 1 }`. Both devices hold keys 0 to 999,999, big-endian. Our value is the key's number. Theirs is the same, but one more for the keys below 75,000, so 150,000 entries differ.
- **Right answer:** those 150,000 entries. The example says that it "returns none if even the kept tables are too small", and the README says that 221,760 cells list about 168,000. They aren't too small here: `ours.table.minus(theirs.table).list_by_key()` is complete, with all 75,000 edits.
- **What it did:** it returned none, without trying a table. So a program that copies the example falls back on sending its million records.
- **How often:** over 20 seeds, it returned none for 1 at 130,000 entries, 10 at 140,000, 18 at 150,000, and all 20 at 160,000 and at 168,000. The kept tables listed every one of those completely.
- **The demo's functions do the same.** With seed 1, "note-0" to "note-159999" on the laptop and nothing on the phone, `send_reply` fails with "about 166446 entries differ, which is too many for a max_cells of 221760", though the kept tables list that completely.

### For the owner to decide
README.md or the code's comments name each of these limits, so I don't count them as bugs. I tried each, and each could hurt a user.
1. **The other device can crash a caller that writes `cells_for(ours.estimate(theirs))`.** An estimate can pass the 3 billion that `cells_for` takes. An estimator with 32,768 copies each of "a", "b" and "c" (empty values, seed 1) gives 3,221,225,472, and the caller panics. Rule 7 in NOTES.md says that nothing that's sent can do that. `suggest_cells` is safe. Should `cells_for` refuse such a number instead?
2. **`suggest_cells` is no use to a device with few records,** if it follows the comment and allows about one cell for each. A `max_cells` of 3 panics, and 10 or 47 fails even for equal estimators, with "about 0 entries differ, which is too many".
3. **Copies of one entry can stop a sync.** With 380 extra copies of one entry and no other difference, the estimate is 144,400, and `find_difference` returns none, where 24 cells would do. With 65,536 copies, the estimate is 0.
4. **Someone who has seen the seed can spoil syncs, after seconds of work.** For seed 1, one core found the keys 60011147e3ab7d44 and 3a5bbdaf9fa37fbf (hex) in 6 s. With equal values, those two alone leave 221,760 cells incomplete. In 80 cells, if we give them the values 0 and 163,687 and they give them the reverse, the listing is complete and reports nothing. A kept table shows its seed in every sync.
5. **A key that we hold twice can be called only ours, though they have it too.** That's the README's own case of 10 and 11 against 10. A caller that then deletes by key loses the shared value as well.
6. **An incomplete listing's `unpaired` keys** are the open question in NOTES.md. It seems the safe choice to me.

### What else I tried
All of it was from a separate program, through `stet add`.
- 20,000 random pairs of tables against a model in Python, of which 8,970 were overloaded. They had keys of 0 to 23 bytes that begin with one another, values of 0 to 16 bytes, copies, removals of absent entries and odd sizes. One side was shrunk, sent and extended step by step. Every listing by key matched, and no entry was made up.
- 2 million forged tables, estimators and extensions with right checksums, bytes nested 5 million deep, huge counts, and sizes from the least Int to the greatest. Nothing panicked or hung.
- A table of 60 million cells (1.9 GB), and one with 16 MB keys and values. Both read back and listed.
- 14 sizes of difference from 1 to 600, with 60,000 random seeds each. The worst was 23 incomplete listings, well under 1 in 1,000.
- The time to list by key, with ties, wide values and long shared prefixes. It adds about a sort or less, and up to 2.5 times that for long keys that are nearly alike.
- The README's first two examples, and 31 runs of the demo.
