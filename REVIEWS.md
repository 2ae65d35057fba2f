# Reviews

## 2027-01-07, of 84a0936
I found one bug, in the README's example and the demo, and none in the package's own calls.

### Bug: the kept-table sync gives up on differences that the kept tables can list
- **Input:** `Kept` and `find_difference`, copied from "Keeping one table" in README.md, with `Format { max_key_size: 8, value_size: 4, seed: 1 }`. Both devices hold keys 0 to 999,999, big-endian. Our value is the key's number. Theirs is the same, but one more for the keys below 75,000, so 150,000 entries differ.
- **Right answer:** those 150,000 entries. The example says that it "returns none if even the kept tables are too small", and the README says that 221,760 cells list about 168,000. They aren't too small here: `ours.table.minus(theirs.table).list_by_key()` is complete, with all 75,000 edits.
- **What it did:** it returned none, without trying a table. So a program that copies the example falls back on sending its million records.
- **How often:** over 20 seeds, it returned none for 1 at 130,000 entries, 10 at 140,000, 18 at 150,000, and all 20 at 160,000 and at 168,000. The kept tables listed every one of those completely.
- **The demo's functions do the same.** With seed 1, "note-0" to "note-159999" on the laptop and nothing on the phone, `send_reply` fails with "about 166446 entries differ, which is too many for a max_cells of 221760", though the kept tables list that completely.

### For the owner to decide
README.md or the code's comments name each of these limits, so I don't count them as bugs. I tried each, and each could hurt a user.
1. **The other device can crash a caller that writes `cells_for(ours.estimate(theirs))`.** An estimate can pass the 3 billion that `cells_for` takes. An estimator with 32,768 copies each of "a", "b" and "c" (empty values, seed 1) gives 3,221,225,472, and the caller panics. Rule 7 in NOTES.md says that nothing that's sent can do that. `suggest_cells` is safe. Should `cells_for` refuse such a number instead?
2. **`suggest_cells` is no use to a device with few records,** if it follows the comment and allows about one cell for each. A `max_cells` of 3 panics, and 10 or 47 fails even for equal estimators, with "about 0 entries differ, which is too many".
3. **Copies of one entry can stop a sync.** With 380 extra copies of one entry and no other difference, the estimate is 144,400, and `find_difference` returns none, where 24 cells would do. With 65,536 copies, the estimate is 0.
4. **Someone who has seen the seed can spoil syncs, after seconds of work.** For seed 1, one core found the keys 60011147e3ab7d44 and 3a5bbdaf9fa37fbf (hex) in 6 s. With equal values, those two alone leave 221,760 cells incomplete. In 80 cells, if we give them the values 0 and 163,687 and they give them the reverse, the listing is complete and reports nothing. A kept table shows its seed in every sync.
5. **A key that we hold twice can be called only ours, though they have it too.** That's the README's own case of 10 and 11 against 10. A caller that then deletes by key loses the shared value as well.
6. **An incomplete listing's `unpaired` keys** are the open question in NOTES.md. It seems the safe choice to me.

### What else I tried
All of it was from a separate program, through `stet add`.
- 20,000 random pairs of tables against a model in Python, of which 8,970 were overloaded. They had keys of 0 to 23 bytes that begin with one another, values of 0 to 16 bytes, copies, removals of absent entries and odd sizes. One side was shrunk, sent and extended step by step. Every listing by key matched, and no entry was made up.
- 2 million forged tables, estimators and extensions with right checksums, bytes nested 5 million deep, huge counts, and sizes from the least Int to the greatest. Nothing panicked or hung.
- A table of 60 million cells (1.9 GB), and one with 16 MB keys and values. Both read back and listed.
- 14 sizes of difference from 1 to 600, with 60,000 random seeds each. The worst was 23 incomplete listings, well under 1 in 1,000.
- The time to list by key, with ties, wide values and long shared prefixes. It adds about a sort or less, and up to 2.5 times that for long keys that are nearly alike.
- The README's first two examples, and 31 runs of the demo.

## 2027-01-07, of a840ae7
A second review, of what the first left out. I found one bug, which stops some programs that import the package from being released, and no wrong answer at run time. The bug above is still open.

### Bug: a program that relies on the package's proofs can't be released
- **Input:** a project from `stet new app tool`, with the package added as README.md says. Its src/main.stet is the README's first example, with the line `must not panic` at the top. Run `stet release`.
- **Right answer:** a release. The spec asks for a package that other programs import, the README says it's proved that no call panics, and that line is how a caller relies on it. The same program is released with the package as it was just before 651fc4d, and isn't with that commit.
- **What it did:** `release: FAILED: the claim at deps/sync.iblt/iblt.stet:46 isn't proved`, and "`list` may panic". `stet prove` fails too. It's the same with an empty cache, and with the package marked `trusted`. The lines that it reports are all in the package, apart from the call to `list`.
- **These fail too,** each with an empty cache:
  - The README's `list_by_key` example with `must not panic`, at by_key.stet:62, proofs/packing.stet:79 and proofs/quarters.stet:52.
  - The first example with `must terminate`, though the README says it's proved that `list` always ends.
  - A program with no `must` line, and a function that takes a table `t`, adds an entry, removes it and returns `t`, with `claim if succeeds { result == old t }`. That's the spec's own rule.
- **What still passes:** both examples as they're written, and the first with `must only panic explicitly`. So does `must not panic`, in the callers that I tried that never list. The package's own `stet release` passes, as does `stet prove deps` in the caller, so neither shows this. `stet publish` passes too, but prints a `malformed-claim` error for by_key.stet, and says that importers will have to prove the claims again.

### For the owner to decide
1. **A record that's removed twice comes back.** NOTES.md allows removing what isn't there. If both devices delete "ash", and we call `remove` twice, a complete listing calls it only theirs, with its old value, though their table is empty. A caller that inserts such keys restores the deleted record. README.md doesn't warn of it, and a kept table is where a repeated delete is likely.
2. **The retry loop in the README and the demo trusts the other device to send the size that was asked for.** As they're written, both devices are in one process, so it does. I gave the same loop a peer that always answers with an extension for other contents, and then with its first 48 cells again. It was still going when I stopped it after 5,000 rounds. A program that copies it for a real peer would break rule 7 in NOTES.md.
3. **A caller's `export fn` can't pass on some of the package's failures.** `fails iblt.BadEntry` doesn't build for Python, Rust or Go, because `Width` "isn't pub, or is in a private module". For Python, `CantShrink` and `CantExtend` are refused in the same way. They build for JavaScript and Wasm, and catching them first works. Nothing promises this.

### What else I tried
All of it was from separate programs, through `stet add`, and none of it showed a fault.
- 1,500 tables against a Python model with its own SipHash, packing and peeling, of which 336 were overloaded. They had keys of up to 700 bytes with long shared prefixes, values of up to 300, seeds of 0, 2^63 and 2^64 - 1, and up to 100,000 entries. The cells' bytes and the listings by key matched exactly, and each extension joined.
- The same 1,500 in JavaScript and Wasm builds. Their tables, estimators, extensions and listings were the same as the native ones, byte for byte.
- All 10,000 pairs of sizes that are multiples of 4 up to 400, synced through their greatest common divisor as the README says.
- 200 million entries in a table sized for 10, removed until 10 were left, and sent in the README's `Message`. It listed 10, and the estimate at the peak was 3% high.
- `cells_for` and `suggest_cells` at 300,000, 1 million and 10 million entries, with 242 seeds in all. None was too small.
- The time to write, read, shrink, extend and list 300 MB tables with values of 1 KB to 64 KB, which was at most 1.5 s each. Listing 4 million entries by key took at most 30% longer than `list`, whether each key was on just one side, changed or repeated.
