# Notes

## Open questions about the spec
None.

## Rules that must always hold
1. Adding an entry and then removing it leaves every cell exactly as it was, and the order in which I add and remove entries never matters. That goes for an estimator too.
2. What both devices hold cancels, however much of it there is, in a table or an estimate.
3. A listing is called complete only when every cell has been emptied, so nothing is missing from it. Otherwise it gives me all that peeling can recover, and says that it's incomplete. It never makes up an entry, or puts one on the wrong side.
4. A listing by key reports no key twice. If it's incomplete, a key that it found on just one side is unpaired, and never only ours or only theirs.
5. Subtracting the other way round swaps ours and theirs in a listing by key, and changes nothing else.
6. A table of the suggested size nearly always lists the whole difference.
7. A table that was shrunk or extended is exactly the table that the same records would make at that size.
8. An extension joins only to exactly the table that it extends, but for a chance of about one in 2^60. A refusal changes nothing.
9. A table, an estimator or an extension reads back from its own bytes as it was, and bytes that were damaged on the way, or on disk, are refused.
10. Nothing that the other device sends or asks for can crash or hang my program, even with a correct checksum. So a sync always ends, and it gives up for size only after the whole kept tables have been tried.
11. What README.md calls proved, a program that imports the package can rely on.

## Other rules
- Listing and joining leave the table as it is.
- If several things are wrong, a refusal names the first of these: the seed, the size of an entry, the number of cells, and for an extension the contents. A suggestion is refused for the seeds before its limit, even if that's below 48.
- An empty table is only read from the bytes that `to_bytes` writes for it, even if the checksum is right, since a longer run of zeros means that its cells were wiped.
- A sync takes an extension to another size than it asked for, if our kept table can shrink to that size. It still tries more cells than before.
