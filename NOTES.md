# Notes

## Open questions about the spec
None.

## Rules that must always hold
1. Adding an entry and then removing it leaves every cell exactly as it was.
2. The order in which I add and remove entries never matters, in a table or an estimator.
3. What both devices hold cancels, however much of it there is, in a table or an estimate.
4. A listing is called complete only when every cell has been emptied, so nothing is missing from it.
5. An overloaded table gives me all that peeling can recover, and says that it's incomplete. It never makes up an entry, or puts one on the wrong side.
6. A table of the suggested size nearly always lists the whole difference.
7. Nothing that the other device sends or asks for can crash or hang my program, even with a correct checksum.
8. Bytes that were damaged on the way, or on disk, are refused.
9. A table, an estimator or an extension reads back from its own bytes as it was.
10. A table that was shrunk or extended is exactly the table that the same records would make at that size.
11. An extension joins only to exactly the table that it extends, but for a chance of about one in 2^60. A refusal changes nothing.
12. A listing by key reports no key twice.
13. Subtracting the other way round swaps ours and theirs in a listing by key, and changes nothing else.
14. An incomplete listing gives a key that it found on just one side as unpaired, and never as only ours or only theirs.
15. What README.md calls proved, a program that imports the package can rely on.
16. A sync always ends, and gives up for size only after the whole kept tables have been tried.

## Other rules
- Removing an entry that isn't there is allowed, and it's then listed as theirs.
- A table has from 4 to 2^32 - 1 cells. A key and a value can each have up to 16 MB, and either can be empty.
- Listing leaves the table as it is. `list` gives its entries in no particular order.
- A listing by key has the same entries, and calls each key only ours, only theirs, changed or repeated. A key is repeated if one side has several values of it or several copies of one, and then none of its entries is paired.
- Keys are the same only if their lengths and bytes are. Those of each kind are in order of their unsigned bytes, with a key before a longer one that begins with it, and so are a repeated key's values on each side.
- Listing by key adds only the time to sort the entries.
- A suggestion has room for a fifth more entries than the estimate, and 4 more.
- An empty table is only read from the bytes that `to_bytes` writes for it, even if the checksum is right, since a longer run of zeros means that its cells were wiped.
- The same entries, format and sizes give the same bytes in every version that has the checksum, for an extension too, so that different versions can reconcile.
- Asking for a size with at least a negative number of cells gives the smallest size, as 0 does.
- Joining gives a new table, and leaves the smaller one as it is. It checks the seed, the entry size, the number of cells and then the contents, and reports the first that differs.
- A suggestion between estimators with different seeds is refused for the seeds, even if its limit is below 48 too.
- A sync takes an extension to another size than it asked for, if our kept table can shrink to that size. It still tries more cells than before.
