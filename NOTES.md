# Notes

## Open questions about the spec
None.

## Rules that must always hold
1. Adding an entry and then removing it leaves every cell exactly as it was.
2. The order in which I add and remove entries never matters, in a table or an estimator.
3. What both devices hold cancels, however much of it there is, in a table or an estimate.
4. A listing is called complete only when every cell has been emptied, so nothing is missing from it.
5. An overloaded table gives me all that peeling can recover, and says that it's incomplete. It never makes up an entry, or puts one on the wrong side.
6. A table of the suggested size nearly always lists the whole difference.
7. Nothing that the other device sends or asks for can crash or hang my program, even with a correct checksum.
8. Bytes that were damaged on the way, or on disk, are refused.
9. A table, an estimator or an extension reads back from its own bytes as it was.
10. A table that was shrunk or extended is exactly the table that the same records would make at that size.
11. An extension joins only to exactly the table that it extends, but for a chance of about one in 2^60. A refusal changes nothing.

## Other rules
- Removing an entry that isn't there is allowed, and it's then listed as theirs.
- A table has from 4 to 2^32 - 1 cells. A key and a value can each have up to 16 MB, and either can be empty.
- Listing leaves the table as it is, and gives its entries in no particular order.
- A suggestion has room for a fifth more entries than the estimate, and 4 more.
- An empty table is only read from the bytes that `to_bytes` writes for it, even if the checksum is right, since a longer run of zeros means that its cells were wiped.
- The same entries, format and sizes give the same bytes in every version that has the checksum, for an extension too, so that different versions can reconcile.
- Asking for a size with at least a negative number of cells gives the smallest size, as 0 does.
- Joining gives a new table, and leaves the smaller one as it is. It checks the seed, the entry size, the number of cells and then the contents, and reports the first that differs.
