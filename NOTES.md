# Notes

## Open questions about the spec
- It fixes the width of values, but not of keys. Here a key has any size up to a maximum that the caller chooses.
- It doesn't say what adding the same entry twice means. Here a table counts copies, and lists such an entry once, with its number of copies.

## Rules that must always hold
1. Adding an entry and then removing it leaves every cell exactly as it was.
2. The order in which I add and remove entries never matters.
3. What both devices hold cancels, however much of it there is.
4. A listing is called complete only when every cell has been emptied, so nothing is missing from it.
5. An overloaded table gives me what it recovered, and says that it's incomplete. It never makes up an entry, or puts one on the wrong side.
6. A table of the suggested size nearly always lists the whole difference.
7. Nothing that the other device sends can crash or hang my program.
