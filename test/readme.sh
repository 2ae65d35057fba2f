#!/bin/sh
# Callers copy README.md's examples, so those have to be the code that's tested.

. test/support/callers.sh

# The sync is demo/kept.stet, without its heading and with the import that a caller writes.
readme_example '## Keeping one table' > "$work/example"
sed '1,/^$/d; s|^import iblt|import sync/iblt|' demo/kept.stet | diff "$work/example" -
