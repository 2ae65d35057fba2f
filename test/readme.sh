#!/bin/sh
# Callers copy README.md's examples, so those have to be the code that's tested.

set -e
. test/support/callers.sh

# The sync is demo/kept.stet, without its heading and with the import that a caller writes.
readme_example '## Keeping one table' > "$work/example"
sed '1,/^$/d; s|^import iblt|import sync/iblt|' demo/kept.stet | diff "$work/example" -

# Runs the program below a heading, and compares what it prints with the other arguments. The seed
# is fixed, since a random one gives an incomplete listing once in a long while.
expect_output() {
  readme_example "$1" | sed 's|Random.bytes(8).load_le64(0)|1|' > "$work/caller/src/main.stet"
  shift
  (cd "$work/caller" && stet run src/main.stet) > "$work/output"
  printf '%s\n' "$@" | diff - "$work/output"
}

stet new "$work/caller" tool empty
(cd "$work/caller" && stet add "$package" sync/iblt)
expect_output '## Finding what differs' 'only ours: birch' 'only theirs: cedar'
expect_output '## Listing by key' \
  'only ours: birch' 'only theirs: cedar' 'changed: ash, ours v1, theirs v2'
