#!/bin/sh
# Callers copy README.md's example of keeping one table, so the copy that's tested has to be the
# same, apart from its imports.

. test/support/callers.sh

{ readme_example '## Keeping one table' | sed -n '/^type Kept /,$p'; echo; } > "$work/example"
sed -n '/^type Kept /,/^\/\/ The example ends here/p' tests/kept.tests | sed '$d' |
  diff "$work/example" -
