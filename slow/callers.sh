#!/bin/sh
# A program that imports the package proves again whatever it relies on, without the package's
# saved proofs, so the package's own proof doesn't show that it can be released. Run this at the
# project's top after a change to a claim or a proof. It takes several minutes.

. test/support/callers.sh
status=0

for heading in '# iblt' '## Listing by key'; do
  for rule in 'must not panic' 'must terminate'; do
    { echo "$rule"; readme_example "$heading"; } |
      release_caller "the example of '$heading' under '$rule'" || status=1
  done
done

release_caller 'a claim that removing undoes adding' <<'END' || status=1
import sync/iblt { Format, Table }

fn add_and_remove(take table: Table, key: [u8], value: [u8]) -> Table {
  claim if succeeds { result == old table }

  table.add(key, value)
  table.remove(key, value)
  table
}

fn main() {
  table = Table.new(Format { max_key_size: 16, value_size: 2, seed: 1 }, 48)
  Console.print("{add_and_remove(table, "ash", "v1").is_empty()}")
}
END

# This passes even if it has errors, so it's the report that counts.
stet publish "$work/published" iblt 1.0.0 > "$work/report" 2>&1 || status=1
if grep 'error:' "$work/report"; then status=1; else echo 'published'; fi

exit $status
