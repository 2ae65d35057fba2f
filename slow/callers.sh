#!/bin/sh
# A program that imports the package proves again whatever it relies on, without the package's
# saved proofs, so the package's own proof doesn't show that it can be released. Run this at the
# project's top after a change to a claim or a proof. It takes several minutes.

. test/support/callers.sh
status=0

for heading in '## Finding what differs' '## Listing by key'; do
  for rule in 'must not panic' 'must terminate'; do
    { echo "$rule"; readme_example "$heading"; } |
      release_caller "the example of '$heading' under '$rule'" || status=1
  done
done

release_caller 'a claim that removing undoes adding' <<'END' || status=1
import sync/iblt { Format, Table }

fn add_and_remove(take table: Table, key: [u8], value: [u8]) -> Table {
  claim if succeeds { result == old table }

  table.add(key, value)
  table.remove(key, value)
  table
}

fn main() {
  table = Table.new(Format { max_key_size: 16, value_size: 2, seed: 1 }, 48)
  Console.print("{add_and_remove(table, "ash", "v1").is_empty()}")
}
END

# Whatever a peer sends, a sync can't crash or go on for ever.
{
  printf '%s\n' 'must not panic' 'must terminate'
  readme_example '## Keeping one table'
  cat <<'END'

fn main() {
  var ours = Kept.new(Format { max_key_size: 16, value_size: 2, seed: 1 })
  theirs = copy ours
  ours.add("ash", "v1")
  ours.remove("elm", "v1")
  Console.print("{find_difference(ours, theirs) is none}")

  // For all that the prover knows, this peer may send anything.
  reply = Random.bytes(999)
  Console.print("{ours.list_against(reply, complete_entries, _ => Random.bytes(999)) is none}")
  Console.print("{ours.list_against(reply, complete_keys, _ => Random.bytes(999)) is none}")
}
END
} | release_caller 'the kept-table sync' || status=1

# README.md calls each of these laws proved, so a caller has to be able to claim it too.
{
  printf '%s\n' 'must not panic' 'must terminate'
  sed 's|^import \./|import sync/|' proved.stet
  echo 'fn main() {}'
} | release_caller 'the laws of proved.stet' || status=1

# Publishing passes even if claims aren't proved for importers, so it's the report that counts.
stet publish "$work/published" iblt 1.0.0 > "$work/report" 2>&1 || status=1
rm -f package.proved  # That's the record of this trial version.
if grep -q 'will assume its claims' "$work/report" && ! grep -q 'error:\|warning:' "$work/report"
then
  echo 'published'
else
  echo 'NOT published cleanly'
  cat "$work/report"
  status=1
fi

exit $status
