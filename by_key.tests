// Compares listings by key with a plain model, which looks each key up and has its own sort.

import random
import ./tests/helpers { Between }
import ./tests/tampering { with_cells_exchanged }

fn comes_before(a: [u8], b: [u8]) -> Bool {
  for at in 0..min(a.size, b.size) {
    if a[at] != b[at] { return Int(a[at]) < Int(b[at]) }
  }

  a.size < b.size
}

// Returns each of these once, in order.
fn ordered(items: [List<u8>]) -> List<List<u8>> {
  var done = List<List<u8>>()
  for item in items {
    if not done.has(item) {
      done.insert(done.count(other => comes_before(other, item)), item)
    }
  }

  done
}

fn entries_of(side: [Entry], key: [u8]) -> List<Entry> {
  found = side.filter(entry => entry.key == key)
  ordered(found.map(entry => entry.value))
    .flat_map(value => found.filter(entry => entry.value == value))
}

fn plain_by_key(listed: Difference) -> KeyDifference {
  var keys = KeyDifference {}
  for key in ordered((listed.ours + listed.theirs).map(entry => entry.key)) {
    (ours, theirs) = (entries_of(listed.ours, key), entries_of(listed.theirs, key))
    match (ours.sum(entry => entry.copies), theirs.sum(entry => entry.copies)) {
      (1, 0) => keys.only_ours.push(ours[0])
      (0, 1) => keys.only_theirs.push(theirs[0])
      (1, 1) => keys.changed.push(ChangedKey { key, ours: ours[0].value, theirs: theirs[0].value })
      else => keys.repeated.push(RepeatedKey { key, ours, theirs })
    }
  }

  keys
}

// An unpaired key is taken as one side's only, so that both kinds of listing are checked alike.
fn keys_in(listing: KeyListing) -> KeyDifference {
  match listing {
    :complete(keys) => keys
    :incomplete(PartialKeyDifference { unpaired, changed, repeated }) => KeyDifference {
      only_ours: unpaired.ours,
      only_theirs: unpaired.theirs,
      changed,
      repeated,
    }
  }
}

fn swapped(keys: KeyDifference) -> KeyDifference {
  KeyDifference {
    only_ours: keys.only_theirs,
    only_theirs: keys.only_ours,
    changed: keys.changed.map(was => ChangedKey { ..was, ours: was.theirs, theirs: was.ours }),
    repeated: keys.repeated.map(was => RepeatedKey { ..was, ours: was.theirs, theirs: was.ours }),
  }
}

// Lists the difference by key, and checks that against the model and the rules that must hold.
fn checked_listing(ours: Table, theirs: Table) -> KeyListing {
  listing = ours.minus(theirs).list_by_key()
  keys = keys_in(listing)
  match ours.minus(theirs).list() {
    :complete(listed) => expect listing == :complete(plain_by_key(listed))
    :incomplete(listed) => expect listing is :incomplete(_) and keys == plain_by_key(listed)
  }

  reported = (keys.only_ours + keys.only_theirs).map(entry => entry.key)
    + keys.changed.map(changed => changed.key)
    + keys.repeated.map(repeated => repeated.key)
  expect Set.of(reported).size == reported.size

  other_way = theirs.minus(ours).list_by_key()
  expect (other_way is :complete(_)) == (listing is :complete(_))
  expect keys_in(other_way) == swapped(keys)
  listing
}

// There are only a few bytes to choose from, so that keys often meet or begin with one another.
fn some_bytes(edit rng: random.Rng, size: Size) -> List<u8> {
  List.filled_by(size, _ => [u8(0), 0x7f, 0x80, 0xff][rng.below(4)])
}

fn random_table(edit rng: random.Rng, entry_count: Size, cell_count: CellCount) -> Table {
  var table = Table.new(Format { max_key_size: 4, value_size: 2, seed: 1 }, cell_count)
  for _ in 0..entry_count {
    key_size = rng.below(5)
    (key, value) = (some_bytes(edit rng, key_size), some_bytes(edit rng, 2))
    table.add(key, value)
  }

  table
}

test "a listing by key agrees with the model, either way round" (
  our_count: Between<0, 100>,
  their_count: Between<0, 100>,
  cell_count: Between<4, 300>,
  seed: u64,
) {
  var rng = random.new(seed)
  ours = random_table(edit rng, our_count, cell_count)
  _ = checked_listing(ours, random_table(edit rng, their_count, cell_count))
}

test "so does that of a table that's about as full as it can be" {
  var rng = random.new(1)
  listings = List.filled_by(40, _ => {
    ours = random_table(edit rng, 100, 220)
    checked_listing(ours, random_table(edit rng, 100, 220))
  })

  // The tables include ones that peel all the way, and ones that get stuck partway.
  for is_complete in [true, false] {
    expect listings.any(listing => {
      keys = keys_in(listing)
      (listing is :complete(_)) == is_complete
        and not keys.only_ours.is_empty()
        and not keys.only_theirs.is_empty()
        and not keys.changed.is_empty()
        and not keys.repeated.is_empty()
    })
  }
}

test "so does that of a forged table, in which two cells of one quarter have changed places" (
  entry_count: Between<0, 100>,
  seed: u64,
) {
  var rng = random.new(seed)
  honest = random_table(edit rng, entry_count, 160)
  (first, second) = (rng.below(40), rng.below(40))
  _ = checked_listing(random_table(edit rng, 20, 160), with_cells_exchanged(honest, first, second))
}
