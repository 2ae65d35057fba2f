// Lists a table by key. Once both sides of a listing are sorted, one pass over them meets all of
// each key's entries together.

part of iblt

// A key that each side has with a different value.
pub data ChangedKey { key: List<u8>, ours: List<u8>, theirs: List<u8> }

// A key with several values on one side, or several copies of one. It has all of the key's entries
// that were listed, and each side's are in order of their values.
pub data RepeatedKey { key: List<u8>, ours: List<Entry> = [], theirs: List<Entry> = [] }

// What happened to each key that differs. A key is in just one of these lists. Each list is in
// order of the keys' unsigned bytes, and a key comes before a longer one that begins with it.
pub data KeyDifference {
  only_ours: List<Entry> = [],
  only_theirs: List<Entry> = [],
  changed: List<ChangedKey> = [],
  repeated: List<RepeatedKey> = [],
}

// What could be recovered of a KeyDifference, in the same order. A key that was found on just one
// side is `unpaired`, since the other side may have it too, among the entries that are missing.
pub data PartialKeyDifference {
  unpaired: Difference = Difference {},
  changed: List<ChangedKey> = [],
  repeated: List<RepeatedKey> = [],
}

pub type KeyListing = complete(KeyDifference) | incomplete(PartialKeyDifference)

// Lists the same entries as `list`, by what happened to each key, and leaves the table as it is.
//
// This is meant for devices that hold each key once. What both hold cancels, so a key that's held
// more than once may not show as repeated.
pub fn Table.list_by_key(self) -> KeyListing {
  match take @list() {
    :complete(found) => :complete(found.by_key())
    :incomplete(found) => {
      KeyDifference { only_ours, only_theirs, changed, repeated } = take found.by_key()
      unpaired = Difference { ours: only_ours, theirs: only_theirs }
      :incomplete(PartialKeyDifference { unpaired, changed, repeated })
    }
  }
}

// The entries are moved and not copied, since copying wide values takes longer than the sort.
fn Difference.by_key(take self) -> KeyDifference {
  var ours = stacked(take @ours), theirs = stacked(take @theirs), keys = KeyDifference {}
  while lowest_key(ours, theirs) is some(key) {
    (our_entries, their_entries) = (pop_entries(edit ours, key), pop_entries(edit theirs, key))
    keys.report(key, our_entries, their_entries)
  }

  keys
}

// Sorts the entries into a stack, with the lowest key last. Sorting by the values too would take
// several times as long, and only a repeated key needs that.
fn stacked(take entries: List<Entry>) -> List<Entry> {
  entries.sort_by(entry => entry.key[..])
  entries.reverse()
  entries
}

fn lowest_key(ours: [Entry], theirs: [Entry]) -> List<u8>? {
  match (ours, theirs) {
    ([], []) => none
    ([.., our], []) => our.key
    ([], [.., their]) => their.key
    ([.., our], [.., their]) => if our.key < their.key { our.key } else { their.key }
  }
}

// Takes the entries that have this key off the top of a stack, and puts their values in order.
fn pop_entries(edit stack: List<Entry>, key: [u8]) -> List<Entry> {
  var from = stack.size
  while from > 0 and stack[from - 1].key == key { from -= 1 }
  var entries = stack.split_off(from)
  entries.sort_by(entry => entry.value[..])
  entries
}

fn KeyDifference.report(
  edit self,
  take key: List<u8>,
  take ours: List<Entry>,
  take theirs: List<Entry>,
) {
  match (ours, theirs) {
    ([Entry { copies: 1, .. }], []) => @only_ours.append(ours)
    ([], [Entry { copies: 1, .. }]) => @only_theirs.append(theirs)
    ([Entry { copies: 1, .. }], [Entry { copies: 1, .. }]) =>
      @changed.push(ChangedKey { key, ours: ours.remove(0).value, theirs: theirs.remove(0).value })
    else => @repeated.push(RepeatedKey { key, ours, theirs })
  }
}
