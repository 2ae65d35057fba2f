// Lists a table by key. Once both sides of a listing are sorted, one pass over them meets all of
// each key's entries together.

part of iblt

// A key that each side has with a different value.
pub data ChangedKey { key: List<u8>, ours: List<u8>, theirs: List<u8> }

// A key with several values on one side, or several copies of one. It has all of the key's entries
// that were listed, and each side's are in order of their values.
pub data RepeatedKey { key: List<u8>, ours: List<Entry> = [], theirs: List<Entry> = [] }

// What happened to each key that differs. A key is in just one of these lists. Each list is in
// order of the keys' unsigned bytes, and a key comes before a longer one that begins with it.
pub data KeyDifference {
  only_ours: List<Entry> = [],
  only_theirs: List<Entry> = [],
  changed: List<ChangedKey> = [],
  repeated: List<RepeatedKey> = [],
}

// What could be recovered of a KeyDifference, in the same order. A key that was found on just one
// side is `unpaired`, since the other side may have it too, among the entries that are missing.
pub data PartialKeyDifference {
  unpaired: Difference = Difference {},
  changed: List<ChangedKey> = [],
  repeated: List<RepeatedKey> = [],
}

pub type KeyListing = complete(KeyDifference) | incomplete(PartialKeyDifference)

// Lists the same entries as `list`, by what happened to each key, and leaves the table as it is.
//
// This is meant for devices that hold each key once. What both hold cancels, so a key that's held
// more than once may not show as repeated.
pub fn Table.list_by_key(self) -> KeyListing {
  claim terminates

  // It's complete exactly when `list` is, and has the same entries.
  claim match @list() {
    :complete(listed) => result is :complete(keys) and keys.is_grouping_of(listed)
    :incomplete(listed) => result is :incomplete(keys) and keys.as_whole().is_grouping_of(listed)
  }

  // A record that was only edited is never reported as one to insert or delete.
  claim if result is :complete(keys) and @list() is :complete(listed) {
    shares_no_key(keys.only_ours, listed.theirs) and shares_no_key(keys.only_theirs, listed.ours)
  }

  match take @list() {
    :complete(found) => :complete(found.by_key())
    :incomplete(found) => {
      KeyDifference { only_ours, only_theirs, changed, repeated } = take found.by_key()
      unpaired = Difference { ours: only_ours, theirs: only_theirs }
      :incomplete(PartialKeyDifference { unpaired, changed, repeated })
    }
  }
}

// The entries are moved and not copied, since copying wide values takes longer than the sort.
fn Difference.by_key(take self) -> KeyDifference {
  proved require are_listable(@ours, @theirs)
  claim result.is_grouping_of(old self)
  claim shares_no_key(result.only_ours, old @theirs)
    and shares_no_key(result.only_theirs, old @ours)

  spec listed = self
  var ours = stacked(take @ours), theirs = stacked(take @theirs), keys = KeyDifference {}
  while lowest_key(ours, theirs) is some(key) {
    invariant is_stack(ours) and is_stack(theirs) and are_listable(ours, theirs)
    invariant every entry: Entry {
      keys.times_ours(entry) + ours.count_of(entry) == listed.ours.count_of(entry)
    }

    invariant every entry: Entry {
      keys.times_theirs(entry) + theirs.count_of(entry) == listed.theirs.count_of(entry)
    }

    invariant keys.is_well_formed()
    invariant every entry in ours + theirs { keys.is_below(entry.key) }
    decreases ours.size + theirs.size

    (our_entries, their_entries) = (pop_entries(edit ours, key), pop_entries(edit theirs, key))
    keys.report(key, our_entries, their_entries)
  }

  proof lone_keys_are_on_one_side(keys, listed)
  keys
}

// Sorts the entries into a stack, with the lowest key last. Sorting by the values too would take
// several times as long, and only a repeated key needs that.
fn stacked(take entries: List<Entry>) -> List<Entry> {
  claim is_stack(result) and is_permutation(result, old entries)

  entries.sort_by(entry => entry.key[..])
  entries.reverse()
  entries
}

fn lowest_key(ours: [Entry], theirs: [Entry]) -> List<u8>? {
  proved require is_stack(ours) and is_stack(theirs)
  claim (result is none) == (ours.is_empty() and theirs.is_empty())
  claim if result is some(key) {
    (ours + theirs).any(entry => entry.key == key)
      and (ours + theirs).all(entry => entry.key >= key)
  }

  match (ours, theirs) {
    ([], []) => none
    ([.., our], []) => our.key
    ([], [.., their]) => their.key
    ([.., our], [.., their]) => if our.key < their.key { our.key } else { their.key }
  }
}

// Takes the entries that have this key off the top of a stack, and puts their values in order.
fn pop_entries(edit stack: List<Entry>, key: [u8]) -> List<Entry> {
  proved require is_stack(stack) and every entry in stack { entry.key >= key }
  claim stack.is_prefix_of(old stack) and is_permutation(result, (old stack)[stack.size..])
  claim every entry: Entry {
    result.count_of(entry) + stack.count_of(entry) == (old stack).count_of(entry)
  }

  claim is_run_of(result, key) and every entry in stack { entry.key > key }

  var from = stack.size
  while from > 0 and stack[from - 1].key == key { from -= 1 }
  var entries = stack.split_off(from)
  entries.sort_by(entry => entry.value[..])
  entries
}

fn KeyDifference.report(
  edit self,
  take key: List<u8>,
  take ours: List<Entry>,
  take theirs: List<Entry>,
) {
  proved require is_run_of(ours, key) and is_run_of(theirs, key) and ours.size + theirs.size > 0
  proved require are_listable(ours, theirs) and @is_below(key)
  proved require @is_well_formed()
  claim @is_well_formed()
  claim every later: List<u8> {
    if later > old key { @is_below(later) }
  }

  claim every entry: Entry {
    @times_ours(entry) == (old self).times_ours(entry) + (old ours).count_of(entry)
  }

  claim every entry: Entry {
    @times_theirs(entry) == (old self).times_theirs(entry) + (old theirs).count_of(entry)
  }

  match (ours, theirs) {
    ([Entry { copies: 1, .. }], []) => @only_ours.append(ours)
    ([], [Entry { copies: 1, .. }]) => @only_theirs.append(theirs)
    ([Entry { copies: 1, .. }], [Entry { copies: 1, .. }]) =>
      @changed.push(ChangedKey { key, ours: ours.remove(0).value, theirs: theirs.remove(0).value })
    else => @repeated.push(RepeatedKey { key, ours, theirs })
  }
}

// These three only serve the proof, but they can't go in proofs/. A `proved require` names them,
// and importers would then refuse it as malformed.

// Whether the entries are in order of their keys, with the lowest last.
spec fn is_stack(entries: [Entry]) -> Bool { entries.sorted((a, b) => a.key > b.key) }

// Whether these could be the two sides of a listing.
spec fn are_listable(ours: [Entry], theirs: [Entry]) -> Bool {
  (every entry in ours + theirs { entry.copies >= 1 }) and every our in ours {
    every their in theirs { our.key != their.key or our.value != their.value }
  }
}

// Whether every key that's been reported comes before this one.
spec fn KeyDifference.is_below(self, key: [u8]) -> Bool {
  (@only_ours + @only_theirs).all(entry => entry.key < key)
    and @changed.all(changed => changed.key < key)
    and @repeated.all(repeated => repeated.key < key)
}

// The terms of the claims above. Those that are public are for importers' proofs (see iblt.stet).

// Whether these keys have exactly the listed entries, and each is reported once, as the right kind
// and in the right place.
pub spec fn KeyDifference.is_grouping_of(self, listed: Difference) -> Bool {
  (every entry: Entry { @times_ours(entry) == listed.ours.count_of(entry) })
    and (every entry: Entry { @times_theirs(entry) == listed.theirs.count_of(entry) })
    and @is_well_formed()
}

// Whether these keys could be the grouping of some listing.
pub spec fn KeyDifference.is_well_formed(self) -> Bool {
  @has_no_key_twice() and @has_right_kinds() and @is_in_order()
}

// The same keys, as they'd be reported if no entry were missing.
pub spec fn PartialKeyDifference.as_whole(self) -> KeyDifference {
  KeyDifference {
    only_ours: @unpaired.ours,
    only_theirs: @unpaired.theirs,
    changed: @changed,
    repeated: @repeated,
  }
}

// How many times this entry is reported as ours, under any kind of key.
pub spec fn KeyDifference.times_ours(self, entry: Entry) -> Int {
  @only_ours.count_of(entry)
    + @changed.count(changed => entry == Entry { key: changed.key, value: changed.ours })
    + @repeated.sum(repeated => repeated.ours.count_of(entry))
}

// The same, for theirs.
pub spec fn KeyDifference.times_theirs(self, entry: Entry) -> Int {
  @only_theirs.count_of(entry)
    + @changed.count(changed => entry == Entry { key: changed.key, value: changed.theirs })
    + @repeated.sum(repeated => repeated.theirs.count_of(entry))
}

// How many times this key is reported, over all four kinds.
pub spec fn KeyDifference.times_reported(self, key: [u8]) -> Int {
  @only_ours.count(entry => entry.key == key)
    + @only_theirs.count(entry => entry.key == key)
    + @changed.count(changed => changed.key == key)
    + @repeated.count(repeated => repeated.key == key)
}

pub spec fn KeyDifference.has_no_key_twice(self) -> Bool {
  every key: List<u8> { @times_reported(key) <= 1 }
}

// Whether each key has the values and copies that its kind calls for.
pub spec fn KeyDifference.has_right_kinds(self) -> Bool {
  (every entry in @only_ours + @only_theirs { entry.copies == 1 })
    and (every changed in @changed { changed.ours != changed.theirs })
    and every repeated in @repeated {
      is_run_of(repeated.ours, repeated.key)
        and is_run_of(repeated.theirs, repeated.key)
        and (has_several(repeated.ours) or has_several(repeated.theirs))
    }
}

// Whether the keys of each kind are in rising order.
pub spec fn KeyDifference.is_in_order(self) -> Bool {
  @only_ours.sorted((a, b) => a.key < b.key)
    and @only_theirs.sorted((a, b) => a.key < b.key)
    and @changed.sorted((a, b) => a.key < b.key)
    and @repeated.sorted((a, b) => a.key < b.key)
}

// Whether these entries all have this key, and are in order of their values.
spec fn is_run_of(entries: [Entry], key: [u8]) -> Bool {
  entries.sorted((a, b) => a.value < b.value) and every entry in entries { entry.key == key }
}

spec fn has_several(entries: [Entry]) -> Bool {
  entries.size > 1 or entries.any(entry => entry.copies > 1)
}

// Whether none of these entries has the key of one of the others.
pub spec fn shares_no_key(entries: [Entry], others: [Entry]) -> Bool {
  every entry in entries {
    every other in others { other.key != entry.key }
  }
}

// The same listing, with ours and theirs exchanged.
pub spec fn KeyListing.swapped(self) -> KeyListing {
  match self {
    :complete(keys) => :complete(keys.swapped())
    :incomplete(keys) => {
      KeyDifference { changed, repeated, .. } = keys.as_whole().swapped()
      :incomplete(PartialKeyDifference { unpaired: keys.unpaired.swapped(), changed, repeated })
    }
  }
}

spec fn KeyDifference.swapped(self) -> KeyDifference {
  KeyDifference {
    only_ours: @only_theirs,
    only_theirs: @only_ours,
    changed: @changed.map(was => ChangedKey { ..was, ours: was.theirs, theirs: was.ours }),
    repeated: @repeated.map(was => RepeatedKey { ..was, ours: was.theirs, theirs: was.ours }),
  }
}

spec fn Difference.swapped(self) -> Difference { Difference { ours: @theirs, theirs: @ours } }
