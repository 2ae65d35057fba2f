// The lemmas for the proofs in by_key.stet.

part of iblt

proof fn lone_keys_are_on_one_side(keys: KeyDifference, listed: Difference) {
  require keys.is_grouping_of(listed)
  claim shares_no_key(keys.only_ours, listed.theirs)
    and shares_no_key(keys.only_theirs, listed.ours)

  prove every entry in keys.only_ours {
    every other in listed.theirs { other.key != entry.key }
  } by {
    entry_has_a_key(keys, other)
  }

  prove every entry in keys.only_theirs {
    every other in listed.ours { other.key != entry.key }
  } by {
    entry_has_a_key(keys, other)
  }
}

// An entry on one side is under a key of some kind that isn't only the other side's.
proof fn entry_has_a_key(keys: KeyDifference, entry: Entry) {
  require keys.has_right_kinds()
  claim if keys.times_ours(entry) > 0 {
    keys.times_reported(entry.key) > keys.only_theirs.count(other => other.key == entry.key)
  }

  claim if keys.times_theirs(entry) > 0 {
    keys.times_reported(entry.key) > keys.only_ours.count(other => other.key == entry.key)
  }
}
