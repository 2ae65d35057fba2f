// Estimates how many entries differ between two devices, before either has made a table.
//
// This is a tug-of-war sketch. Each entry pulls one counter up or down, as its hash decides. When
// two devices' counters are subtracted, shared entries cancel, and the others leave a random walk
// in each counter. On average, the square of a walk's distance is its number of steps.

part of iblt

// The estimate's standard deviation is the root of 2 / 1,024 of the truth, which is 4.4%.
const counter_count = 1024

// The counters wrap. Only their differences are read, and those stay inside 16 bits until far more
// entries differ than the largest table could list.
pub type Estimator { pub readonly seed: u64, counters: [u16; counter_count] }

pub Estimator is Equal

// This is private, or a caller could write and read an estimator without its checksum.
Estimator is Bytes

// Even equal estimators get this many cells, which is 48.
const smallest_suggestion = cells_for(with_margin(0))

// The suggestion would be more cells than the caller allowed.
pub data TooDifferent { estimate: Size, max_cells: Int }

TooDifferent is Shown {
  fn text(self) -> Text {
    reason = if @max_cells < smallest_suggestion {
      "a suggestion takes at least {smallest_suggestion} cells"
    } else {
      "about {@estimate} entries differ"
    }

    "{reason}, which is too many for a max_cells of {@max_cells}"
  }
}

// Returns an empty estimator. Both devices have to use the same seed, which can be their tables'
// too.
pub fn Estimator.new(seed: u64) -> Estimator { Estimator { seed, counters: [0; counter_count] } }

// Adds an entry, with the key and value that the table will be given.
pub fn Estimator.add(edit self, key: [u8], value: [u8]) {
  claim @has_gained(old self, key, value, 1)

  (counter, pull) = pull_of(@seed, key, value)
  @counters[counter] = @counters[counter] +% pull
}

// Takes out an entry, which needs the value that it was added with.
pub fn Estimator.remove(edit self, key: [u8], value: [u8]) {
  claim @has_gained(old self, key, value, -1)

  (counter, pull) = pull_of(@seed, key, value)
  @counters[counter] = @counters[counter] -% pull
}

// Returns about how many entries only one side has. Even 0 is only an estimate, so it takes a table
// to show that the sides agree. An entry that one side has n more copies of counts as n * n.
//
// An estimate above 3 billion is given as 3 billion, so `cells_for` takes any of them. But the
// other device decides it, so bound that number of cells before you make a table of it.
pub fn Estimator.estimate(self, theirs: Estimator) -> DifferenceSize fails Mismatch {
  claim succeeds == (@seed == theirs.seed)
  claim if succeeds { result == min(@squared_distance(theirs), 3_000_000_000) }

  if @seed != theirs.seed { fail :seed }

  var total = 0
  for at, counter in @counters {
    invariant total == range_list(0, at).sum(done => @squared_gap(theirs, done))

    distance = Int(i16.wrap(counter -% theirs.counters[at]))
    total += distance * distance
  }

  min(total, max_difference_size)
}

// Returns a number of cells that will list the difference about 999 times in 1,000, or more often.
//
// The other device decides the estimate, so `max_cells` says how large a table you're willing to
// make. At about one cell for each of your records, it's cheaper to send the records themselves.
// But allow at least 48, since no suggestion is below that, and a lower limit is always refused.
pub fn Estimator.suggest_cells(self, theirs: Estimator, max_cells: Int) -> CellCount
    fails Mismatch | TooDifferent {
  // There's room for any difference up to a fifth more than the estimate, and 4 more.
  spec allowed_for = @squared_distance(theirs) * 6 / 5 + 4
  claim if succeeds {
    every size: DifferenceSize {
      if size <= allowed_for { cells_for(size) <= result }
    }
  }

  // It's the smallest such table, and it's refused only if there's none within the limit.
  claim succeeds
    == (@seed == theirs.seed
      and allowed_for <= 3_000_000_000
      and cells_for(allowed_for) <= max_cells)
  claim if succeeds { result == cells_for(allowed_for) }

  estimate = @estimate(theirs)
  if DifferenceSize.of(with_margin(estimate)) is some(size) and cells_for(size) <= max_cells {
    return cells_for(size)
  }

  fail TooDifferent { estimate, max_cells }
}

// Writes the estimator with a checksum, to send or to save. That takes about 2 KB at most.
pub fn Estimator.to_bytes(self) -> List<u8> { encode_with_checksum(self) }

// Reads what `to_bytes` wrote. It refuses bytes that were damaged.
pub fn Estimator.from_bytes(encoded: [u8]) -> Estimator fails Malformed {
  claim if succeeds { checksum.is_right(encoded) }

  decode_with_checksum<Estimator>(encoded)
}

// Returns how many entries a suggestion has room for, since the estimate may be low. A fifth is
// nearly four standard deviations, and the 4 is for a small difference, in which two pulls that
// cancel are a large share.
fn with_margin(estimate: DifferenceSize) -> Size { estimate + estimate / 5 + 4 }

// Returns the counter that an entry pulls, and 1 or the 16-bit form of -1.
fn pull_of(seed: u64, key: [u8], value: [u8]) -> (Size, u16) {
  claim result.0 < counter_count and result.1 is 1 | 0xffff

  // The earlier draws choose the entry's cells in a table.
  bits = hashing.draw(hashing.hash_entry(seed, key, value), hashing.cells_per_entry)
  (Int(bits % counter_count), if bits >> 63 == 0 { 1 } else { 0xffff })
}

// The terms of the claims above. Those that are public are for importers' proofs (see iblt.stet).

// Lets a claim outside this module speak of the counters, whose field is private.
pub spec fn Estimator.all_counters(self) -> [u16] { @counters }

// What a counter holds when its exact total is this number.
pub spec fn wrapped(total: Int) -> Int { total.floor_mod(1 << 16) }

// Whether this estimator is `before` with so many more copies of an entry, and no other change.
pub spec fn Estimator.has_gained(
  self,
  before: Estimator,
  key: [u8],
  value: [u8],
  copies: Int,
) -> Bool {
  @seed == before.seed and every at, counter in @counters {
    counter == wrapped(before.counters[at] + copies * pull_on(@seed, key, value, at))
  }
}

// The position of the counter that an entry pulls.
pub spec fn counter_of(seed: u64, key: [u8], value: [u8]) -> Int { pull_of(seed, key, value).0 }

// What one copy of an entry adds to the counter at this position.
pub spec fn pull_on(seed: u64, key: [u8], value: [u8], at: Int) -> Int {
  (counter, pull) = pull_of(seed, key, value)
  if at != counter { 0 } else if pull == 1 { 1 } else { -1 }
}

// The estimate, before it's limited to 3 billion.
pub spec fn Estimator.squared_distance(self, theirs: Estimator) -> Int {
  range_list(0, counter_count).sum(at => @squared_gap(theirs, at))
}

// The square of how far apart two counters are, going the shorter way around.
pub spec fn Estimator.squared_gap(self, theirs: Estimator, at: Int) -> Int {
  gap = min(@lead(theirs, at), (1 << 16) - @lead(theirs, at))
  gap * gap
}

// How far our counter at this position is ahead of theirs, counting upward and wrapping.
pub spec fn Estimator.lead(self, theirs: Estimator, at: Int) -> Int {
  wrapped(Int(@counters.get(at) else 0) - Int(theirs.counters.get(at) else 0))
}
