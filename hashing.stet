// Decides where an entry goes. Two devices have to agree on all of this, so a change here makes the
// tables that were saved or sent before it useless.

import siphash
import splitmix

// Each entry goes in this many cells. Three would save 6% in a very large table, but small tables
// would get stuck far more often.
pub const cells_per_entry = 4

// The upper limit is the range of a u32, which is over 100 GB of cells.
pub type CellCount = Int where cells_per_entry <= it < 1 << 32

// The hash covers the value too, so a record whose value has changed is a different entry. It's a
// keyed hash, so that records can't be made to collide by someone who doesn't know the seed.
pub fn hash_entry(seed: u64, key: [u8], value: [u8]) -> u64 {
  var secret = [u8(0); 16]
  secret.store_le64(0, seed)
  siphash.siphash13(secret, siphash.siphash13(secret, 0, key), value)
}

// Returns one of a series of unrelated numbers that a hash gives.
pub fn draw(hash: u64, number: u8) -> u64 {
  splitmix.mix(hash +% u64(number) *% splitmix.increment)
}

// Returns an entry's cells. Each is in a different quarter of the table, so they never coincide.
pub fn cells_of(hash: u64, cell_count: CellCount) -> [Int; cells_per_entry] {
  claim 0 <= result[0] < result[1] < result[2] < result[3] < cell_count
  claim every quarter, cell in result {
    cell_count * quarter / 4 <= cell < cell_count * (quarter + 1) / 4
  }

  [
    pick(draw(hash, 0), 0, cell_count / 4),
    pick(draw(hash, 1), cell_count / 4, cell_count / 2),
    pick(draw(hash, 2), cell_count / 2, cell_count * 3 / 4),
    pick(draw(hash, 3), cell_count * 3 / 4, cell_count),
  ]
}

// Scales 64 random bits to a range, which is faster than taking a remainder.
fn pick(bits: u64, from: Size, to: Size) -> Size {
  require from < to
  claim from <= result < to

  from + Int(bits.mul_high(u64(to - from)))
}

// In a table whose quarters are `factor` times smaller, an entry's cells are divided by `factor`.
// Shrinking a table relies on this, which wouldn't hold if `pick` took a remainder.
pub proof fn cells_fall_in_groups(hash: u64, smaller: CellCount, larger: CellCount, factor: Int) {
  require larger == smaller * factor, factor == 1 or smaller % 4 == 0
  claim every quarter in 0..4 {
    cells_of(hash, larger)[quarter] / factor == cells_of(hash, smaller)[quarter]
  }

  if factor != 1 {
    size = smaller / 4
    picks_scale(draw(hash, 0), 0, size, factor)
    picks_scale(draw(hash, 1), size, 2 * size, factor)
    picks_scale(draw(hash, 2), 2 * size, 3 * size, factor)
    picks_scale(draw(hash, 3), 3 * size, 4 * size, factor)
  }
}

proof fn picks_scale(bits: u64, from: Size, to: Size, factor: Int) {
  require from < to, factor >= 1, to * factor < 1 << 32
  claim pick(bits, from * factor, to * factor) / factor == pick(bits, from, to)

  small = pick(bits, from, to) - from
  large = pick(bits, from * factor, to * factor) - from * factor
  scaled = Int(bits) * (to - from)
  prove small == scaled / (1 << 64) and large == scaled * factor / (1 << 64)
  rounding_down_scales(scaled, factor)
}

proof fn rounding_down_scales(scaled: Int, factor: Int) {
  require scaled >= 0, factor >= 1
  claim scaled / (1 << 64) * factor
    <= scaled * factor / (1 << 64)
    < (scaled / (1 << 64) + 1) * factor
}
