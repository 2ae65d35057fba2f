// Uses the package at the spec's size of a million records, and with the widest entry it allows.

import iblt { Difference, Estimator, Format, Table }

const format = Format { max_key_size: 8, value_size: 8, seed: 1 }
const million = 1_000_000

fn value_of(number: Int) -> [u8; 8] { (u64(number) *% 0x9e37_79b9_7f4a_7c15).be_bytes() }

fn table_of(from: Int, to: Int, cell_count: iblt.CellCount) -> Table {
  var table = Table.new(format, cell_count)
  for number in from..to { table.add(u64(number).be_bytes(), value_of(number)) }
  table
}

fn estimator_of(from: Int, to: Int) -> Estimator {
  var estimator = Estimator.new(format.seed)
  for number in from..to { estimator.add(u64(number).be_bytes(), value_of(number)) }
  estimator
}

fn is_range(entries: [iblt.Entry], from: Int, to: Int) -> Bool {
  numbers = entries.map(entry => Int(entry.key.load_be64(0))).sorted()
  numbers == List.filled_by(to - from, at => from + at)
    and entries.all(
      entry => entry.copies == 1 and entry.value == value_of(Int(entry.key.load_be64(0)))
    )
}

// Each side has a million records, and `shift` of them aren't on the other side.
fn reconcile(shift: Int) {
  start = Clock.monotonic()
  cell_count =
    estimator_of(0, million).suggest_cells(estimator_of(shift, million + shift), 4 * million)
  sent = table_of(shift, million + shift, cell_count).to_bytes()
  :complete(found) = table_of(0, million, cell_count).minus(Table.from_bytes(sent)).list()
    else panic("the listing is incomplete")
  if not is_range(found.ours, 0, shift) or not is_range(found.theirs, million, million + shift) {
    panic("the listing is wrong")
  }

  Console.print("{2 * shift} differences: {sent.size} bytes, {Clock.monotonic() - start}")
}

fn overload() {
  if table_of(0, million, 1000).list() != :incomplete(Difference {}) {
    panic("an overloaded table listed something")
  }
}

fn list_widest_entry() {
  width = 1 << 24
  entry = iblt.Entry { key: List.filled(width, 0xff), value: List.filled(width, 0xa5) }
  var table = Table.new(Format { max_key_size: width, value_size: width, seed: 1 }, 4)
  table.add(entry.key, entry.value)
  if table.list() != :complete(Difference { ours: [entry] }) { panic("the widest entry was lost") }

  // These two average out to an entry that was never added, which only its last byte gives away.
  var other = copy entry.value
  other[width - 1] += 2
  table.add(entry.key, other)
  if table.list() != :incomplete(Difference {}) { panic("an entry was made up") }
}

fn main() {
  for shift in [0, 5, 500, 50_000, million] { reconcile(shift) }
  overload()
  list_widest_entry()
}
