// A laptop and a phone each hold about a million records, and find the few that differ by sending
// a few kilobytes.

import iblt { Entry, Estimator, Format, Table }

// Each record has a name, and a version that goes up when it's edited.
type Device { versions: Map<Text, u32> }

data UnexpectedFormat {}

fn Device.estimator(self, seed: u64) -> Estimator {
  var estimator = Estimator.new(seed)
  for name, version in @versions { estimator.add(name, version.be_bytes()) }
  estimator
}

fn Device.table(self, format: Format, cell_count: iblt.CellCount) -> Table {
  var table = Table.new(format, cell_count)
  for name, version in @versions { table.add(name, version.be_bytes()) }
  table
}

// Subtracts another device's table from one of our own. The formats are compared first, or a few
// bytes of narrow cells could make us allocate as many wide ones.
fn Device.minus(self, format: Format, theirs: Table) -> Table {
  if theirs.format != format { fail UnexpectedFormat {} }
  @table(format, theirs.cell_count).minus(theirs)
}

fn print_entries(side: Str, entries: [Entry]) {
  for entry in entries.sorted_by(entry => entry.key) {
    Console.print(
      "only the {side} has {entry.key.utf8_lossy()}, version {entry.value.load_be32(0)}"
    )
  }
}

fn compare(laptop: Device, phone: Device, seed: u64) {
  format = Format { max_key_size: 16, value_size: 4, seed }

  // The laptop sends its estimator, which has the seed.
  request = laptop.estimator(seed).to_bytes()
  Console.print("the laptop sends an estimator of {request.size} bytes")

  // The phone replies with a table that's large enough.
  received = Estimator.from_bytes(request)
  cell_count = phone.estimator(received.seed).suggest_cells(received, 1_000_000)
  reply = phone.table(Format { ..format, seed: received.seed }, cell_count).to_bytes()
  Console.print("the phone sends a table of {cell_count} cells in {reply.size} bytes")

  // The laptop subtracts that from its own table of the same size.
  match laptop.minus(format, Table.from_bytes(reply)).list() {
    :complete(difference) => {
      print_entries("laptop", difference.ours)
      print_entries("phone", difference.theirs)
    }
    :incomplete(_) => Console.print("that was too small, so try a new seed and twice the cells")
  }
}

fn drifted_devices(record_count: Size) -> (Device, Device) {
  var laptop = Device { versions: Map() }
  for number in 0..record_count { laptop.versions["note-{number}"] = 1 }
  var phone = laptop
  laptop.versions["shopping"] = 1
  phone.versions["note-42"] = 2
  _ = laptop.versions.swap_remove("note-7")
  (laptop, phone)
}

fn main() {
  (laptop, phone) = drifted_devices(1_000_000)
  compare(laptop, phone, Random.bytes(8).load_le64(0))
}
