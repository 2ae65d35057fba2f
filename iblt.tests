// The tests that have to know which cells an entry is in. The rest are in tests/.

import ./tests/helpers { Between, in_order, record, record_format }

test "an entry is counted in four cells" {
  var table = Table.new(record_format(1), 13)
  expect table.is_empty()
  table.add("key", "four")
  counts = table.words.chunks(table.format.words_per_cell()).map(cell => cell[0])
  expect counts.count(count => count == 1) == 4 and counts.sum() == 4
  expect not table.is_empty()
}

// The rest compare listings with a plain model of peeling, which knows what each cell holds and so
// needs no totals or checksums.

// Returns the numbers of the entries that are never alone in a cell, as others are taken out.
fn stuck_entries(entry_count: Size, cell_count: CellCount, seed: u64) -> List<Int> {
  cells = List.filled_by(entry_count, number => {
    entry = record(number)
    hashing.cells_of(hashing.hash_entry(seed, entry.key, entry.value), cell_count)
  })

  var left = List.filled_by(entry_count, number => number)
  loop {
    var loads = List.filled(cell_count, 0)
    for number in left {
      for cell in cells[number] { loads[cell] += 1 }
    }

    crowded = left.filter(number => cells[number].all(cell => loads[cell] > 1))
    if crowded.size == left.size { return left }
    left = crowded
  }
}

// Lists a table with these counts of the records, and compares that with the model. A
// count is negative if the entry is theirs.
fn checked_listing(counts: [Int], cell_count: CellCount, seed: u8) -> Listing {
  stuck = stuck_entries(counts.size, cell_count, seed)
  var table = Table.new(record_format(seed), cell_count), expected = Difference {}
  for number, count in counts {
    entry = Entry { ..record(number), copies: count.abs() }
    for _ in 0..entry.copies {
      if count > 0 {
        table.add(entry.key, entry.value)
      } else {
        table.remove(entry.key, entry.value)
      }
    }

    if stuck.has(number) { continue }
    if count > 0 { expected.ours.push(entry) } else { expected.theirs.push(entry) }
  }

  listing = table.list()
  match listing {
    :complete(found) => expect stuck.is_empty() and in_order(found) == expected
    :incomplete(found) => expect not stuck.is_empty() and in_order(found) == expected
  }

  listing
}

type Count = Int where -3 <= it <= 3 and it != 0

test "a listing has just the entries that peeling can reach" (
  counts: List<Count>,
  cell_count: Between<4, 40>,
  seed: u8,
) {
  _ = checked_listing(counts.map(count => Int(count)), cell_count, seed)
}

test "a table that's about as full as it can be is peeled as far as it can be" {
  (entry_count, cell_count) = each((3, 7), (8, 13), (30, 42), (150, 201))
  counts = List.filled_by(entry_count, number => [1, -1, 1, 2, -1, -3][number % 6])
  listings = List.filled_by(100, seed => checked_listing(counts, cell_count, u8(seed)))

  // The seeds include tables that peel all the way, and ones that get stuck partway.
  expect listings.any(listing => listing is :complete(_))
  expect listings.any(listing => listing is :incomplete(found) and found != Difference {})
}
