// Extensions that a faulty or hostile device has made up, with a right checksum.

import ./tests/helpers { numbered_format, records, table_of }

// The fields of an Extension, without its limits.
data ForgedExtension is Bytes {
  format: Format,
  from: Int,
  to: Int,
  fingerprint: [u8; 8],
  total: Int,
  words: List<Int>,
}

fn ForgedExtension.to_bytes(self) -> List<u8> { checksum.append(bytes.encode(self)) }

fn Extension.without_limits(self) -> ForgedExtension {
  ForgedExtension {
    format: @format,
    from: @from,
    to: @to,
    fingerprint: @fingerprint,
    total: @total,
    words: @words.map(word => Int(word)),
  }
}

test "a forged extension is refused if no table could have made it" {
  empty = Table.new(numbered_format(1), 24).extension(8, 24)
  honest = empty.without_limits()
  expect Extension.from_bytes(honest.to_bytes()) == empty

  // Each of the first five has as many words as its sizes call for.
  forgery = each(
    ForgedExtension { ..honest, from: 0, to: 16 },
    ForgedExtension { ..honest, from: -8, to: 8 },
    ForgedExtension { ..honest, from: 12, to: 28 },
    ForgedExtension { ..honest, from: 6, to: 12, words: List.filled(24, 0) },
    ForgedExtension { ..honest, to: 8, words: [] },
    ForgedExtension { ..honest, from: 24, to: 8 },
    ForgedExtension { ..honest, to: (1 << 32) - 8 },
    ForgedExtension { ..honest, to: 1 << 40 },
    ForgedExtension { ..honest, format: Format { ..honest.format, value_size: 1 << 24 } },
    ForgedExtension { ..honest, words: List.filled(64, -1) },
    ForgedExtension { ..honest, words: List.filled(64, residue.modulus) },
  )

  expect Extension.from_bytes(forgery.to_bytes()) fails Malformed {}
}

test "an extension whose cells were changed, exchanged or wiped is refused" {
  extension = table_of(numbered_format(1), 24, records(0, 100)).extension(8, 24)
  var forgery = extension.without_limits()
  expect Extension.from_bytes(forgery.to_bytes()) == extension
  match each("raised", "exchanged", "half wiped", "wiped") {
    "raised" => forgery.words[0] += 1
    "exchanged" => for at in 0..4 { forgery.words.swap(at, at + 60) }
    "half wiped" => forgery.words[32..].fill(0)
    else => forgery.words.fill(0)
  }

  expect Extension.from_bytes(forgery.to_bytes()) fails Malformed {}
}

// The other device could as well have sent the table that this gives.
test "made-up cells that pass every check give a table that can be used like any other" (
  made_up: [Residue; 16],
) {
  kept = table_of(numbered_format(1), 8, records(0, 2))
  forgery = Extension { ..kept.extension(4, 8), total: weighted_total(made_up), words: made_up }
  joined = kept.shrunk_to(4).joined(Extension.from_bytes(forgery.to_bytes()))
  expect Table.from_bytes(joined.to_bytes()) == joined
  expect joined.shrunk_to(4) == kept.shrunk_to(4)
  expect (kept.minus(joined).list() == :complete(Difference {})) == (joined == kept)
}
