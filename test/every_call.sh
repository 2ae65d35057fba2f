#!/bin/sh
# README.md says that no call panics and that a listing always ends. A program that asks for both
# has to prove them again, without the package's own `must` line or its saved proofs. This one makes
# every call, on whatever bytes and numbers it's given.

. test/support/callers.sh

release_caller 'every call' <<'PROGRAM'
must not panic
must terminate

import sync/iblt { Estimator, Extension, Format, Table }

fn use_table(sent: [u8], more: [u8], from: Int, to: Int) {
  var table = Table.new(Format { max_key_size: 16, value_size: 2, seed: 1 }, iblt.cells_for(10))
  table.add(sent, more)
  table.remove(more, sent)
  received = Table.from_bytes(sent).joined(Extension.from_bytes(more))
  difference = table.shrunk_to(to).minus(received)
  Console.print("{difference.is_empty()} {difference.list() is :complete(_)}")
  Console.print("{difference.list_by_key() is :complete(_)}")
  Console.print("{table.can_shrink_to(to)} {table.size_for(to) else 0}")
  Console.print("{table.size_after(from) else 0}")
  Console.print("{table.to_bytes().size} {table.extension(from, to).to_bytes().size}")
}

fn use_estimator(sent: [u8], more: [u8], limit: Int) {
  var ours = Estimator.new(1)
  ours.add(sent, more)
  ours.remove(more, sent)
  theirs = Estimator.from_bytes(sent)
  Console.print("{iblt.cells_for(ours.estimate(theirs))} {ours.suggest_cells(theirs, limit)}")
  Console.print("{ours.to_bytes().size}")
}

fn main() {
  [sent, more, from, to] = Env.args() else return
  use_table(sent, more, from.to_int() else 0, to.to_int() else 0)
  use_estimator(sent, more, to.to_int() else 0)
}
PROGRAM
