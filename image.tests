fn piece(line: Int, address: Address, text: Str) -> Piece {
  Piece { line, address, size: text.size, pattern: copy text.bytes }
}

fn run(address: Address, text: Str) -> Run { Run { address, bytes: copy text.bytes } }

test "pieces that touch make one run" {
  image = assemble([piece(1, 4, "ab"), piece(2, 6, "cd"), piece(3, 9, "e")])
  expect image == Image { runs: [run(4, "abcd"), run(9, "e")], conflicts: [] }
  expect gaps_between(image.runs, 2, 12)
    == [Gap { start: 2, end: 4 }, Gap { start: 8, end: 9 }, Gap { start: 10, end: 12 }]
}

test "a pattern stops at the piece's size" {
  expect assemble([Piece { ..piece(1, 0, "abc"), size: 7 }]).runs == [run(0, "abcabca")]
}

test "an overlap is a conflict only where the bytes differ" {
  image = assemble([piece(1, 0, "abcd"), piece(2, 1, "bc"), piece(3, 2, "cXe")])
  expect image == Image { runs: [run(0, "abcde")], conflicts: [Conflict { line: 3, address: 3 }] }
}

test "a run can end at the top of the address space" {
  image = assemble([piece(1, address_space - 2, "ab")])
  expect gaps_between(image.runs, 0, address_space) == [Gap { start: 0, end: address_space - 2 }]
}
