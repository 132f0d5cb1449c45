// Lays the pieces of a dump out by address, and finds the gaps between them.

// Kernel addresses need all 64 bits, and the end of the last row can be one more than that.
pub const address_space: i128 = 1 << 64
pub type Address = i128 where 0 <= it <= address_space

// Bytes at consecutive addresses.
pub data Run { address: Address, bytes: List<u8> } where address + bytes.size <= address_space

// The addresses from start up to end, which isn't one of them.
pub data Gap { start: Address, end: Address }

// A line that gives a different byte from another line, and the first address at which it does.
pub data Conflict { line: Int, address: Address }

// What one line says: there are `size` bytes at `address`, which are `pattern` over and over.
pub data Piece { line: Int, address: Address, size: Size, pattern: List<u8> }
  where pattern.size > 0 and size > 0 and address + size <= address_space

pub data Image { runs: List<Run>, conflicts: List<Conflict> }

// The first address after the run.
pub fn Run.end(self) -> Address { @address + @bytes.size }

// Joins pieces into runs. Where two of them overlap, the earlier one's bytes are kept.
pub fn assemble(pieces: [Piece]) -> Image {
  require every i in 1..pieces.size { pieces[i - 1].address <= pieces[i].address }
  claim are_apart(result.runs)
  claim total_size(result.runs) <= pieces.sum(piece => piece.size)

  // No byte is made up, and no address is lost.
  claim every run in result.runs {
    every i, byte in run.bytes {
      any piece in pieces { piece.says(run.address + i, byte) }
    }
  }

  claim every piece in pieces {
    any run in result.runs { run.spans(piece) }
  }

  claim every run in result.runs { run.keeps_first_of(pieces) }

  // A piece is a conflict if it differs from what's kept, and only then.
  claim every piece in pieces { piece.is_kept_or_reported(pieces, result.conflicts) }
  claim every conflict in result.conflicts {
    any piece in pieces { conflict.describes(piece, pieces) }
  }

  // So two lines never disagree unnoticed.
  claim every one in pieces {
    every other in pieces {
      if one.contradicts(other) {
        any conflict in result.conflicts {
          conflict.line == one.line or conflict.line == other.line
        }
      }
    }
  }

  var runs = List<Run>(), conflicts = List<Conflict>()
  for at, piece in pieces {
    invariant total_size(runs) <= pieces[..at].sum(earlier => earlier.size)
    invariant if runs.size > 0 {
      at > 0 and runs[runs.size - 1].address <= pieces[at - 1].address
    }

    invariant every run in runs {
      every i, byte in run.bytes {
        any earlier in pieces { earlier.says(run.address + i, byte) }
      }
    }

    invariant every earlier in pieces[..at] {
      any run in runs { run.spans(earlier) }
    }

    invariant every run in runs { run.keeps_first_of(pieces) }
    invariant every earlier in pieces[..at] { earlier.is_kept_or_reported(pieces, conflicts) }
    invariant every conflict in conflicts {
      any earlier in pieces { conflict.describes(earlier, pieces) }
    }

    if runs.is_empty() or runs[runs.size - 1].end() < piece.address {
      runs.push(Run { address: piece.address, bytes: [] })
    }

    // No earlier piece reaches past the last run.
    spec reached = runs[runs.size - 1].end()
    prove every earlier in pieces[..at] { earlier.address + earlier.size <= reached }
    prove every address in reached..piece.address + piece.size {
      first_byte(pieces, address) == piece.byte_at(address)
    }

    if runs[runs.size - 1].lay(piece) is some(address) {
      conflicts.push(Conflict { line: piece.line, address })
      prove conflicts[conflicts.size - 1].describes(piece, pieces)
    }

    prove piece.is_kept_or_reported(pieces, conflicts)
  }

  Image { runs, conflicts }
}

// Extends the run to the piece's end. Returns the first address where the two already differ.
fn Run.lay(edit self, piece: Piece) -> Address? {
  require @address <= piece.address <= @end()
  claim @address == old @address and @end() == max((old self).end(), piece.address + piece.size)
  claim every i, byte in @bytes {
    if i < old @bytes.size { byte == (old @bytes)[i] } else { piece.says(@address + i, byte) }
  }

  claim if result is some(address) {
    piece.covers(address) and not piece.says(address, @bytes[address - @address])
  }

  claim every i, byte in @bytes {
    if piece.address <= @address + i < (result else (piece.address + piece.size)) {
      piece.says(@address + i, byte)
    }
  }

  start = Int(piece.address - @address)
  shared = min(@bytes.size - start, piece.size)
  for i in shared..piece.size { @bytes.push(piece.pattern[i % piece.pattern.size]) }
  for i in 0..shared {
    if @bytes[start + i] != piece.pattern[i % piece.pattern.size] { return piece.address + i }
  }

  none
}

// Returns the stretches between start and end that no run covers.
pub fn gaps_between(runs: [Run], start: Address, end: Address) -> List<Gap> {
  proved require are_apart(runs)
  require every run in runs { start <= run.address and run.end() <= end }
  claim every address: Int {
    any_gap_has(result, address) == (start <= address < end and not any_run_has(runs, address))
  }

  var gaps = List<Gap>(), reached = start
  for at, run in runs {
    invariant reached == if at == 0 { start } else { runs[at - 1].end() }
    invariant every address: Int {
      any_gap_has(gaps, address) == (start <= address < reached and not any_run_has(runs, address))
    }

    if reached < run.address { gaps.push(Gap { start: reached, end: run.address }) }
    reached = run.end()
  }

  if reached < end { gaps.push(Gap { start: reached, end }) }
  gaps
}

// The claims above are written in these terms.

// The runs hold something, are in order, and don't touch.
pub spec fn are_apart(runs: [Run]) -> Bool {
  (every run in runs { run.bytes.size > 0 }) and every j in 0..runs.size {
    every i in 0..j { runs[i].address + runs[i].bytes.size < runs[j].address }
  }
}

spec fn Piece.says(self, address: Int, byte: u8) -> Bool {
  0 <= address - @address < @size and byte == @pattern[(address - @address) % @pattern.size]
}

pub spec fn Piece.covers(self, address: Int) -> Bool { 0 <= address - @address < @size }

pub spec fn Piece.byte_at(self, address: Int) -> u8? {
  if @covers(address) { @pattern[(address - @address) % @pattern.size] } else { none }
}

spec fn Piece.contradicts(self, other: Piece) -> Bool {
  any address: Int {
    @covers(address) and other.covers(address) and @byte_at(address) != other.byte_at(address)
  }
}

// What the first piece that covers an address has there.
spec fn first_byte(pieces: [Piece], address: Int) -> u8? {
  pieces[try pieces.find_where(piece => piece.covers(address))].byte_at(address)
}

spec fn Run.keeps_first_of(self, pieces: [Piece]) -> Bool {
  every address in @address..@address + @bytes.size {
    first_byte(pieces, address) == @bytes[address - @address]
  }
}

spec fn Piece.is_kept_up_to(self, end: Int, pieces: [Piece]) -> Bool {
  every address in @address..end { @byte_at(address) == first_byte(pieces, address) }
}

spec fn Piece.is_kept_or_reported(self, pieces: [Piece], conflicts: [Conflict]) -> Bool {
  @is_kept_up_to(@address + @size, pieces)
    or any conflict in conflicts { conflict.describes(self, pieces) }
}

// The conflict has the piece's line, and the first address where another byte was kept.
spec fn Conflict.describes(self, piece: Piece, pieces: [Piece]) -> Bool {
  @line == piece.line
    and piece.covers(@address)
    and piece.is_kept_up_to(@address, pieces)
    and piece.byte_at(@address) != first_byte(pieces, @address)
}

spec fn Run.spans(self, piece: Piece) -> Bool {
  @address <= piece.address and piece.address + piece.size <= @address + @bytes.size
}

pub spec fn total_size(runs: [Run]) -> Int { runs.sum(run => run.bytes.size) }

pub spec fn any_run_has(runs: [Run], address: Int) -> Bool {
  any run in runs { run.address <= address < run.address + run.bytes.size }
}

pub spec fn any_run_says(runs: [Run], address: Int, byte: u8) -> Bool {
  any run in runs { run.bytes.get(address - run.address) == byte }
}

pub spec fn any_gap_has(gaps: [Gap], address: Int) -> Bool {
  any gap in gaps { gap.start <= address < gap.end }
}
