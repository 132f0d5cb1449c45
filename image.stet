// Lays the pieces of a dump out by address, and finds the gaps between them.

// Kernel addresses need all 64 bits, and the end of the last row can be one more than that.
pub const address_space: i128 = 1 << 64
pub type Address = i128 where 0 <= it <= address_space

// Bytes at consecutive addresses.
pub data Run { address: Address, bytes: List<u8> } where address + bytes.size <= address_space

// The addresses from start up to end, which isn't one of them.
pub data Gap { start: Address, end: Address }

// A line that gives a different byte from another line, and the first address at which it does.
pub data Conflict { line: Int, address: Address }

// What one line says: there are `size` bytes at `address`, which are `pattern` over and over.
pub data Piece { line: Int, address: Address, size: Size, pattern: List<u8> }
  where pattern.size > 0 and size > 0 and address + size <= address_space

pub data Image { runs: List<Run>, conflicts: List<Conflict> }

// The first address after the run.
pub fn Run.end(self) -> Address { @address + @bytes.size }

// Joins pieces into runs. Where two of them overlap, the earlier one's bytes are kept.
pub fn assemble(pieces: [Piece]) -> Image {
  require every i in 1..pieces.size { pieces[i - 1].address <= pieces[i].address }

  var runs = List<Run>(), conflicts = List<Conflict>()
  for piece in pieces {
    if runs.is_empty() or runs[runs.size - 1].end() < piece.address {
      runs.push(Run { address: piece.address, bytes: [] })
    }

    if runs[runs.size - 1].lay(piece) is some(address) {
      conflicts.push(Conflict { line: piece.line, address })
    }
  }

  Image { runs, conflicts }
}

// Extends the run to the piece's end. Returns the first address where the two already differ.
fn Run.lay(edit self, piece: Piece) -> Address? {
  require @address <= piece.address <= @end()

  start = Int(piece.address - @address)
  shared = min(@bytes.size - start, piece.size)
  for i in shared..piece.size { @bytes.push(piece.pattern[i % piece.pattern.size]) }
  for i in 0..shared {
    if @bytes[start + i] != piece.pattern[i % piece.pattern.size] { return piece.address + i }
  }

  none
}

// Returns the stretches between start and end that no run covers.
pub fn gaps_between(runs: [Run], start: Address, end: Address) -> List<Gap> {
  var gaps = List<Gap>(), reached = start
  for run in runs {
    if reached < run.address { gaps.push(Gap { start: reached, end: run.address }) }
    reached = run.end()
  }

  if reached < end { gaps.push(Gap { start: reached, end }) }
  gaps
}
