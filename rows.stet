// Gives each row of a dump its address.
import ./columns { Body }
import ./entries { Entry }
import ./image { Address, Piece, address_space }
import ./lines { Offset }
import ./offsets { Base }
import ./preview { Cell }

pub data Row { line: Int, address: Address, printed: List<Cell>, preview: [u8] }
  where printed.size > 0 and address + printed.size <= address_space

pub fn Row.end(self) -> Address { @address + @printed.size }

// The stretches of a row's cells that hold bytes. The cells are in address order.
pub fn Row.pieces(self, cells: [Cell]) -> List<Piece> {
  require cells.size <= @printed.size

  var pieces = List<Piece>(), address = @address
  for stretch in cells.chunks_by(cell => cell is none) {
    pattern = stretch.filter_map(cell => cell)
    if not pattern.is_empty() {
      pieces.push(Piece { line: @line, address, size: pattern.size, pattern })
    }

    address += stretch.size
  }

  pieces
}

// The lines of a dump, sorted by what became of them.
pub data Outline {
  rows: List<Row> = [],
  // The offsets that stand on their own.
  ends: List<Address> = [],
  unread_lines: List<Int> = [],
  ignored_lines: List<Int> = [],
}

pub fn outline(entries: [Entry], base: Base) -> Outline {
  var outline = Outline {}
  for entry in entries {
    is_read = match entry.kind {
      :row(offset, body) => outline.add_row(entry.line, offset, body, base)
      :end(offset) => outline.add_end(offset, base)
      :damaged => false
      :other_text => {
        outline.ignored_lines.push(entry.line)
        continue
      }
    }

    if not is_read { outline.unread_lines.push(entry.line) }
  }

  outline
}

fn Outline.add_row(edit self, line: Int, offset: Offset, body: Body, base: Base) -> Bool {
  from body

  address = i128(offset.value(base.radix) else return false) + body.indent
  if address + body.cells.size > address_space { return false }
  @rows.push(Row { line, address, printed: body.cells, preview: body.preview })
  true
}

// Refuses an offset that says the dump ends before its last row does.
fn Outline.add_end(edit self, offset: Offset, base: Base) -> Bool {
  end = i128(offset.value(base.radix) else return false)
  if @rows.last() is some(row) and end < row.end() { return false }
  @ends.push(end)
  true
}

// The first address that the dump speaks of, and the one after its last. It's none without a row.
pub fn Outline.extent(self) -> (Address, Address)? {
  start = try @rows.map(row => row.address).min()
  (start, try (@rows.map(row => row.end()) + @ends).max())
}
