// Gives each row of a dump its address.
import ./columns { Body }
import ./entries { Entry }
import ./image { Address, Piece, address_space }
import ./lines { Offset }
import ./offsets { Base }
import ./preview { ByteOrder, Cell, in_address_order }

pub data Row {
  line: Int,
  address: Address,
  printed: List<Cell>,
  group_size: Size,
  preview: [u8],
  padding: Padding? = none,
} where printed.size > 0 and group_size > 0 and address + printed.size <= address_space

// od and hexdump fill their last group up with zeros, and then print the true end on the next line.
pub data Padding { size: Size, end_line: Int }

pub fn Row.printed_end(self) -> Address { @address + @printed.size }

// The row's cells in address order, without its padding.
pub fn Row.cells(self, order: ByteOrder) -> List<Cell> {
  var cells = in_address_order(@printed, @group_size, order)
  if @padding is some(padding) and ends_in_zeros(cells, padding.size) {
    cells.truncate(cells.size - padding.size)
  }

  cells
}

pub fn ends_in_zeros(cells: [Cell], count: Size) -> Bool {
  count < cells.size and cells.last_items(count).all(cell => cell is some(0))
}

// The stretches of a row's cells that hold bytes. The cells are in address order.
pub fn Row.pieces(self, cells: [Cell]) -> List<Piece> {
  require cells.size <= @printed.size

  var pieces = List<Piece>(), address = @address
  for stretch in cells.chunks_by(cell => cell is none) {
    pattern = stretch.filter_map(cell => cell)
    if not pattern.is_empty() {
      pieces.push(Piece { line: @line, address, size: pattern.size, pattern })
    }

    address += stretch.size
  }

  pieces
}

// The lines of a dump, sorted by what became of them.
pub data Outline {
  base: Base,
  group_size: Size,
  rows: List<Row> = [],
  // The furthest of the offsets that stand on their own.
  stated_end: Address = 0,
  unread_lines: List<Int> = [],
  ignored_lines: List<Int> = [],
}

pub fn outline(entries: [Entry], base: Base, group_size: Size) -> Outline {
  var outline = Outline { base, group_size }
  for entry in entries {
    is_read = match entry.kind {
      :row(offset, body) => outline.add_row(entry.line, offset, body)
      :end(offset) => outline.add_end(entry.line, offset)
      :damaged => false
      :other_text => {
        outline.ignored_lines.push(entry.line)
        continue
      }
    }

    if not is_read { outline.unread_lines.push(entry.line) }
  }

  outline
}

fn Outline.add_row(edit self, line: Int, offset: Offset, body: Body) -> Bool {
  from body

  address = i128(offset.value(@base.radix) else return false) + body.indent
  if address + body.cells.size > address_space { return false }
  @rows.push(Row {
    line,
    address,
    printed: body.cells,
    group_size: @group_size,
    preview: body.preview,
  })

  true
}

// Refuses an offset that says the dump ends before the last group of its last row.
fn Outline.add_end(edit self, line: Int, offset: Offset) -> Bool {
  end = i128(offset.value(@base.radix) else return false)
  if edit @rows.last() is some(row) and end < row.printed_end() {
    excess = row.printed_end() - end
    if excess >= row.group_size or row.padding is not none { return false }
    row.padding = Padding { size: Int(excess), end_line: line }
  }

  @stated_end = max(@stated_end, end)
  true
}
