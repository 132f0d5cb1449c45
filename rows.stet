// Gives each row of a dump its address.
import ./columns { Body, Columns }
import ./entries { Entry }
import ./image {
  Address, Image, Piece, address_space, any_run_has, any_run_says, are_apart, assemble, total_size,
}
import ./lines { Offset }
import ./offsets { Base }
import ./preview { ByteOrder, Cell, Style, ends_in_zeros, in_address_order, reordered }

pub data Row {
  line: Int,
  address: Address,
  printed: List<Cell>,
  group_size: Size,
  preview: [u8],
  // Whether nothing but other text follows the row, not even an end offset.
  is_last: Bool = false,
  padding: Padding? = none,
  // If a repeat mark follows the row, this is the offset after the mark.
  repeats_until: Address? = none,
}
  where printed.size > 0
    and group_size > 0
    and address + printed.size <= (repeats_until else address_space)

// od and hexdump fill their last group up with zeros, and then print the true end on the next line.
// If there's no such line, a preview may show the padding.
pub data Padding { size: Size, end_line: Int? }

pub fn Row.printed_end(self) -> Address { @address + @printed.size }

// The row's cells in address order, without its padding.
pub fn Row.cells(self, order: ByteOrder) -> List<Cell> {
  claim result == @content(order)

  var cells = in_address_order(@printed, @group_size, order)
  if @padding is some(padding) and ends_in_zeros(cells, padding.size) {
    cells.truncate(cells.size - padding.size)
  }

  cells
}

// How many cells the row has, without its padding.
pub fn Row.size(self, order: ByteOrder) -> Size {
  claim result == @content(order).size

  if @padding is none { @printed.size } else { @cells(order).size }
}

// Whether the preview agrees with the row's cells, which are in one of the byte orders, or will
// once the padding that it shows is dropped.
pub fn Row.supports(self, cells: [Cell], style: Style) -> Bool {
  claim if style.agrees(cells, @preview) { result }
  claim if result and not style.agrees(cells, @preview) {
    @is_last
      and any size in 0..cells.size { style.shows_padding(cells, @group_size, @preview, size) }
  }

  if @is_last {
    style.agrees_if_last(cells, @group_size, @preview)
  } else {
    style.agrees(cells, @preview)
  }
}

// The stretches of a row's cells that hold bytes, and then its repeats. The cells are in address
// order.
pub fn Row.pieces(self, cells: [Cell]) -> List<Piece> {
  require cells.size <= @printed.size

  claim result.sum(piece => piece.size) <= cells.size + @repeat_size()

  // The pieces say just what the row does.
  claim every piece in result { piece.line == @line and @has_piece(cells, piece) }
  claim every address: Int {
    if @byte_at(cells, address) is not none {
      any piece in result { piece.covers(address) }
    }
  }

  // The repeats are copies of the row, from its end exactly up to the next offset.
  claim if @repeats_until is some(until) and until > @address + @printed.size {
    result.last() is some(fill)
      and fill.address == @address + @printed.size
      and fill.address + fill.size == until
      and fill.pattern.size == cells.size
      and every i, byte in fill.pattern { cells[i] == some(byte) }
  }

  var pieces = List<Piece>(), start = 0
  while start < cells.size {
    invariant pieces.sum(piece => piece.size) <= min(start, cells.size)
    invariant every address in @address..@address + min(start, cells.size) {
      if cells[address - @address] is not none {
        any piece in pieces { piece.covers(address) }
      }
    }

    size = cells[start..].find(none) else (cells.size - start)
    if size > 0 {
      pattern = bytes_of(cells[start..start + size])
      pieces.push(Piece { line: @line, address: @address + start, size, pattern })
    }

    start += size + 1
  }

  if @repeat_size() > 0 {
    pattern = bytes_of(cells)
    pieces.push(Piece { line: @line, address: @printed_end(), size: Int(@repeat_size()), pattern })
  }

  pieces
}

fn bytes_of(cells: [Cell]) -> List<u8> { cells.map(cell => cell else panic("a byte is missing")) }

// How many bytes the repeat mark after this row stands for.
pub fn Row.repeat_size(self) -> i128 { (@repeats_until else return 0) - @printed_end() }

// Puts the rows' bytes at their addresses.
pub fn lay_out(rows: [Row], order: ByteOrder) -> Image {
  claim are_apart(result.runs)
  claim total_size(result.runs) <= expanded_size(rows, order)

  // No byte is made up.
  claim every address: Int, byte: u8 {
    if any_run_says(result.runs, address, byte) { any_row_says(rows, order, address, byte) }
  }

  // No address is lost, and no byte is overruled without a report.
  claim every row in rows {
    every address: Int {
      if row.byte_at(row.content(order), address) is some(byte) {
        any_run_has(result.runs, address)
          and (any_run_says(result.runs, address, byte)
            or any conflict in result.conflicts { conflict.line == row.line })
      }
    }
  }

  assemble(sorted_pieces(rows, order))
}

fn sorted_pieces(rows: [Row], order: ByteOrder) -> List<Piece> {
  claim result.sum(piece => piece.size) <= expanded_size(rows, order)
  claim every piece in result {
    any row in rows { row.has_piece(row.content(order), piece) }
  }

  claim every row in rows {
    every address: Int {
      if row.byte_at(row.content(order), address) is some(byte) {
        any piece in result { piece.line == row.line and piece.byte_at(address) == byte }
      }
    }
  }

  var pieces = List<Piece>()
  for at, row in rows {
    invariant pieces.sum(piece => piece.size) <= expanded_size(rows[..at], order)

    pieces.append(row.pieces(row.cells(order)))
  }

  pieces.sort_by(piece => piece.address)
  pieces
}

// The lines of a dump, sorted by what became of them.
pub data Outline {
  base: Base,
  group_size: Size,
  row_size: Size,
  rows: List<Row> = [],
  // The least and greatest of the offsets that stand on their own. One that comes before the first
  // row may be all that's left of another.
  stated_start: Address = address_space,
  stated_end: Address = 0,
  // The address of the highest row since the last of those.
  highest_row: Address? = none,
  unread_lines: List<Int> = [],
  ignored_lines: List<Int> = [],
}

pub fn outline(entries: [Entry], base: Base, columns: Columns) -> Outline {
  require every i in 1..entries.size { entries[i - 1].line < entries[i].line }

  // No line is dropped without a report.
  claim every i, entry in entries {
    result.unread_lines.has(entry.line) or result.has_used(entries, i, base)
  }

  // Nor is a row or an offset made up.
  claim result.comes_from(entries, base)

  // The byte order applies to the dump's groups, and only what's past an end offset can be padding.
  claim every row in result.rows {
    row.group_size == columns.group.size and row.is_padded_as_marked(entries, base)
  }

  // A row is the last only if no other row, mark or offset follows it.
  claim every row in result.rows {
    if row.is_last {
      any i in 0..entries.size { entries[i].line == row.line and ends_dump(entries, i) }
    }
  }

  // A row is repeated only if a mark follows it directly, and only up to the offset after that.
  claim every row in result.rows { row.repeats_as_marked(entries, base, columns.row_size) }

  // A sound mark is never refused.
  claim every i in 0..entries.size {
    if is_sound_mark(entries, i, base, columns.row_size) { result.has_used(entries, i, base) }
  }

  var outline = Outline { base, group_size: columns.group.size, row_size: columns.row_size }
  for i, entry in entries {
    invariant outline.base == base and outline.row_size == columns.row_size
    invariant outline.group_size == columns.group.size
    invariant every j in 0..i - 1 { entries[j].line < entries[i - 1].line }
    invariant if i > 0 and row_end(entries[i - 1], base) is some(end) and end <= address_space {
      outline.rows.last() is some(row) and row.comes_from(entries[i - 1], base)
    }

    is_read = match entry.kind {
      :row(offset, body) => outline.add_row(entry.line, offset, body, ends_dump(entries, i))
      :end(offset) => outline.add_end(entry.line, offset)
      :repeat(marks) =>
        i > 0 and i + 1 < entries.size and outline.add_repeat(entries[i - 1], marks, entries[i + 1])
      :damaged => false
      :other_text => {
        outline.ignored_lines.push(entry.line)
        continue
      }
    }

    prove if is_read { outline.has_used(entries, i, base) }
    if not is_read { outline.unread_lines.push(entry.line) }
  }

  outline
}

fn ends_dump(entries: [Entry], at: Size) -> Bool {
  require at < entries.size
  claim result == every i in at + 1..entries.size { entries[i].kind is :other_text }

  entries[at + 1..].all(later => later.kind is :other_text)
}

// Drops the padding that the preview of the dump's last row shows.
pub fn Outline.pad_by_preview(edit self, order: ByteOrder, style: Style) {
  claim @is_padded_from(old self, order, style)

  edit row = @rows.last() else return
  if not row.is_last { return }
  cells = in_address_order(row.printed, row.group_size, order)
  size = style.padding(cells, row.group_size, row.preview) else return
  row.padding = Padding { size, end_line: none }
}

// The first address that the dump mentions, and the one after its last.
pub fn Outline.span(self, order: ByteOrder) -> (Address, Address) {
  claim every address: Int { (result.0 <= address < result.1) == @spans(address, order) }
  claim every row in @rows { result.0 <= row.address and row.end(order) <= result.1 }

  var start = @stated_start, end = @stated_end
  for at, row in @rows {
    invariant start <= @stated_start and @stated_end <= end
    invariant every earlier in @rows[..at] {
      start <= earlier.address and earlier.end(order) <= end
    }

    invariant start == @stated_start or any other in @rows { other.address == start }
    invariant end == @stated_end or any other in @rows { other.end(order) == end }

    start = min(start, row.address)
    end = max(end, row.repeats_until else (row.address + row.size(order)))
  }

  (start, end)
}

// A row with no offset follows on from the one before it.
fn Outline.add_row(edit self, line: Int, offset: Offset?, body: Body, is_last: Bool) -> Bool {
  from body

  start: i128 = match offset {
    some(printed) => printed.value(@base.radix) else return false
    none => @rows.last()?.printed_end() else 0
  }

  address = start + body.indent
  if address + body.cells.size > address_space { return false }
  @rows.push(Row {
    line,
    address,
    printed: copy body.cells,
    group_size: @group_size,
    preview: body.preview,
    is_last,
  })

  @highest_row = max(@highest_row else 0, address)
  true
}

// Refuses an offset that says the dump ends before one of its rows, before the last group of its
// last row, or before the end of that row's repeats.
fn Outline.add_end(edit self, line: Int, offset: Offset) -> Bool {
  end = i128(offset.value(@base.radix) else return false)
  if @highest_row is some(address) and end <= address { return false }
  if edit @rows.last() is some(row) and end < (row.repeats_until else row.printed_end()) {
    excess = row.printed_end() - end
    is_closed = row.padding is not none or row.repeats_until is not none
    if excess >= row.group_size or is_closed { return false }
    row.padding = Padding { size: Int(excess), end_line: line }
  }

  @highest_row = none
  @stated_start = min(@stated_start, end)
  @stated_end = max(@stated_end, end)
  true
}

// Takes a repeat mark only if it stands directly between a whole row and a later offset. Otherwise
// part of what it repeats, or of where it stops, is lost, and filling it would make bytes up.
fn Outline.add_repeat(edit self, before: Entry, marks: Int, after: Entry) -> Bool {
  until = i128((after.offset() else return false).value(@base.radix) else return false)
  edit row = @rows.last() else return false
  is_whole = row.printed.size == @row_size and not row.printed.has(none)
  if row.line != before.line or not is_whole or until < row.printed_end() { return false }

  // Unless there's a mark for each row, a different row stood between the marks.
  if marks > 1 and until - row.printed_end() != i128(marks) * @row_size { return false }
  row.repeats_until = until
  true
}

// The claims above are written in these terms.

// The row's cells in address order. Nothing is left out but zeros that are padding, which either
// the end offset or the last row's preview has shown.
pub spec fn Row.content(self, order: ByteOrder) -> [Cell] {
  claim 0 < result.size <= @printed.size

  all = reordered(@printed, @group_size, order)
  kept = all.size - (@padding?.size else 0)
  if kept > 0 and every cell in all[kept..] { cell is some(0) } { all[..kept] } else { all }
}

// What the row says is at an address, given its cells in address order.
spec fn Row.byte_at(self, cells: [Cell], address: Int) -> u8? {
  repeated = address - @address - @printed.size
  if repeated < 0 { return try cells.get(address - @address) }
  if address < (try @repeats_until) and cells.size > 0 {
    cells[repeated % cells.size]
  } else {
    none
  }
}

pub spec fn any_row_says(rows: [Row], order: ByteOrder, address: Int, byte: u8) -> Bool {
  any row in rows { row.byte_at(row.content(order), address) == byte }
}

spec fn Row.has_piece(self, cells: [Cell], piece: Piece) -> Bool {
  every address: Int {
    if piece.covers(address) { piece.byte_at(address) == @byte_at(cells, address) }
  }
}

spec fn Row.end(self, order: ByteOrder) -> Int {
  @repeats_until else (@address + @content(order).size)
}

// Whether the dump has a row or a lone offset at or before this address, and another that's past
// it.
pub spec fn Outline.spans(self, address: Int, order: ByteOrder) -> Bool {
  (@stated_start <= address or any row in @rows { row.address <= address })
    and (address < @stated_end or any row in @rows { address < row.end(order) })
}

pub spec fn expanded_size(rows: [Row], order: ByteOrder) -> Int {
  rows.sum(row => row.content(order).size + row.repeat_size())
}

spec fn offset_of(entry: Entry, base: Base) -> u64? { (try entry.offset()).value(base.radix) }

// Whether the entry at this position is a mark that repeats the row up to the next entry's offset.
spec fn Row.is_repeated_by(self, entries: [Entry], at: Int, base: Base) -> Bool {
  0 < at < entries.size - 1
    and entries[at - 1].line == @line
    and entries[at].kind is :repeat(_)
    and offset_of(entries[at + 1], base) is some(offset)
    and @repeats_until is some(until)
    and until == offset
}

spec fn Row.repeats_as_marked(self, entries: [Entry], base: Base, row_size: Int) -> Bool {
  until = @repeats_until else return true
  is_whole = @printed.size == row_size and not @printed.has(none)
  is_whole
    and until >= @address + row_size
    and any at in 0..entries.size { @is_repeated_by(entries, at, base) }
}

spec fn row_end(entry: Entry, base: Base) -> Int? {
  :row(_, body) = entry.kind else return none
  (try offset_of(entry, base)) + body.indent + body.cells.size
}

// Whether the entry at this position is a single mark, between a whole row and a later offset.
spec fn is_sound_mark(entries: [Entry], at: Int, base: Base, row_size: Int) -> Bool {
  0 < at < entries.size - 1
    and entries[at].kind is :repeat(1)
    and entries[at - 1].kind is :row(_, body)
    and body.cells.size == row_size
    and not body.cells.has(none)
    and row_end(entries[at - 1], base) is some(end)
    and offset_of(entries[at + 1], base) is some(offset)
    and end <= offset
}

spec fn Row.comes_from(self, entry: Entry, base: Base) -> Bool {
  :row(offset, body) = entry.kind else return false
  @line == entry.line
    and @printed == body.cells
    and @preview == body.preview
    and (offset is none
      or offset_of(entry, base) is some(start) and @address == start + body.indent)
}

spec fn has_lone_offset(entries: [Entry], address: Int, base: Base) -> Bool {
  any entry in entries {
    entry.kind is :end(_) and offset_of(entry, base) is some(offset) and offset == address
  }
}

spec fn Row.is_padded_as_marked(self, entries: [Entry], base: Base) -> Bool {
  padding = @padding else return true
  0 < padding.size < @group_size
    and has_lone_offset(entries, @address + @printed.size - padding.size, base)
}

// Whether nothing differs but for padding that the preview of the dump's last row shows.
pub spec fn Outline.is_padded_from(self, before: Outline, order: ByteOrder, style: Style) -> Bool {
  identical(self, Outline { ..before, rows: @rows })
    and @rows.size == before.rows.size
    and every i, row in before.rows {
      identical(@rows[i], row)
        or (row.is_last
          and @rows[i].padding is some(padding)
          and identical(@rows[i], Row { ..row, padding })
          and style.shows_padding(
            reordered(row.printed, row.group_size, order),
            row.group_size,
            row.preview,
            padding.size,
          ))
    }
}

spec fn Outline.comes_from(self, entries: [Entry], base: Base) -> Bool {
  (@stated_start == address_space or has_lone_offset(entries, @stated_start, base))
    and (@stated_end == 0 or has_lone_offset(entries, @stated_end, base))
    and every row in @rows {
      any entry in entries { row.comes_from(entry, base) }
    }
}

spec fn Outline.has_used(self, entries: [Entry], at: Int, base: Base) -> Bool {
  entry = entries.get(at) else return false
  match entry.kind {
    :row(_, _) => any row in @rows { row.comes_from(entry, base) }
    :repeat(_) => any row in @rows { row.is_repeated_by(entries, at, base) }
    :end(_) => offset_of(entry, base) is some(offset) and @stated_start <= offset <= @stated_end
    :damaged => false
    :other_text => @ignored_lines.has(entry.line)
  }
}
