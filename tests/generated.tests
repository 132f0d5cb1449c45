// The rules in NOTES.md, tried on dumps of generated bytes in generated formats.
import hexdump { Doubt, Gap, Mismatch, read }
import ./helpers { is_only, run }
import ./printer { Chunk, Format, bytes_of, paste, preview_of }

// Whether a dump has so little evidence that the reader may have this doubt about it.
fn may_assume(doubt: Doubt, format: Format, bytes: [u8]) -> Bool {
  lines = format.lines(0, bytes)
  rows = lines[..lines.size - Int(format.offsets == :closed)]
  has_steps = format.offsets != :absent
    and rows.split_where(line => line == "*").any(stretch => stretch.size >= 4)

  has_frame = format.preview is :barred | :angled
  starts_blank = bytes.first_items(format.row_size.bytes).all(byte => byte == ' ')
  match doubt {
    // In "2000 20  |.  |", the dot could also show the space, as it would in tcpdump. And a preview
    // doesn't show whether it covers a first column of spaces.
    :assumed_offsets => not has_steps and (not has_frame or rows.size == 1 or bytes[0] == ' ')
    :assumed_preview => not has_frame and (not has_steps or starts_blank)
    :assumed_base => not has_steps and format.offsets != :absent
    :assumed_byte_order => format.group_size != :one and not format.shows_order_of(bytes)
    :unread_line(_) | :conflict(_) | :mismatch(_) | :gap(_) => false
  }
}

test "an undamaged dump is read exactly, or an assumption is marked" (
  format: Format,
  first_row: u16,
  first: u8,
  chunks: List<Chunk>,
  is_squeezed: Bool,
) {
  bytes = [first] + bytes_of(chunks)
  start = if format.offsets == :absent { 0 } else { Int(first_row) * format.row_size.bytes }
  text = paste(format.lines(start, bytes), is_squeezed)

  dump = read(text)
  recovered = dump.bytes() catch doubt {
    expect may_assume(doubt, format, bytes)
    expect is_only(read(text, format.hints()), start, bytes)
    return
  }

  expect recovered == bytes
  expect dump.runs[0].address == start or dump.layout.offset_base is some(:assumed(_))
}

test "nothing is assumed where the dump has evidence" (any_format: Format, chunks: List<Chunk>) {
  format = any_format.with_offsets().with_preview()
  bytes = format.opening() + bytes_of(chunks)
  dump = read(format.lines(0, bytes).join("\n"))
  expect is_only(dump, 0, bytes)
  expect dump.layout.offset_base == :inferred(format.base)
  expect dump.layout.has_offsets == :inferred(true) and dump.layout.has_preview == :inferred(true)
  expect dump.layout.group_size == format.group_size.bytes
  expect dump.layout.row_size == format.row_size.bytes
  expect dump.layout.byte_order
    == if format.group_size == :one { none } else { :inferred(format.order) }
}

test "a byte order that no preview shows is assumed" (format: Format, seeds: List<u8>) {
  unprintable = ([0, 1] + seeds).flat_map(seed => List.filled_by(8, i => 0x80 | (seed +% u8(i))))
  order = read(format.lines(0, unprintable).join("\n")).layout.byte_order
  expect order == if format.group_size == :one { none } else { :assumed(:big) }
}

test "no preview changes the data of its row" (
  any_format: Format,
  first: u8,
  chunks: List<Chunk>,
  words: List<u8>,
) {
  format = any_format.with_offsets().with_preview()
  head = format.opening()
  last_row = ([first] + bytes_of(chunks)).first_items(format.row_size.bytes).list()
  preview = words.map(word => word.hex(2).repeat(format.group_size.bytes)).join(" ")
  lines = format.lines(0, head)[..8] + [format.row(head.size, last_row, preview)]
  expect read(lines.join("\n")).runs == [run(0, head + last_row)]
}

// What fills a row.
type Filling = letters | spaces | spaces_after(u8) | zeros | chunks(List<Chunk>, u8)

fn row_of(filling: Filling, size: Size) -> List<u8> {
  (start, fill): (List<u8>, u8) = match filling {
    // The space shows that a dot doesn't stand for one.
    :letters => (copy "abc efghijklmnopqrstuvwxyz".bytes, '!')
    :spaces => ([], ' ')
    :spaces_after(byte) => ([byte], ' ')
    :zeros => ([], 0)
    :chunks(chunks, byte) => (bytes_of(chunks), byte)
  }

  (start + List.filled(size, fill))[..size].list()
}

// Eight rows, and perhaps part of a ninth. Three are letters, so that two can outvote a damaged
// one.
data EightRows { usual: Filling, others: [Filling?; 8], letters_at: u8, tail: List<Chunk> }

fn EightRows.bytes(self, size: Size) -> List<u8> {
  require size > 0

  var fillings = @others.map(other => copy (other else @usual))
  for i in 0..3 { fillings[(i + @letters_at) % 8] = :letters }
  fillings.flat_map(filling => row_of(filling, size)) + bytes_of(@tail).first_items(size - 1).list()
}

test "a changed byte is reported on its line, if its preview would differ" (
  any_format: Format,
  rows: EightRows,
  pick: u16,
  byte: u8,
) {
  format = Format { ..any_format.with_preview(), has_repeat_marks: false }
  size = format.row_size.bytes
  bytes = rows.bytes(size)
  at = Int(pick) % bytes.size
  start = at - at % size
  end = min(start + size, bytes.size)
  var changed = copy bytes, lines = format.lines(0, bytes)
  changed[at] = byte
  lines[at / size] = format.row(start, changed[start..end], preview_of(bytes[start..end]))

  dump = read(paste(lines))

  // A last space that has become a zero leaves a good dump, in which the zero is padding.
  could_be_padding = format.offsets != :closed
    and format.preview != :bare
    and at == bytes.size - 1
    and at % format.group_size.bytes > 0

  if could_be_padding and bytes[at] == ' ' and byte == 0 {
    expect is_only(dump, 0, bytes[..at])
    return
  }

  is_visible = preview_of([byte]) != preview_of([bytes[at]])
  expect dump.runs == [run(0, changed)] and dump.gaps == []
  expect dump.mismatches
    == if is_visible { [Mismatch { line: at / size + 1, address: start }] } else { [] }
}

test "a lost row is a gap of just its addresses" (any_format: Format, rows: EightRows, pick: u8) {
  format = Format { ..any_format.with_offsets(), has_repeat_marks: false }
  size = format.row_size.bytes
  bytes = rows.bytes(size)
  var lines = format.lines(0, bytes)

  // This can be the last row, if there's an end offset to miss it by.
  lost = 1 + Int(pick) % (lines.size - 2)
  lines.remove(lost)

  dump = read(paste(lines), format.needed_hints())
  (start, end) = (lost * size, min((lost + 1) * size, bytes.size))
  expect dump.gaps == [Gap { start, end }]
  expect dump.runs
    == [run(0, bytes[..start]), run(end, bytes[end..])].filter(left => not left.bytes.is_empty())
}

test "max_bytes admits a dump of just that size, and no larger" (
  format: Format,
  chunks: List<Chunk>,
) {
  bytes = format.opening() + bytes_of(chunks)
  text = paste(format.lines(0, bytes))
  expect read(text, format.needed_hints(), bytes.size).bytes() == bytes
  expect read(text, format.needed_hints(), bytes.size - 1) fails :too_large(_)
}
