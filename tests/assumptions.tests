// The reader assumes only what a generated dump doesn't show, and marks what it does assume.
import hexdump { read }
import ./helpers { is_only }
import ./printer { Chunk, Format, bytes_of, paste, preview_of }

test "four rows show their offsets, base and columns, with or without a preview" (
  any_format: Format,
  first_row: u16,
  fill: u8,
  chunks: List<Chunk>,
  is_squeezed: Bool,
) {
  format = Format { ..any_format.with_offsets(), has_repeat_marks: false }
  size = format.row_size.bytes
  var bytes = bytes_of(chunks)
  bytes.grow_to(max(bytes.size, 4 * size), fill)
  start = Int(first_row) * size
  text = paste(format.lines(start, bytes), is_squeezed)

  layout = read(text).layout
  expect layout.has_offsets == :inferred(true) and layout.offset_base == :inferred(format.base)
  expect layout.group_size == format.group_size.bytes and layout.row_size == size

  // Rows of spaces look the same with a bare preview as with none.
  is_blank = bytes[..3 * size].all(byte => byte == ' ')
  if format.preview is :barred | :angled or not is_blank {
    expect layout.has_preview == :inferred(format.preview != :absent)
  }
}

test "with no preview, the byte order is all that's left to assume" (
  any_format: Format,
  first_row: u16,
  chunks: List<Chunk>,
  is_squeezed: Bool,
) {
  format = Format { ..any_format.with_offsets(), preview: :absent, order: :big }
  bytes = format.opening() + bytes_of(chunks)
  start = Int(first_row) * format.row_size.bytes
  dump = read(paste(format.lines(start, bytes), is_squeezed))
  expect is_only(dump, start, bytes)
  expect dump.layout.offset_base == :inferred(format.base)
  if format.group_size == :one {
    expect dump.bytes() == bytes
  } else {
    expect dump.bytes() fails :assumed_byte_order
  }
}

test "the byte order is inferred if a preview shows it, and assumed if none could" (
  any_format: Format,
  chunks: List<Chunk>,
) {
  format = any_format.with_offsets()
  bytes = format.opening().map(letter => letter | 0x80) + bytes_of(chunks)
  order = read(paste(format.lines(0, bytes))).layout.byte_order
  groups = bytes.chunks(format.group_size.bytes).list()
  is_symmetric = groups.all(group => preview_of(group) == preview_of(group.reversed()))
  if format.group_size == :one {
    expect order is none
  } else if format.preview == :absent or is_symmetric {
    expect order == :assumed(:big)
  } else if format.shows_order_of(bytes) {
    expect order == :inferred(format.order)
  }
}
