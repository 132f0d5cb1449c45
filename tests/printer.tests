// Prints dumps for the generated tests. It shares no code with the reader.
import hexdump { Base, ByteOrder, Hints }

pub table GroupSize | bytes: Int {
  one               | 1
  two               | 2
  four              | 4
  eight             | 8
}

pub table RowSize | bytes: Int {
  narrow          | 8
  usual           | 16
  wide            | 32
}

pub table Preview | opener: Str | closer: Str {
  absent          | ""          | ""
  bare            | ""          | ""
  barred          | "|"         | "|"
  angled          | ">"         | "<"
}

// A closed dump ends with an offset on its own, as od's does, and an open one doesn't.
pub type Offsets = closed | open | absent

// Four or eight digits can pass for a group.
pub table OffsetWidth | digits: Int {
  seven               | 7
  four                | 4
  eight               | 8
}

pub data Format {
  offsets: Offsets,
  offset_width: OffsetWidth,
  base: Base,
  has_colon: Bool,
  is_upper_case: Bool,
  group_size: GroupSize,
  row_size: RowSize,
  order: ByteOrder,
  preview: Preview,
  // Whether a row that's the same as the one before it is replaced by an asterisk. It takes
  // offsets to say where the repeats stop.
  has_repeat_marks: Bool,
}

// The kinds of content that trouble a reader.
pub type Chunk = noise(List<u8>) | same(u8, u8) | hex_words(List<u8>) | spaces(u8) | threes(u8)

pub fn bytes_of(chunks: [Chunk]) -> List<u8> {
  chunks.flat_map(chunk => match chunk {
    :noise(bytes) => copy bytes
    :same(byte, count) => List.filled(count, byte)
    :hex_words(words) => copy words.map(word => "{word.hex(2)} ").join("").bytes
    :spaces(count) => List.filled(count, u8(' '))
    :threes(count) => List.filled(count, u8('3'))
  })
}

// Numbers that are a group wide and go up evenly, perhaps under a tag such as a file has.
pub data Table { has_tag: Bool, first: u8 }

pub fn Table.bytes(self, format: Format, count: Size, step: Size) -> List<u8> {
  size = format.group_size.bytes
  numbers = List.filled_by(count, i => {
    bytes = u64(Int(@first) + i * step).le_bytes()[..size].list()
    if format.order == :little { bytes } else { bytes.reversed() }
  })

  concat([if @has_tag { "IDX1IDX2"[..size] } else { "" }, numbers.flat_map(bytes => copy bytes)])
}

pub type Blanks = Int where 1 <= it <= 4

// Text that's made of words like the format's groups, with blanks after each.
pub fn lookalike(format: Format, words: [(u8, Blanks)]) -> Text {
  words
    .map(((byte, blanks)) => byte.hex(2).repeat(format.group_size.bytes) + " ".repeat(blanks))
    .join("")
}

pub fn preview_of(bytes: [u8]) -> Text {
  bytes.map(byte => if 0x20 <= byte < 0x7f { byte } else { '.' }).utf8_lossy()
}

fn Format.offset(self, address: Int) -> Text {
  if @offsets == :absent { return "" }
  "{address.to_radix(@base.radix, @offset_width.digits)}{if @has_colon { ":" } else { "" }}"
}

pub fn Format.row(self, address: Int, bytes: [u8], preview: Str) -> Text {
  var line = @offset(address)
  width = 2 * @group_size.bytes
  full_size = line.size + (width + 1) * @row_size.bytes / @group_size.bytes
  for group in bytes.chunks(@group_size.bytes) {
    printed = if @order == :little { group.reversed() } else { group.list() }
    digits = printed.map(byte => byte.hex(2)).join("")
    line.add(" {if @order == :little { digits.pad_start(width) } else { digits }}")
  }

  if @is_upper_case { line = line.upper_ascii() }
  if @preview == :absent { return line }
  "{line.pad_end(full_size)}  {@preview.opener}{preview}{@preview.closer}"
}

// A row whose preview stands this many blanks after its last group, however short the row is.
pub fn Format.unpadded_row(self, address: Int, bytes: [u8], gutter: Size, preview: Str) -> Text {
  groups = Format { ..self, preview: :absent }.row(address, bytes, "")
  "{groups}{" ".repeat(gutter)}{@preview.opener}{preview}{@preview.closer}"
}

pub fn Format.lines(self, start: Int, bytes: [u8]) -> List<Text> {
  var lines = List<Text>()
  rows = bytes.chunks(@row_size.bytes).list()
  for i, row in rows {
    has_later_offset = @offsets == :closed or (@offsets == :open and i + 1 < rows.size)
    if not (@has_repeat_marks and has_later_offset and i > 0 and row == rows[i - 1]) {
      lines.push(@row(start + i * @row_size.bytes, row, preview_of(row)))
    } else if lines[lines.size - 1] != "*" {
      lines.push("*")
    }
  }

  if @offsets == :closed { lines.push(@offset(start + bytes.size)) }
  lines
}

pub fn Format.with_offsets(self) -> Format {
  Format { ..self, offsets: if @offsets == :absent { :closed } else { @offsets } }
}

pub fn Format.with_preview(self) -> Format {
  Format { ..self, preview: if @preview == :absent { :bare } else { @preview } }
}

// All that a caller could know about the format.
pub fn Format.hints(self) -> Hints {
  Hints {
    has_offsets: @offsets != :absent,
    offset_base: @base,
    has_preview: @preview != :absent,
    byte_order: @order,
  }
}

// Just what a long dump in this format can't show.
pub fn Format.needed_hints(self) -> Hints {
  if @preview != :absent or @group_size == :one { return Hints {} }
  Hints { byte_order: @order, has_offsets: if @offsets == :absent { false } else { none } }
}

// Whether a preview plainly shows the byte order. Blanks don't count, since pasting can lose them.
pub fn Format.shows_order_of(self, bytes: [u8]) -> Bool {
  @preview != :absent and bytes.chunks(@group_size.bytes).any(group => {
    visible = preview_of(group).replace(" ", "")
    visible.bytes != visible.bytes.reversed()
  })
}

// Eight rows' worth of the alphabet, which settles every part of any format that has a preview.
pub fn Format.opening(self) -> List<u8> {
  List.filled_by(8 * @row_size.bytes, i => u8('a' + i % 26))
}

// Joins lines, and squeezes their blanks if asked to, as a web page does.
pub fn paste(lines: [Text], is_squeezed: Bool = false) -> Text {
  lines.map(line => if is_squeezed { line.words().list().join(" ") } else { copy line }).join("\n")
}

pub type RowDamage = lost | changed | contradicted | mistyped_offset | broken_group

// Eight rows or more at address 0, of which the third may be damaged.
pub data LongDump { format: Format, tail: [Chunk; 2], damage: RowDamage? }

pub fn LongDump.lines(self) -> List<Text> {
  format = Format { ..@format.with_offsets(), has_colon: true }
  size = format.row_size.bytes
  var lines = format.lines(0, format.opening() + bytes_of(@tail).first_items(4 * size).list())
  other = List.filled(size, u8('Z'))
  match @damage {
    none => {}
    some(:lost) => { lines.remove(2) }
    some(:changed) => lines[2] = format.row(2 * size, other, "z".repeat(size))
    some(:contradicted) => lines.insert(2, format.row(2 * size, other, preview_of(other)))
    some(:mistyped_offset) => lines[2] = lines[2].replace_first("00", "0O")
    some(:broken_group) => lines[2] = lines[2].replace_first(" ", " 7")
  }

  lines
}
