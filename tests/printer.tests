// Prints dumps for the generated tests. It shares no code with the reader.
import hexdump { Base, ByteOrder }

pub table GroupSize | bytes: Int {
  one               | 1
  two               | 2
  four              | 4
  eight             | 8
}

pub table RowSize | bytes: Int {
  narrow          | 8
  usual           | 16
  wide            | 32
}

pub table Preview | opener: Str | closer: Str {
  absent          | ""          | ""
  bare            | ""          | ""
  barred          | "|"         | "|"
  angled          | ">"         | "<"
}

pub data Format {
  base: Base,
  has_colon: Bool,
  is_upper_case: Bool,
  group_size: GroupSize,
  row_size: RowSize,
  order: ByteOrder,
  preview: Preview,
  // Whether a row that's the same as the one before it is replaced by an asterisk.
  has_repeat_marks: Bool,
}

// The kinds of content that trouble a reader.
pub type Chunk = noise(List<u8>) | same(u8, u8) | hex_words(List<u8>) | spaces(u8) | threes(u8)

pub fn bytes_of(chunks: [Chunk]) -> List<u8> {
  chunks.flat_map(chunk => match chunk {
    :noise(bytes) => copy bytes
    :same(byte, count) => List.filled(count, byte)
    :hex_words(words) => copy words.map(word => "{word.hex(2)} ").join("").bytes
    :spaces(count) => List.filled(count, u8(' '))
    :threes(count) => List.filled(count, u8('3'))
  })
}

pub fn preview_of(bytes: [u8]) -> Text {
  bytes.map(byte => if 0x20 <= byte < 0x7f { byte } else { '.' }).utf8_lossy()
}

fn Format.offset(self, address: Int) -> Text {
  "{address.to_radix(@base.radix, 7)}{if @has_colon { ":" } else { "" }}"
}

pub fn Format.row(self, address: Int, bytes: [u8], preview: Str) -> Text {
  var line = @offset(address)
  width = 2 * @group_size.bytes
  full_size = line.size + (width + 1) * @row_size.bytes / @group_size.bytes
  for group in bytes.chunks(@group_size.bytes) {
    printed = if @order == :little { group.reversed() } else { group.list() }
    digits = printed.map(byte => byte.hex(2)).join("")
    line.add(" {if @order == :little { digits.pad_start(width) } else { digits }}")
  }

  if @is_upper_case { line = line.upper_ascii() }
  if @preview == :absent { return line }
  "{line.pad_end(full_size)}  {@preview.opener}{preview}{@preview.closer}"
}

// The last line is the end offset.
pub fn Format.lines(self, start: Int, bytes: [u8]) -> List<Text> {
  var lines = List<Text>()
  rows = bytes.chunks(@row_size.bytes).list()
  for i, row in rows {
    if not (@has_repeat_marks and i > 0 and row == rows[i - 1]) {
      lines.push(@row(start + i * @row_size.bytes, row, preview_of(row)))
    } else if lines[lines.size - 1] != "*" {
      lines.push("*")
    }
  }

  lines + [@offset(start + bytes.size)]
}
