import hexdump { Base, Gap, Hints, read }
import ./helpers { is_only }

// Rows of sixteen "a"s at these offsets.
fn rows_at(offsets: [Str]) -> Text {
  offsets.map(offset => "{offset}{" 61".repeat(16)}").join("\n")
}

test "the steps between offsets show their base" {
  (offsets, base) = each(
    (["0000010", "0000020"], Base.hexadecimal),
    (["0000020", "0000040"], Base.octal),
    (["0000016", "0000032"], Base.decimal),
    (["00000016:", "00000032:"], Base.decimal),
  )

  dump = read(rows_at(offsets))
  expect is_only(dump, 16, "a".repeat(32))
  expect dump.layout.offset_base == :inferred(base)
}

test "a lost row doesn't turn hexadecimal into octal" {
  dump = read(rows_at(["00000000:", "00000020:"]))
  expect dump.gaps == [Gap { start: 16, end: 32 }]
  expect dump.layout.offset_base == :assumed(:hexadecimal)
  expect read(rows_at(["0000000", "0000020", "0000030"])).gaps == [Gap { start: 16, end: 32 }]
}

test "octal from a tool other than od takes four rows to be sure of" {
  expect read(rows_at(["0000", "0020", "0040"])).layout.offset_base == :assumed(:octal)
  expect read(rows_at(["0000", "0020", "0040", "0060"])).layout.offset_base == :inferred(:octal)
}

test "a lone offset shows its base only by its characters" {
  expect read(rows_at(["0100"])).layout.offset_base == :assumed(:hexadecimal)
  expect read(rows_at([each("0x0100", "01a0")])).layout.offset_base == :inferred(:hexadecimal)
}

test "an end offset inside the padding is evidence too" {
  dump = read("0000000 64636261 68676665 00000069\n0000011")
  expect is_only(dump, 0, "abcdefghi")
  expect dump.layout.offset_base == :assumed(:octal)  // In decimal, two of the zeros would be data.
}

test "a given base is used, and an offset that isn't in it is unread" {
  dump = read(rows_at(["0020", "0048"]), Hints { offset_base: :octal })
  expect dump.runs[0].address == 16 and dump.unread_lines == [2]
  expect dump.layout.offset_base == :given(:octal)
}
