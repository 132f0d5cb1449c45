import hexdump { Base, Gap, Hints, read }
import ./helpers { both_calls, is_only, run }

// Rows of sixteen "a"s at these offsets.
fn rows_at(offsets: [Str]) -> Text {
  offsets.map(offset => "{offset}{" 61".repeat(16)}").join("\n")
}

test "the steps between offsets show their base" {
  (offsets, base) = each(
    (["0000010", "0000020"], Base.hexadecimal),
    (["0000020", "0000040"], Base.octal),
    (["0000016", "0000032"], Base.decimal),
    (["00000016:", "00000032:"], Base.decimal),
  )

  dump = read(rows_at(offsets))
  expect is_only(dump, 16, "a".repeat(32))
  expect dump.layout.offset_base == :inferred(base)
}

test "a lost row doesn't turn hexadecimal into octal" {
  dump = read(rows_at(["00000000:", "00000020:"]))
  expect dump.gaps == [Gap { start: 16, end: 32 }]
  expect dump.layout.offset_base == :assumed(:hexadecimal)
  expect read(rows_at(["0000000", "0000020", "0000030"])).gaps == [Gap { start: 16, end: 32 }]
}

test "given its base, a bare hexdump has a gap where it lost its middle row" {
  text = """
    0000000 6854 2065 7571 6369 206b 7262 776f 206e
    0000020 6568 6c20 7a61
    0000026
    """

  for dump in both_calls(text, Hints { byte_order: :little, offset_base: :hexadecimal }) {
    expect dump.runs == [run(0, "The quick brown "), run(0x20, "he laz")]
    expect dump.gaps == [Gap { start: 0x10, end: 0x20 }] and dump.bytes() fails :gap(_)
    expect dump.mismatches == [] and dump.unread_lines == []
  }
}

test "octal from a tool other than od takes four rows to be sure of" {
  expect read(rows_at(["0000", "0020", "0040"])).layout.offset_base == :assumed(:octal)
  expect read(rows_at(["0000", "0020", "0040", "0060"])).layout.offset_base == :inferred(:octal)
}

test "a lone offset shows its base only by its characters" {
  expect read(rows_at(["0100"])).layout.offset_base == :assumed(:hexadecimal)
  expect read(rows_at([each("0x0100", "01a0")])).layout.offset_base == :inferred(:hexadecimal)
}

test "an end offset inside the padding is evidence of the base" {
  dump = read("0000000 64636261 68676665 00000069\n0000011")
  expect is_only(dump, 0, "abcdefghi")
  expect dump.layout.offset_base == :assumed(:octal)  // In decimal, two of the zeros would be data.
}

test "a given base is used, and an offset that isn't in it is unread" {
  dump = read(rows_at(["0020", "0048"]), Hints { offset_base: :octal })
  expect dump.runs[0].address == 16 and dump.unread_lines == [2]
  expect dump.layout.offset_base == :given(:octal)
}

test "a gap after a short row isn't closed up by reading the offsets as decimal" {
  text = """
    00000000: 5468 6520 7175 6963 6b20                 The quick
    00000010: 666f 7820 6a75 6d70 7320 6f76 6572 2074  fox jumps over t
    """.replace("quick", "quick ")

  for dump in both_calls(text) {
    expect dump.runs == [run(0, "The quick "), run(0x10, "fox jumps over t")]
    expect dump.gaps == [Gap { start: 0xa, end: 0x10 }] and dump.bytes() fails _
  }

  for dump in both_calls(text, Hints { offset_base: :decimal }) {
    expect is_only(dump, 0, "The quick fox jumps over t") and dump.bytes().size == 26
  }
}

test "full rows and closing offsets show a base" {
  (ten, four) = (" 61".repeat(10), " 61".repeat(4))
  text = each(
    "0000:{ten}\n0010:{four}",
    "0000:{ten}  aaaaaaaaaa\n0010:{four}                    aaaa",
    "0000:{" 20".repeat(9)} 61           a\n0010:{four}                    aaaa",
    "0006:{four}\n0010:\n0010:{ten}",
  )

  expect read(text).layout.offset_base == :inferred(:decimal) and read(text).runs.size == 1
}

test "a row that damage has lengthened doesn't make the others short" {
  text = rows_at(["0000000", "0000020", "0000040", "0000060"]).replace("0000020", "0000020 62")
  expect read(text).layout.offset_base == :inferred(:octal)

  // The end of a broken offset is a space, so this preview agrees.
  rows = ["43 20", "4330", "4340", "4350", "4360"].map(row => "{row}{" 61".repeat(8)}  aaaaaaaa")
  expect read(rows.join("\n")).layout.offset_base?.value() == :octal
}
