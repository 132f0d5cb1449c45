import hexdump { Hints, Mismatch, read }
import ./helpers { is_only, run }

test "the preview shows that xxd -e is little-endian" {
  dump = read("""
    00000000: 6c6c6548 77202c6f 646c726f 01000a21  Hello, world!...
    00000010: 63206261     2064                    ab cd
    """)

  expect is_only(dump, 0, "Hello, world!\n\u{0}\u{1}ab cd ")
  expect dump.layout.byte_order == :inferred(:little)
}

test "one printable byte in the whole dump is enough to show the byte order" {
  dump = read("00: 0102 0304  ....\n04: 0561 0708  a...")
  expect is_only(dump, 0, [2, 1, 4, 3, 'a', 5, 8, 7])
  expect read("00: 0561  .a").layout.byte_order == :inferred(:big)
}

test "without evidence, the printed order is assumed" {
  dump = read(each("00: 0102 6161", "00: 0102 6161  ..aa"))
  expect is_only(dump, 0, [1, 2, 'a', 'a'])
  expect dump.layout.byte_order == :assumed(:big)
}

test "previews that are split evenly don't settle the byte order" {
  dump = read("00: 6162  ab\n02: 6364  dc")
  expect dump.layout.byte_order == :assumed(:big)
  expect dump.mismatches == [Mismatch { line: 2, address: 2 }]
}

expect read("00: 61 62  ab").layout.byte_order is none

test "a given order is used, and the previews are checked against it" {
  dump = read("00: 6162  ab", Hints { byte_order: :little })
  expect dump.runs == [run(0, "ba")] and dump.mismatches.size == 1
  expect dump.layout.byte_order == :given(:little)
}

test "the zeros that pad a last group are dropped, and show the order" {
  dump = read("0000000 6261 0063\n0000003")
  expect is_only(dump, 0, "abc")
  expect dump.layout.byte_order == :inferred(:little)
  expect is_only(read("000000 61626364 65000000   >abcde<\n000005"), 0, "abcde")
}

test "a byte that isn't zero is never dropped as padding" {
  dump = read("0000000 6162 6364\n0000003")
  expect dump.runs == [run(0, "abcd")] and dump.unread_lines == [2]
}
