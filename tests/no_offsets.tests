// Dumps whose first column is data, which mustn't be mistaken for offsets.
import hexdump { Hints, read }
import ./helpers { both_calls, is_only, listing, run }
import ./printer { Format, paste }

test "bare bytes are read from address 0" {
  dump = read(each(" 48 65 6c\n 6c 6f", "48656c\n6c6f", "The reply was:\n0x48 0x65 0x6c 0x6c 0x6f"))
  expect is_only(dump, 0, "Hello")
  expect dump.layout.has_offsets == :inferred(false) and dump.layout.offset_base is none
}

test "two digits are an offset if they're set apart, or keep in step with every row" {
  expect is_only(read("00  aa bb\n02  cc dd"), 0, [0xaa, 0xbb, 0xcc, 0xdd])
  expect read("00 aa bb\n02 cc dd").layout.has_offsets == :assumed(true)
  expect read("00 aa bb\n02 cc dd\n07 ee ff").layout.has_offsets == :inferred(false)
}

test "previews and steps tell an offset from a group of the same width" {
  expect is_only(read("6548 6c6c  >Hell<\n216f       >o!<"), 0, "Hello!")
  expect is_only(read("1000 4865 6c6c  Hell"), 0x1000, "Hell")
  expect is_only(read("1000 4865 6c6c\n1004 6f21"), 0x1000, "Hello!")
}

test "with no preview or step, offsets are assumed or not by how the first column looks" {
  expect read("0000 4865 6c6c").layout.has_offsets == :assumed(true)
  expect read(each("4865 6c6c", "00000000")).layout.has_offsets == :assumed(false)
}

test "hints settle which columns there are" {
  expect is_only(read("0000 4865", Hints { has_offsets: false }), 0, "\u{0}\u{0}He")
  expect is_only(read("4865 6c6c", Hints { has_offsets: true }), 0x4865, "ll")
  expect is_only(read("00: 33 33 33", Hints { has_preview: false }), 0, "333")
}

test "a repeat mark has no offset to fill up to, so it's unread" {
  dump = read("61 62\n*\n63")
  expect dump.runs == [run(0, "abc")] and dump.unread_lines == [2]
}

test "data that keeps in step or spells its own preview by chance isn't taken for offsets" {
  threes = "{"20 ".repeat(7)}33 33 20 20 20 33 33 33 33\n33"
  expect read("00{" 20".repeat(15)}\n".repeat(2) + threes).layout.has_offsets == :inferred(false)
  expect read("2020 2020 2020 2020\n2026 26").bytes() fails :assumed_offsets
  expect read("3333 3333\n3333 3333\n3335 6363").layout.has_offsets == :assumed(false)
  expect read("{"00000000 ".repeat(8)}\n{each("20", "00000020")}").bytes() fails :assumed_offsets
}

test "a short little-endian last row keeps its preview when it loses its indent" {
  expect is_only(read(" 64636261 68676665  |abcdefgh|\n     2020           |  |"), 0, "abcdefgh  ")
}

test "a first row of unreadable bytes isn't other text" {
  expect read("-- -- -- --\n61 62 63 64\n65 66 67 68").bytes() fails :unread_line(1)
}

test "a row of unreadable bytes is missed, wherever it stands" (format: Format, pick: u8) {
  at = Int(pick) % 8
  size = format.row_size.bytes
  var lines = format.lines(0, format.opening())
  lines[at] = format.row(at * size, List.filled(size, u8(0xff)), ".".repeat(size))
    .lower_ascii()
    .replace("f", each("?", "-", "x", "X", "*", ".", "_"))

  expect read(paste(lines), format.needed_hints()).bytes() fails :unread_line(_) | :gap(_)
}

test "the first groups of a table aren't a prefix, if its previews agree" {
  text = """
     4449 3158 0001 0002 0003 0004 0005 0006  >IDX1............<
     0007 0008 0009 000a 000b 000c 000d 000e  >................<
     000f 0010                                >....<
    """

  numbers = List.filled_by(16, i => i + 1).flat_map(number => [u8(number), 0].list())
  expect listing(text).size == 1 and listing(text)[0].starts_with("1-3 ")
  for dump in both_calls(text) {
    expect is_only(dump, 0, concat(["IDX1", numbers])) and dump.bytes().size == 36
  }
}

test "the first groups of a table aren't a prefix, if it has no previews" {
  text = " 31584449 00000001 00000003 00000005\n 00000007 00000009 0000000b 0000000d"
  numbers = [1, 3, 5, 7, 9, 11, 13].flat_map(number => [u8(number), 0, 0, 0].list())
  for dump in both_calls(text, Hints { byte_order: :little }) {
    expect is_only(dump, 0, concat(["IDX1", numbers]))
    expect dump.layout.has_offsets == :assumed(false) and dump.bytes() fails :assumed_offsets
  }
}

test "a short last row doesn't show that there are offsets" {
  text = " 00000064 00000068 0000006c 00000070\n 00000074"
  for dump in both_calls(text, each(Hints {}, Hints { byte_order: :little })) {
    expect dump.layout.has_offsets is :assumed(_) and dump.bytes() fails :assumed_offsets
  }

  numbers = [100, 104, 108, 112, 116].flat_map(number => [u8(number), 0, 0, 0].list())
  for dump in both_calls(text, Hints { byte_order: :little, has_offsets: false }) {
    expect is_only(dump, 0, numbers) and dump.bytes() == numbers
  }
}

test "a last word is a closing offset if it's unlike the groups, or something else shows offsets" {
  text = each(
    "0000 6162 6364\n00004",
    "0000: 6162 6364\n0004:",
    "0000 6162 6364  abcd\n0004",
    "0000 6162\n0002 6364\n0004",
  )

  for dump in both_calls(text, Hints { byte_order: :big }) { expect dump.bytes() == "abcd".bytes }
}
