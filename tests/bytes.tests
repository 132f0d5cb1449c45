// Dump.bytes gives the bytes only when nothing casts doubt on them.
import hexdump { Conflict, Gap, Hints, Mismatch, read }

expect read("$ xxd hi.txt\n00000000: 6869 0a  hi.").bytes() == "hi\n".bytes

test "damage is refused" {
  expect read("00: 61  a\n05: 62  b").bytes() fails :gap(Gap { start: 1, end: 5 })
  expect read("00: 61 62 63  xyz").bytes() fails :mismatch(Mismatch { line: 1, address: 0 })
  expect read("00: 61  a\n00: 62  b").bytes() fails :conflict(Conflict { line: 2, address: 0 })
  expect read("00: 61  a\n*").bytes() fails :unread_line(2)
}

test "an assumption is refused until a hint settles it" {
  expect read("0000 6161").bytes() fails :assumed_offsets
  expect read("00: 61 62 ab").bytes() fails :assumed_preview
  expect read("00: 61 62 ab", Hints { has_preview: true }).bytes() == "ab".bytes
  expect read("00: 61\n*\n10:").bytes() fails :assumed_base
  expect read("00: 61\n*\n10:", Hints { offset_base: :octal }).bytes() == "aaaaaaaa".bytes
  expect read("00: 6162").bytes() fails :assumed_byte_order
  expect read("00: 6162", Hints { byte_order: :little }).bytes() == "ba".bytes
}

test "an assumption that can't change the bytes is let through" {
  dump = read("0100: 6161\n0102: 6262")
  expect dump.layout.offset_base == :assumed(:hexadecimal)
  expect dump.layout.byte_order == :assumed(:big)
  expect dump.bytes() == "aabb".bytes
}

test "a doubt says where it is" {
  _ = read("0x10: 61  a\n0x15: 62  b").bytes() catch doubt {
    expect "{doubt}" == "the dump lacks 4 of its bytes, from 0x11"
    return
  }

  panic("the gap wasn't refused")
}
