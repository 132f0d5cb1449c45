// Dumps that have lost something, or that contradict themselves.
import hexdump { Conflict, Gap, Mismatch, read }
import ./helpers { is_only, run }

test "a missing row is a gap" {
  dump = read("00: 61 62  ab\n02: 63 64  cd\n[snip]\n08: 65  e\n0c:")
  expect dump.runs == [run(0, "abcd"), run(8, "e")]
  expect dump.gaps == [Gap { start: 4, end: 8 }, Gap { start: 9, end: 12 }]
}

test "an unreadable group is a gap, and the groups after it keep their addresses" {
  dump = read("00: ???? 6364  ??cd\n04: 6S66 6768  efgh")
  expect dump.runs == [run(2, "cd"), run(6, "gh")]
  expect dump.gaps == [Gap { start: 0, end: 2 }, Gap { start: 4, end: 6 }]
  expect dump.mismatches == []
}

test "a preview that disagrees is reported, and the data is kept" {
  dump = read("00: 61 62 63  abc\n03: 64 00 66  def\n06: 67        12 34")
  expect dump.runs == [run(0, "abcd\u{0}fg")]
  expect dump.mismatches == [Mismatch { line: 2, address: 3 }, Mismatch { line: 3, address: 6 }]
}

test "a changed row of spaces keeps its last group, though no preview follows it" {
  gutter = each("  ", " ")
  dump = read("00: 61 62 63 64{gutter}abcd\n04: 20 20 20 20\n08: 20 5a 20 20\n0c:")
  expect dump.runs == [run(0, "abcd     Z  ")] and dump.gaps == []
  expect dump.mismatches == [Mismatch { line: 3, address: 8 }]
}

test "a short row's preview shows that a changed row of spaces should have one" {
  expect read("00: 20 5a 20 20\n04: 61           a").mismatches
    == [Mismatch { line: 1, address: 0 }]
}

test "a row that was cut off before its preview is a mismatch" {
  dump = read("00: 61 62 63  abc\n03: 64 65")
  expect dump.runs == [run(0, "abcde")]
  expect dump.mismatches == [Mismatch { line: 2, address: 3 }]
}

test "a last row with a mistyped offset doesn't vanish" {
  dump = read("0000: 61 62 63  abc\n0O03: 64        d")
  expect dump.runs == [run(0, "abc")] and dump.unread_lines == [2]
}

test "a last row whose first group is the wrong size doesn't vanish" {
  dump = read("0000: 6162 6364  abcd\n0004: 6da296a    m)j")
  expect dump.runs == [run(0, "abcd")] and dump.unread_lines == [2]
}

test "what's left of a mangled last row is unread" {
  top = "61 62 63 64 65 66 67 68"
  expect read("{top}\n{each("6", "6g", "69x6a", "6-9  i", "69. |i|", "69. i")}").unread_lines == [2]
  expect read("0000 {top}\n{each("0", "008 69", "00 8 69")}").unread_lines == [2]
  expect read("0000: {top}\n0008: 69\n 6a").unread_lines == [3]
}

test "a first row that has lost all but its offset is a gap" {
  expect read("00:\n02: 63 64  cd\n04: 65 66  ef").gaps == [Gap { start: 0, end: 2 }]
}

test "one broken row doesn't turn a column of bytes into offsets" {
  dump = read("61 62 63 64\n61 62 63 6\n4 61 62 63\n61 62 63 64\n61 62 63 64")
  expect dump.layout.has_offsets == :inferred(false)
}

test "rows may be out of order, or pasted twice" {
  expect is_only(read("02: 63 64  cd\n00: 61 62  ab\n02: 63 64  cd"), 0, "abcd")
}

test "rows that contradict each other are a conflict" {
  dump = read("00: 61 62  ab\n02: 63 64  cd\n00: 61 78  ax")
  expect dump.runs == [run(0, "abcd")]
  expect dump.conflicts == [Conflict { line: 3, address: 1 }]
}

test "an end offset that the data runs past is unread" {
  dump = read("0000 61 62 63\n0003 64 65 66\n0004")
  expect dump.runs == [run(0, "abcdef")] and dump.unread_lines == [3]
}

test "an end offset that an earlier row lies past is unread" {
  expect read("06: 61 62  ab\n02: 63 64  cd\n04: 65 66  ef\n06:").unread_lines == [4]
  expect is_only(read("02: 63 64  cd\n04:\n00: 61 62  ab\n02:"), 0, "abcd")
}

test "a row can reach the last address, but can't go past it" {
  dump = read("fffffffffffffffe: 61 62  ab\nffffffffffffffff: 62 63  bc")
  expect dump.runs == [run(0xffff_ffff_ffff_fffe, "ab")] and dump.unread_lines == [2]
}
