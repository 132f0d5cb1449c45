import ./lines { tidy_lines }

// The group size, the row size, and what was found about the preview.
fn surveyed(text: Str) -> (Int, Int, Finding<Bool>)? {
  found = try survey(tidy_lines(text))
  (found.columns.group.size, found.columns.row_size, found.has_preview)
}

const with_preview: Finding<Bool> = :inferred(true)
const without_preview: Finding<Bool> = :inferred(false)

expect surveyed("0000: 6162 6364  abcd\n0004: 6566       ef") == (2, 4, with_preview)
expect surveyed("0000 - 61 62-63 64   abcd") == (1, 4, with_preview)
expect surveyed("0000000    6548    6c6c") == (2, 4, without_preview)
expect surveyed("0x10:\t0x61\t0x62\n0x12:\t0x63") == (1, 2, without_preview)
expect surveyed("0000  00 01 02 03 04 05 06 07  08 09 0a 0b") == (1, 12, without_preview)
expect surveyed(each("", "It crashed.", "add 12 more tests to the suite")) is none

test "the offsets show where the data stops when no preview agrees" {
  expect surveyed("0000 00 01 ab\n0002 02 03 cd\n0004") == (1, 2, with_preview)
}

test "the offsets show that data which spells its own preview is data" {
  expect surveyed("0000 33 33 33\n0003") == (1, 3, without_preview)
}

test "a preview is only assumed where a lone row could be all data" {
  expect surveyed(each("0000: 61 62 ab", "0000: 61 62   ac", "0000: 61 62      ab cd"))
    == (1, 2, :assumed(true))
}

test "a damaged first row is outvoted" {
  expect surveyed("00: 616263  abc\n03: 64 65 66  def\n06: 67 68 69  ghi") == (1, 3, with_preview)
}

test "one long line doesn't outvote the rows" {
  expect surveyed("00: 61 62  ab\n02: 63 64  cd\n04:{" 00".repeat(20)}") == (1, 2, with_preview)
}

test "a short group on the right of its slot isn't set apart as a preview" {
  expect surveyed("0000: 3333   33") == (2, 2, :assumed(true))
  expect surveyed("0000: 3333   33\n0003:") == (2, 3, without_preview)
}

test "offsets that fit both readings of a row, in different bases, settle neither" {
  expect surveyed("40: 20 20 34 35 20 31 37 20 45 17\n50:") == (1, 8, :assumed(true))
}

test "another row can settle which of two readings of a row is right" {
  expect surveyed("40: 20 20 34 35 20 31 37 20 45 17\n50:{" 20".repeat(8)}\n60:")
    == (1, 8, with_preview)
}
