// The lines that read_all leaves for a look by hand.
import hexdump { read_all }

test "four groups of one even width are a leftover" {
  groups = each(
    "48 89 e5 41",
    "[48  89\tE5 41],",
    "a=4889 e541 5741 5653 and so on",
    "0x48 0x89 0xe5 0x41",
    "4889 e5 41 57 41",
  )

  all = read_all("well\nthe code was {groups}")
  expect all.dumps.is_empty() and all.leftovers == [2]
}

test "numbers that aren't four groups of one even width are no leftover" {
  numbers = each(
    "48 89 e5",
    "488 9e5 415 741",
    "48 89 e541 57",
    "48, 89, e5, 41",
    "48:89:e5:41",
    "48 89 e5 41ms",
    "10:00:00 10 20 40",
  )

  expect read_all("the code was {numbers}").leftovers == []
}

test "a line that a dump ignores can be a leftover, but not one that it uses or has as unread" {
  row = " 61".repeat(16)
  all = read_all("0000:{row}\nsum is 01 02 03 04\nit was{row}\n0010:{row}")
  [found] = all.dumps else panic("there's one")
  expect found.dump.ignored_lines == [2] and found.dump.unread_lines == [3]
  expect all.leftovers == [2]
}

// The row is unread, and so there's no dump to have it.
expect read_all("00: 61 62 63 64 wxyz").leftovers == [1]
