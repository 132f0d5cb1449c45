// Undamaged dumps that have few full rows, since they show small stretches of memory.
import hexdump { Hints, read }
import ./helpers { run }

test "two short stretches don't set the width of a longer one" {
  dump = read("""
    00000000  61 62 63 64 65 66 67 68                           |abcdefgh|
    000000a0  61 62 63 64 65 66 67 68                           |abcdefgh|
    000000f0  61 62 63 64 65 66 67 68  69 6a 6b                 |abcdefghijk|
    """)

  expect dump.runs == [run(0, "abcdefgh"), run(0xa0, "abcdefgh"), run(0xf0, "abcdefghijk")]
  expect dump.mismatches == []
}

test "nor do they set the size of its groups" {
  dump = read("0x00: 61\n0x10: 62\n0x20: 6364 6566", Hints { byte_order: :big })
  expect dump.runs == [run(0, "a"), run(0x10, "b"), run(0x20, "cdef")]
}
