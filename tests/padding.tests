// With no closing offset, a preview that has both ends of its frame shows a last group's padding.
import hexdump { Mismatch, read }
import ./helpers { run }

test "a first group that starts with a space isn't taken for an offset" {
  dump = read(" eb20 2e43 d794 e2e6 a7f6 0086            > .C........<")
  expect dump.layout.has_offsets == :inferred(false)
  expect dump.layout.byte_order == :inferred(:little)
  expect dump.bytes() == [0x20, 0xeb, 0x43, 0x2e, 0x94, 0xd7, 0xe6, 0xe2, 0xf6, 0xa7, 0x86]
  expect dump.runs[0].address == 0
}

test "a lone row is found, and keeps the zeros that its preview shows" {
  expect read(" 6568 6c6c 006f                           >hello<").bytes() == "hello".bytes
  expect read(" 6568 6c6c 006f                           >hello.<").bytes() == "hello\u{0}".bytes
}

const first_row = "0000000 6568 6c6c 206f 6f77 6c72 2c64 7420 6968  >hello world, thi<\n"
const last_groups = "0000020 2073 7369 0021                           "

test "a padded last row isn't a mismatch" {
  expect read(first_row + last_groups + ">s is!<").bytes() == "hello world, this is!".bytes
}

test "a closing offset outranks the preview, and half a frame or none drops nothing" {
  dump = read(first_row + last_groups + each(">s is!<\n0000026", ">s is!", "s is!<", "s is!"))
  expect dump.runs == [run(0, "hello world, this is!\u{0}")]
  expect dump.mismatches == [Mismatch { line: 2, address: 16 }]
}
