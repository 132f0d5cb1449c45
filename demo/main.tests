const bug_report: [u8] = embed "bug_report.txt"

test "the sample has a gap and a retyped row" {
  expect report(hexdump.read(bug_report)).lines() == [
    "16 bytes a row, in groups of 2",
    "offsets: inferred(true)",
    "offset base: inferred(octal)",
    "preview: inferred(true)",
    "byte order: inferred(little)",
    `run at 0x0, 80 bytes: REC1\x01\x00\x02\x00dead bee...`,
    `run at 0x60, 5 bytes: ENE\n!`,
    "gap from 0x50 to 0x5f",
    "line 9: the preview disagrees",
  ]
}
