const bug_report: [u8] = embed "bug_report.txt"

test "the sample has a gap and a retyped row" {
  expect report(hexdump.read(bug_report)).lines() == [
    "16 bytes a row, in groups of 2",
    "offsets: inferred(true)",
    "offset base: inferred(octal)",
    "preview: inferred(true)",
    "byte order: inferred(little)",
    `run at 0x0, 80 bytes: REC1\x01\x00\x02\x00dead bee...`,
    `run at 0x60, 5 bytes: ENE\n!`,
    "gap from 0x50 to 0x5f",
    "line 9: the preview disagrees",
  ]
}

const log: [u8] = embed "log.txt"

test "--all reports each dump with its lines and prefix, and then the leftovers" {
  lines = report_all(hexdump.read_all(log)).lines()
  expect lines.filter(line => line.starts_with("line") or line.starts_with("run")) == [
    "lines 1 to 4, prefix [    9.999998] eth0 rx:",
    "run at 0x0, 11 bytes: hello world",
    "lines 2 to 5, prefix [    9.999999] eth0 tx:",
    `run at 0x0, 10 bytes: cafe 1234\n`,
    "line 6: leftover",
  ]
}

expect report_all(hexdump.read_all("00: 61  a")).starts_with("lines 1 to 1, no prefix\n")
expect report_all(hexdump.read_all("")) == "no dumps\n"
