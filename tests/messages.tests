// A log's ordinary message doesn't count against a dump whose rows carry straight on past it.
import hexdump { Dump, Gap, Mismatch, read, read_all }
import ./helpers { is_only, listing, run }

const ping = "0000: 70 69 6e 67  |ping|"
const message = "2027-01-08 10:00:00 INFO retrying after 10 seconds"

// Expects both calls to agree, whether or not the dump's own lines have a prefix.
fn dump_of(top: Str, middle: Str, bottom: Str) -> Dump {
  dump = read("{top}\n{middle}\n{bottom}")
  for prefix in ["", "rx ", "10:00:01 spi: "] {
    all = read_all("{prefix}{top}\n{middle}\n{prefix}{bottom.replace("\n", "\n{prefix}")}")
    expect all.dumps.size == 1 and all.leftovers == []
    found = all.dumps[0].dump
    expect found.runs == dump.runs and found.mismatches == dump.mismatches
    expect found.unread_lines == dump.unread_lines and found.ignored_lines == dump.ignored_lines
  }

  dump
}

test "a message is ignored where the offsets carry straight on" {
  middle = each(message, "[   10.000001] tried 10 20 40", "10:00:00", "Dec 12 10:00:00 up 10 20")
  dump = dump_of(ping, middle, "0004: 20 32        | 2|")
  expect is_only(dump, 0, "ping 2") and dump.ignored_lines == [2]
}

test "a message is ignored even if its time could be an offset" {
  dump = dump_of("0000  70 69  pi", "1799402400 12 retries", "0002  6e 67  ng")
  expect dump.bytes() == "ping".bytes and dump.ignored_lines == [2]
}

test "a row or a closing offset that could be a time is kept" {
  dump = read("1000000000  61 62\n1000000010  65\n1000000002  63 64")
  expect dump.runs == [run(0x1000000000, "abcd"), run(0x1000000010, "e")]
  expect read("0000  70 69  pi\n1799402400\n0002  6e 67  ng").gaps.size == 1
}

test "a message is unread at a gap, even one that another base would close" {
  (top, row) = ("00000a00  61 61 61 61 61 61 61 61", "00000a10  61 61 61 61 61 61 61 61\n00000a18")
  dump = dump_of(top, message, row)
  expect dump.gaps == [Gap { start: 0xa08, end: 0xa10 }] and dump.unread_lines == [2]
  expect dump_of(top.replace("a", "0"), message, row.replace("a", "0")).unread_lines == [2]
}

test "a message is unread with four groups, before a closing offset or a mark, or with no offsets" {
  expect dump_of(ping, "{message}: 48 89 e5 41", "0004: 20  | |").unread_lines == [2]
  expect dump_of(ping, message, "0004:").unread_lines == [2]
  expect dump_of(ping, message, "*\n0008: 61  |a|").unread_lines == [2, 3]
  expect read("70 69\n{message}\n6e 67").unread_lines == [2]
}

test "a message doesn't keep the next offset from showing where a damaged row stops" {
  dump = dump_of("00: 61 62 xy", message, "02: 6f 6b ok")
  expect dump.runs == [run(0, "abok")] and dump.unread_lines == []
  expect dump.mismatches == [Mismatch { line: 1, address: 0 }]
}

test "each message goes by its own place, and excuses no other line" {
  middle = "up\n{message}\n{message}\nit is 10 20 40\n{message}\ndown"
  close = dump_of(ping, middle, "0004: 61  |a|")
  expect close.unread_lines == [5] and close.ignored_lines == [2, 3, 4, 6, 7]
  apart = dump_of(ping, middle, "0008: 61  |a|")
  expect apart.unread_lines == [3, 4, 5, 6] and apart.ignored_lines == [2, 7]
  both = read("{ping}\n{message}\n0004: 61  |a|\n{message}\n0008: 61  |a|")
  expect both.ignored_lines == [2] and both.unread_lines == [4]
}

test "a message in a log is ignored, whether it's from the dump's source or another" {
  text = """
    2027-01-08 10:00:00 DEBUG spi 0000: 70 69 6e 67  |ping|
    {each(message, "2027-01-08 10:00:00 DEBUG spi retrying after 10 20 40 seconds")}
    2027-01-08 10:00:01 DEBUG spi 0004: 20 32        | 2|
    """

  all = read_all(text)
  expect listing(text) == ["1-3 ping 2"]
  expect all.dumps[0].dump.ignored_lines == [2] and all.leftovers == []

  apart = read_all(text.replace("0004", "0008"))
  expect apart.dumps.size == 1 and apart.leftovers == []
  expect apart.dumps[0].dump.gaps == [Gap { start: 4, end: 8 }]
  expect apart.dumps[0].dump.unread_lines == [2]
}

test "a damaged row behind a timestamp is no message" {
  text = "10:00:00 {ping}\n10:00:00 0O04: 62  |b|\n10:00:01 0004: 61  |a|"
  expect read_all(text).dumps[0].dump.unread_lines == [2]
}
