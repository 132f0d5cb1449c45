// Where read_all starts a new dump, in a text with no prefixes.
import hexdump { Conflict, Gap, Hints, read_all }
import ./helpers { listing, run }

test "a request and its reply each have their own layout" {
  text = """
    sent:
    00000000: 4745 5420 2f69 6e64  GET /ind
    00000008: 6578 0d0a            ex..
    got:
    0000000 4b4f 0a0d  >OK..<
    0000004
    """

  expect listing(text) == ["2-3 GET /index\r\n", "5-6 OK\r\n"]
  [request, reply] = read_all(text).dumps else panic("there are two")
  expect request.dump.layout.byte_order == :inferred(:big) and request.dump.ignored_lines == []
  expect reply.dump.layout.byte_order == :inferred(:little) and reply.dump.ignored_lines == []
}

fn two_sections(between: Str, offset: Str) -> Text {
  """
    Contents of section .interp:
     0318 2f6c6962 36342f6c  /lib64/l
     0320 642e736f           d.so
    {between}
     {offset} 474e5520 746f6f6c  GNU tool
    """
}

test "a heading starts a dump, unless the offset under it carries straight on" {
  heading = "Contents of section .note:"
  expect listing(two_sections(heading, "0400")) == ["2-3 @318 /lib64/ld.so", "5-5 @400 GNU tool"]
  expect listing(two_sections(heading, "0324")) == ["2-5 @318 /lib64/ld.soGNU tool"]

  [found] = read_all(two_sections("...", "0400")).dumps else panic("there's one")
  expect found.dump.runs == [run(0x318, "/lib64/ld.so"), run(0x400, "GNU tool")]
  expect found.dump.gaps == [Gap { start: 0x324, end: 0x400 }]
}

test "an offset carries on only in the dump's own base" {
  row = " 61".repeat(16)
  expect read_all("0000000{row}\nmore:\n\n0000020{row}").dumps.size == 1
  expect read_all("0000:{row}\nmore:\n\n0020:{row}").dumps.size == 2
  expect read_all("0000:{row}\n0010:{row}\nmore:\n0026:{row}").dumps.size == 2
}

test "a heading parts rows that have no offsets" {
  key = "key:\n2b 7e 15 16 28 ae d2 a6\nab f7 15 88 09 cf 4f 3c"
  nonce = "f0 f1 f2 f3 f4 f5 f6 f7\n9a 0b 5c 1d"
  expect listing("{key}\nnonce:\n{nonce}")
    == ["2-3 2b7e151628aed2a6abf7158809cf4f3c", "5-6 f0f1f2f3f4f5f6f79a0b5c1d"]
  expect read_all("{key}\n...\n{nonce}").dumps.map(found => copy found.dump.unread_lines) == [[4]]
}

test "a preview that ends in a colon is no heading, and a word of digits can be one" {
  expect read_all("0000: 61 3a  a:\n0008: 63 64  cd").dumps.size == 1
  expect listing("0000: 61 62  ab\n{each("feed:", "2:")}\n0008: 63 64  cd")
    == ["1-1 ab", "3-3 @8 cd"]
}

test "any row starts a dump after a closing offset" {
  expect listing("00: 61 62  ab\n02:\n02: 63 64  cd") == ["1-2 ab", "3-3 @2 cd"]
  expect listing("0000: 61 62  ab\n0002:\n63 64 65") == ["1-2 ab", "3-3 cde"]
  expect listing("ffe8: 61 62  ab\nffea:\nffea: 63  c") == ["1-2 @ffe8 ab", "3-3 @ffea c"]
}

test "an offset at or below the first starts a dump, however it's printed" {
  expect listing("0a: 61 62  ab\n{each("0a:", "0x000A:", "0000000a ")} 63 64  cd")
    == ["1-1 @a ab", "2-2 @a cd"]
  expect listing("0000 6162 6364  abcd\n0000 6566 6768  efgh") == ["1-1 abcd", "2-2 efgh"]
  expect listing("61 62 63 64\n0000: 65 66  ef") == ["1-1 abcd", "2-2 ef"]
}

test "an offset that only goes back is a conflict" {
  found = read_all("00: 61 62  ab\n02: 63 64  cd\n02: 63 78  cx").dumps
  expect found.map(one => copy one.dump.conflicts) == [[Conflict { line: 3, address: 3 }]]
}

test "an offset on its own goes with the dump below only if it's lower than the first row" {
  expect listing("0020:\n0000: 61 62  ab") == ["2-2 ab"]
  expect listing("0000: 61 62  ab\n0000:\n0002: 63 64  cd")
    == ["1-1 ab", "2-3 @2 the dump lacks 2 of its bytes, from 0x0"]
}

test "hints apply to every dump" {
  expect listing("0000: 6261\n0000: 6463", Hints { byte_order: :little }) == ["1-1 ab", "2-2 cd"]
}

test "max_bytes is for all the dumps together" {
  text = "00: 61 62  ab\n*\n06:\n00: 63 64  cd"
  expect read_all(text, max_bytes: 8).dumps.size == 2
  expect read_all(text, max_bytes: 7) fails :too_large(7)
  expect read_all("00: 61 62  ab\n*\nffffffffffffffff:") fails :too_large(_)
}

expect listing(each("", "\n", "*", "It crashed on\n12\nfiles:", "0000000")) == []
