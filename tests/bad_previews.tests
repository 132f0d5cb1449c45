// A row whose preview disagrees or is missing is read only if something shows where its data stops.
import hexdump { Dump, Mismatch, read }
import ./helpers { run }

const squeezed = """
  00000000 47 45 54 20 2f 69 6e 64 65 78 2e 68 74 6d 6c 20 GET /index.html
  00000010 48 54 54 50 2f 31 2e 31 0d 0a 48 6f 73 74 3a 20 HTTP/1.1..Host:
  """

const framed = """
  00000000 47 45 54 20 2f 69 6e 64 65 78 2e 68 74 6d 6c 20 |GET /index.html |
  00000010 48 54 54 50 2f 31 2e 31 0d 0a 48 6f 73 74 3a 20 |HTTP/1.1..Host: |
  """

const request = "GET /index.html HTTP/1.1\r\nHost: "

// Whether the row after these bytes was read as a mismatch, and nothing else is amiss.
fn reads_row(dump: Dump, head: [u8], row: [u8]) -> Bool {
  line = head.size / dump.layout.row_size + 1
  dump.runs == [run(0, concat([head, row]))]
    and dump.mismatches == [Mismatch { line, address: head.size }]
    and dump.unread_lines == []
}

// Whether the row after these bytes is unread, and gave nothing.
fn leaves_row(dump: Dump, head: [u8]) -> Bool {
  line = head.size / dump.layout.row_size + 1
  dump.runs == [run(0, head)] and dump.mismatches == [] and dump.unread_lines == [line]
}

test "a squeezed last row is unread if it has a remark after it, or has lost its preview" {
  row = each("61 62 20 63 64 20 ab cd (end)", "63 61 66 65 20 31 32 33")
  dump = read("{squeezed}\n00000020 {row}")
  expect leaves_row(dump, request)
  expect dump.bytes() fails :unread_line(3)
}

test "the next offset shows where the data stops" {
  dump = read("{squeezed}\n00000020 61 62 20 63 64 20 ab cd (end)\n00000026")
  expect reads_row(dump, request, "ab cd ")
}

test "so does the frame" {
  expect reads_row(read("{framed}\n00000020 61 5a 20 63 64 |ab cd|"), request, "aZ cd")
}
