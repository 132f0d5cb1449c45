import ./signs { Agreement }

// The offsets of the rows that could start in a line, of those whose signs pass a test.
fn offsets_in(line: Str, passes: fn(Signs) -> Bool) -> Text {
  find_starts(line)
    .filter_map(start => {
      :row(offset, signs) = start.item else return none
      if passes(signs) { offset.digits.utf8_lossy() } else { none }
    })
    .join(" ")
}

fn offsets(line: Str) -> Text { offsets_in(line, _ => true) }

test offsets {
  "[    9.999998] eth0 rx: 0010: 68 69  hi"        => "0010"
  "01-08 10:00:00.123  1234  1234 D Net : 0010: 68 69  |hi|" => "0010"
  "+0010: 68 69  hi"                               => "0010"
  "log.txt:12:0010: 68 69  hi"                     => "0010"
  "app: |00000010| 68 69 |hi      |"               => "00000010"
  "gdb: 0x4050 <Box<int, 2>::data+8>:\t0x68\t0x69" => "4050 68"
  "pid 1234 0010 6869  hi"                         => "1234 0010"
  "10:00:00: 6869  hi"                             => ""
  "10:00:00.0120 6869  hi"                         => ""
  "10:00:00 +0100 6869  hi"                        => ""
  "i2c-0: 6869  hi"                                => ""
}

test "a count, a year, an id or a word isn't plainly an offset" {
  number = each("len 4:", "rx 12:", "10:00:00 2027", "pid 1234:", "I feed:", "::1:8080")
  expect offsets_in("{number} 68 69  hi", signs => signs.is_plain) == ""
  offset = each("rx 00", "rx 7ff4", "rx 1230", "app: 44:", "rx c0de1234")
  expect offsets_in("{offset} 68 69  hi", signs => signs.is_plain) != ""
}

test "a row could be the preview of the groups before it, even damaged ones" {
  groups = each("30 30 3a 20 34 31 20 41", "30 30 3 20 34 41 7a", "30303a2034312041")
  expect offsets_in("rx {groups}  00: 41 A", signs => signs.could_be_preview).ends_with("00")
  id = "550e8400-e29b-41d4-a716-446655440000 4bf92f3577b34da6a3ce929d0e0e4736"
  expect offsets_in("{id} 00: 41 A", signs => signs.could_be_preview) == ""
}

// What the preview says of the first row that could start in a line.
fn first_agreement(line: Str) -> Agreement? {
  :row(_, signs) = (try find_starts(line).first()).item else return none
  signs.agreement
}

test first_agreement {
  "rx 0010: 68 69  hi"    => :shows_start
  "rx 20 68 69  hi"       => :needs_no_offset
  "rx 2020 68 69  hi"     => :leaves_doubt
  "port 0: 20  68 69  hi" => :leaves_doubt
  "rx 0010: 20 20"        => :invisible
  "rx 0010: 68 69"        => :missing_or_wrong
  "rx 0010: 68 69  ho"    => :missing_or_wrong
}
