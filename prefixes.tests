// Each line's prefix, with "!" after one that's shown, or "?" if it's unclear.
fn prefixes(text: Str) -> Text {
  lines = text.bytes.lines()
  splits = find_prefixes(lines).0
  List
    .filled_by(lines.size, i => match splits[i] {
      :shown(prefix) => "{lines[i][..prefix.size].utf8_lossy()}!"
      :presumed(prefix) => lines[i][..prefix.size].utf8_lossy()
      :unclear => "?"
    })
    .join(",")
}

test prefixes {
  "é 1: 00: 61  a\né 2: sent:\nother"              => "é 1:!,é 2:,"
  "> 00: 61  a\n> rx 00: 61  a"                    => "!,> rx!"
  "rx 00: 01 02\ntx 00: 01 02\nrx 02: 03"          => "rx!,,rx!"
  "rx 00: 01 02\nrx *\nrx 08:"                     => "rx!,rx!,rx!"
  "/*\n * 00: 61  a\n *\n */"                      => "?, *!, *, *"
  "attempt 1: 10\nattempt 2: 20"                   => ","
  "7 00: 61  a\n8 bad\n\n12 34 56"                 => "7!,8,,"
  "123 0000 6162 6364\n123 0004 6566\n123 0006"    => "123!,123!,123!"
  "1234 0000 6162 6364\n1234 0004 6566\n1234 0006" => ",,"
  "1234 0000 6162 6364\n1234 *\n1234 0008 6566"    => "1234!,1234!,1234!"
  "1000: 0000 6162 6364\n1012: 0004 6566 6768"     => ","
  "1000: 0000 6162 6364\n1001: 0004 6566 6768"     => "1000:!,1001:!"
  "rx 100 0000 6162 6364\nrx 106 0004 6566 6768"   => "?,?"
}

test "groups that keep in step by chance, or fit what's left of a preview, don't end a prefix" {
  expect prefixes("0000: 00 11 22 33\n0000: 03 11 22 33") == ","
  expect prefixes("20 20 48 65    He\n20 22 48 65   \"He") == ","
  expect prefixes("7ff0: 00 00 00 00  ...") == ""
  expect prefixes("1234 0000 6162 6364\n1234 0004 6566 6768\n1234 6162 6364 6566") == ",,"
}

test "a ruler doesn't come between the rows that show a prefix" {
  expect prefixes("rx 00 61 62 63 64\nrx 00 01 02 03\nrx 04 65")
    == prefixes("rx 00 61 62 63 64\nrx\nrx 04 65")
  expect prefixes("rx 0000: 61 62 63 64\nrx  00 01 02 03\nrx 0004: 65") == "rx!,rx,rx!"
  expect prefixes("rx 0000: 61  a\nrx 0 1 2 3\nrx 00 01: 62  b") == "rx!,rx,rx"
}

test "a number before a count is a prefix, unless it's likelier to be an offset" {
  expect prefixes("11 00 01 02 03\n12 00: 61  a\n15 00 01 02 03") == "11,12!,15"
  expect prefixes("01 00 01 02 03\n02 00: 61  a\n00 01 02 03") == "01,02!,"
  expect prefixes("7 00: 61  a\n1000 00 01 02 03\n1004 04 05") == "7!,!,!"
}

test "a count is a row if the next offset bears that out" {
  expect prefixes("rx 00  01 02 03 04\nrx 04  05 06") == "rx!,rx!"
}
