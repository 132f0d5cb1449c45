const plain = Style { frame: :bare, has_dot_for_space: false }

fn cells_of(bytes: [u8]) -> List<Cell> { bytes.map(byte => some(byte)) }

expect in_address_order(cells_of("abcdefg"), 4, :little) == cells_of("dcbagfe")
expect in_address_order(cells_of("abcdefg"), 4, :big) == cells_of("abcdefg")

expect plain.agrees(cells_of("a\n.b"), "a..b")
expect plain.agrees([some(0xe9), none], [other_character, '?'])
expect not plain.agrees(cells_of("a\nb"), each("a.c", "a.", "a.b.", "a!b", "a b", "..b", ""))

test "spaces may be trimmed or squeezed, but not moved" {
  expect plain.agrees(cells_of(" a  b "), each("a  b", "a b"))
  expect not plain.agrees(cells_of("a bc"), each("ab c", "abc", "a.bc"))
  expect plain.agrees(cells_of("abcdefghij"), "abcdefgh ij")
}

test "a style has its own frame, and its own way to show a space" {
  expect Style { ..plain, frame: :bars }.agrees(cells_of("|a "), "||a   |")
  expect not Style { ..plain, frame: :angles }.agrees(cells_of("a"), each("a", ">a", "|a|"))
  expect Style { ..plain, has_dot_for_space: true }.agrees(cells_of("a b"), "a.b")
}

fn printed_preview(bytes: [u8]) -> List<u8> {
  bytes.map(byte => if 0x20 <= byte < 0x7f { byte } else { '.' })
}

test "a changed byte is noticed exactly when its preview changes" (
  before: List<u8>,
  byte: u8,
  changed: u8,
  after: List<u8>,
) {
  preview = printed_preview(before + [byte] + after)
  damaged = before + [changed] + after
  expect plain.agrees(cells_of(damaged), preview) == (printed_preview(damaged) == preview)
}
