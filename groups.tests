const bytes = GroupShape { size: 1, has_prefix: false }
const pairs = GroupShape { size: 2, has_prefix: false }

expect GroupShape.of("4865") == pairs
expect GroupShape.of("0x48") == GroupShape { size: 1, has_prefix: true }
expect GroupShape.of(each("486", "0x", "")) is none

test "a stretch ends at a short group, or at a word that isn't one" {
  expect Stretch.read(" 6162 63 6465", pairs)?.cells == [some('a'), some('b'), some('c')]
  expect Stretch.read(" 6162 // 6465", pairs)?.cells == [some('a'), some('b')]
  expect Stretch.read(" 616 6465", pairs) is none
}

expect Stretch.read("61 ?? 6g 64", bytes)?.cells == [some('a'), none, none, some('d')]

fn agreeing_size(body: Str, shape: GroupShape) -> Int? {
  (try (try Stretch.read(body, shape)).agreeing_cut()).cell_count
}

expect agreeing_size("61 62 20 63 64 ab cd", bytes) == 5
expect agreeing_size("6261 6463 >abcd<", pairs) == 4
expect agreeing_size("61 20 62- a.b", bytes) == 3
expect agreeing_size(each("61 62 63", "61 62 ac", "20 20"), bytes) is none

fn likeliest_size(body: Str) -> Int? {
  (try Stretch.read(body, bytes)).likeliest_cut(16).cell_count
}

expect likeliest_size("61 62 20 63 64 ab ce") == 5
expect likeliest_size("61 62 63 64 65   ab") == 5
