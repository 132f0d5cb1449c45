// Generated dumps with random edits to their text.
import hexdump { Dump, read, read_all }
import random
import ./printer { Chunk, Format, bytes_of, paste, preview_of }

// Runs and gaps take turns, with nothing between them.
fn is_tiled(dump: Dump) -> Bool {
  runs = dump.runs.map(each_run => (each_run.address, each_run.end(), true))
  tiles = (runs + dump.gaps.map(gap => (gap.start, gap.end, false))).sorted()
  tiles.all(tile => tile.0 < tile.1)
    and List
      .filled_by(tiles.size - 1, i => tiles[i].1 == tiles[i + 1].0 and tiles[i].2 != tiles[i + 1].2)
      .all(ok => ok)
}

fn check_log_survives(text: [u8]) {
  all = read_all(text, max_bytes: 10_000) catch :too_large(_) { return }
  expect all.dumps.all(found => is_tiled(found.dump) and found.first_line <= found.last_line)
  expect all.dumps.sum(found => found.dump.runs.sum(each_run => each_run.bytes.size)) <= 10_000
}

fn check_survives(text: [u8]) {
  check_log_survives(concat([text, "\n", text.replace("\n", "\n7 é: ")]))
  dump = read(text, max_bytes: 10_000) catch _ { return }
  expect is_tiled(dump)
  expect dump.runs.sum(each_run => each_run.bytes.size) <= 10_000
  _ = dump.bytes() catch _ { return }
}

table Token | text: Str {
  space     | " "
  newline   | "\n"
  star      | "*"
  colon     | ":"
  dash      | "-"
  bar       | "|"
  zero      | "0"
  prefix    | "0x"
  digit     | "f"
  pair      | "61"
  unknown   | "??"
  tick      | "`"
  letter    | "é"
  top       | "fffffffffffffffe"
}

type Edit = insert(u16, Token) | replace(u16, u8) | delete(u16, u8)

fn apply(change: Edit, edit text: List<u8>, max_deleted: u8 = 39) {
  (:insert(pick, _) | :replace(pick, _) | :delete(pick, _)) = change
  at = Int(pick) % (text.size + 1)
  match change {
    :insert(_, token) => text.replace_range(at, at, copy token.text.bytes)
    :replace(_, byte) => text.replace_range(at, min(at + 1, text.size), [byte])
    :delete(_, count) => text.remove_range(at, min(at + count % (Int(max_deleted) + 1), text.size))
  }
}

test "any damage leaves runs and gaps that fit together" (
  format: Format,
  chunks: List<Chunk>,
  edits: List<Edit>,
) {
  var text = format.lines(0, bytes_of(chunks).first_items(100)).join("\n").into_bytes()
  for change in edits { apply(change, edit text) }
  check_survives(text)
}

test "any text gives runs and gaps that fit together" (tokens: List<Token>, noise: List<u8>) {
  check_survives(tokens.map(token => token.text).join(""))
  check_survives(noise)
}

// The digits and letters of a text, which are what's left if its spacing and punctuation don't
// count.
fn essence(text: [u8]) -> List<u8> {
  text.filter(byte => byte.is_digit() or byte.is_letter()).lower_ascii()
}

// Rows may be pasted twice, so a slip in an offset doesn't show if the same bytes are at the new
// one.
fn unrepeated_letters(small: Size, capital: Size) -> List<u8> {
  var rng = random.new(1)
  List.filled_by(small + capital, i => u8(rng.below(26) + if i < small { 'a' } else { 'A' }))
}

type Place = first | middle | last

test "after a slip in any row, the bytes are right, refused, or just what the dump now says" (
  format: Format,
  extra: u8,
  place: Place,
  change: Edit,
) {
  bytes = unrepeated_letters(8 * format.row_size.bytes, 1 + Int(extra) % format.row_size.bytes)
  var lines = format.lines(0, bytes).map(line => copy line.bytes)
  at = 4 * Int(place)
  apply(change, edit lines[at], max_deleted: 1)
  text = lines.join("\n")

  dump = read(text, format.needed_hints())
  recovered = dump.bytes() catch _ { return }

  // With no preview, the row can become a good row of other bytes.
  start = at * format.row_size.bytes
  later = bytes[min(start + format.row_size.bytes, bytes.size)..]
  expect recovered.starts_with(bytes[..start]) and recovered[start..].ends_with(later)
  row = recovered[start..recovered.size - later.size]
  is_another_row = essence(format.row(start, row, "")) == essence(lines[at])

  // The row "4a" can become the word "ma".
  is_word = not lines[at].any(byte => byte.is_digit()) and row.is_empty()
  expect recovered == bytes or (format.preview == :absent and (is_another_row or is_word))
}

test "between its first rows and its end offset, no damage that a dump could show gets through" (
  any_format: Format,
  chunks: List<Chunk>,
  edits: List<Edit>,
) {
  format = Format { ..any_format.with_preview(), offsets: :closed }
  bytes = format.opening() + bytes_of(chunks).first_items(100).list()
  lines = format.lines(0, bytes)
  var middle = paste(lines[8..lines.size - 1]).into_bytes()
  for change in edits.first_items(3) { apply(change, edit middle) }
  text = concat([paste(lines[..8]), "\n", middle, "\n", lines[lines.size - 1]])

  dump = read(text, max_bytes: 10_000) catch :too_large(_) { return }
  recovered = dump.bytes() catch _ { return }
  expect recovered.size == bytes.size

  // Nothing shows that a row was lost just after a repeat mark.
  if not text.has('*') { expect preview_of(recovered) == preview_of(bytes) }
}
