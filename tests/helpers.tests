import codec
import hexdump { Address, Dump, FoundDump, Hints, Run, read, read_all }

pub fn run(address: Address, bytes: [u8]) -> Run { Run { address, bytes: copy bytes } }

pub fn is_undamaged(dump: Dump) -> Bool {
  dump.gaps.is_empty()
    and dump.mismatches.is_empty()
    and dump.conflicts.is_empty()
    and dump.unread_lines.is_empty()
}

// Whether a dump is exactly one run, with no damage reported.
pub fn is_only(dump: Dump, address: Address, bytes: [u8]) -> Bool {
  dump.runs == [run(address, bytes)] and is_undamaged(dump)
}

// What `read_all` finds in a text that's one dump, with no prefix and no leftovers.
pub fn only_dump(text: [u8], hints: Hints = Hints {}) -> FoundDump {
  all = read_all(text, hints)
  expect all.dumps.size == 1 and all.dumps[0].prefix.is_empty() and all.leftovers == []
  all.dumps[0]
}

// What `read` and `read_all` make of such a text.
pub fn both_calls(text: [u8], hints: Hints = Hints {}) -> List<Dump> {
  [read(text, hints), only_dump(text, hints).dump]
}

// Whether bytes() accepts a dump, or else its doubt without any line numbers.
pub fn outcome(dump: Dump) -> Text {
  _ = dump.bytes() catch doubt {
    return "{doubt}".bytes.filter(c => not c.is_digit()).utf8_lossy()
  }

  "accepted"
}

// The model was read from just the lines that have these numbers. The dump has to say the same of
// them, and to ignore the rulers that were added among them.
pub fn check_against_model(dump: Dump, model: Dump, numbers: [Int], rulers: [Int] = []) {
  expect dump.layout == model.layout and dump.runs == model.runs and dump.gaps == model.gaps
  expect outcome(dump) == outcome(model)
  expect dump.unread_lines == model.unread_lines.map(line => numbers[line - 1])
  expect dump.mismatches.map(one => one.line) == model.mismatches.map(one => numbers[one.line - 1])
  expect dump.conflicts.map(one => one.line) == model.conflicts.map(one => numbers[one.line - 1])
  expect dump.ignored_lines
    == (model.ignored_lines.map(line => numbers[line - 1]) + rulers).sorted()
}

// Describes each dump of a text, as in "2-3 @40 ok": its lines, its address unless that's 0, and
// its bytes or the reason that they're refused. Bytes that aren't ASCII are shown in hexadecimal.
pub fn listing(text: [u8], hints: Hints = Hints {}) -> List<Text> {
  read_all(text, hints, max_bytes: 1 << 20).dumps.map(found => describe(found))
}

fn describe(found: FoundDump) -> Text {
  var place = "{found.first_line}-{found.last_line}"
  address = found.dump.runs[0].address
  if address != 0 { place.add(" @{u64(address).hex(1)}") }
  bytes = found.dump.bytes() catch doubt { return "{place} {doubt}" }
  "{place} {if bytes.is_ascii() { bytes.utf8_lossy() } else { codec.hex(bytes) }}"
}
