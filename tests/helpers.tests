import codec
import hexdump { Address, Dump, FoundDump, Hints, Run, read, read_all }

pub fn run(address: Address, bytes: [u8]) -> Run { Run { address, bytes: copy bytes } }

pub fn is_undamaged(dump: Dump) -> Bool {
  dump.gaps.is_empty()
    and dump.mismatches.is_empty()
    and dump.conflicts.is_empty()
    and dump.unread_lines.is_empty()
}

// Whether a dump is exactly one run, with no damage reported.
pub fn is_only(dump: Dump, address: Address, bytes: [u8]) -> Bool {
  dump.runs == [run(address, bytes)] and is_undamaged(dump)
}

// What `read` and `read_all` make of a text that's one dump, with no prefix and no leftovers.
pub fn both_calls(text: [u8], hints: Hints = Hints {}) -> List<Dump> {
  all = read_all(text, hints)
  expect all.dumps.size == 1 and all.dumps[0].prefix.is_empty() and all.leftovers == []
  [read(text, hints), all.dumps[0].dump]
}

// Describes each dump of a text, as in "2-3 @40 ok": its lines, its address unless that's 0, and
// its bytes or the reason that they're refused. Bytes that aren't ASCII are shown in hexadecimal.
pub fn listing(text: [u8], hints: Hints = Hints {}) -> List<Text> {
  read_all(text, hints, max_bytes: 1 << 20).dumps.map(found => describe(found))
}

fn describe(found: FoundDump) -> Text {
  var place = "{found.first_line}-{found.last_line}"
  address = found.dump.runs[0].address
  if address != 0 { place.add(" @{u64(address).hex(1)}") }
  bytes = found.dump.bytes() catch doubt { return "{place} {doubt}" }
  "{place} {if bytes.is_ascii() { bytes.utf8_lossy() } else { codec.hex(bytes) }}"
}
