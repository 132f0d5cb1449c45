// Reads a pasted dump from standard input, and says what it holds. With --bytes, it writes the
// recovered bytes instead, or fails if anything casts doubt on them. With --all, it reports every
// dump in a log.
import codec
import hexdump { AllDumps, Dump, Layout }
import io
import system { Stdout }

// The text is someone else's, and one repeat mark could otherwise fill the memory.
const max_bytes = 1 << 30

fn main() -> u8 {
  args = Env.args()
  if args.size == 1 and args[0] == "--all" {
    Stdout.write(report_all(hexdump.read_all(io.read_stdin(), max_bytes: max_bytes)))
    return 0
  }

  wants_bytes = args.size == 1 and args[0] == "--bytes"
  if not args.is_empty() and not wants_bytes {
    Log.line("usage: demo [--bytes | --all] < DUMP")
    return 2
  }

  dump = hexdump.read(io.read_stdin(), max_bytes: max_bytes)
  if wants_bytes { Stdout.write(dump.bytes()) } else { Stdout.write(report(dump)) }
  0
}

fn report_all(all: AllDumps) -> Text {
  var text = if all.dumps.is_empty() { "no dumps\n" } else { "" }
  for found in all.dumps {
    text.add("lines {found.first_line} to {found.last_line}, ")
    if found.prefix.is_empty() {
      text.add("no prefix")
    } else {
      text.add("prefix {codec.escape_bytes(found.prefix)}")
    }

    text.add("\n{report(found.dump)}\n")
  }

  for line in all.leftovers { text.add("line {line}: leftover\n") }
  text
}

fn report(dump: Dump) -> Text {
  var lines = describe(dump.layout)
  for run in dump.runs {
    start = codec.escape_bytes(run.bytes.first_items(16))
    more = if run.bytes.size > 16 { "..." } else { "" }
    lines.push(
      "run at {hex(run.address)}, {run.bytes.size.with_noun("byte", "bytes")}: {start}{more}"
    )
  }

  for gap in dump.gaps {
    lines.push("gap from {hex(gap.start)} to {hex(gap.end - 1)}")
  }

  for mismatch in dump.mismatches { lines.push("line {mismatch.line}: the preview disagrees") }
  for conflict in dump.conflicts {
    lines.push("line {conflict.line}: contradicts another line at {hex(conflict.address)}")
  }

  for line in dump.unread_lines { lines.push("line {line}: couldn't be used") }
  lines.join("\n") + "\n"
}

fn describe(layout: Layout) -> List<Text> {
  var lines: List<Text> = ["{layout.row_size} bytes a row, in groups of {layout.group_size}"]
  lines.push("offsets: {layout.has_offsets}")
  if layout.offset_base is some(base) { lines.push("offset base: {base}") }
  lines.push("preview: {layout.has_preview}")
  if layout.byte_order is some(order) { lines.push("byte order: {order}") }
  lines
}

fn hex(address: i128) -> Text { "0x{u64(address).hex(1)}" }
