// The rules for rulers, tried on generated dumps. The model is the same dump without its rulers.
import hexdump { Dump, Hints, read, read_all }
import ./helpers { check_against_model, is_only, outcome }
import ./loggers { Logger }
import ./printer { Format, LongDump, paste }

table Captions | before: Str  | after: Str {
  absent       | ""           | ""
  editor       | "Offset(h)"  | "Decoded text"
  decimal      | "Offset(d)"  | ""
  debugger     | "- offset -" | "0123456789ABCDEF"
  digits       | ""           | "01234567"
  colons       | "Addr:"      | "text:"
}

data Ruler {
  captions: Captions,
  counts_groups: Bool,
  is_decimal: Bool,
  is_upper_case: Bool,
  is_padded: Bool,
}

fn Ruler.line(self, format: Format) -> Text {
  step = if @counts_groups { format.group_size.bytes } else { 1 }
  numbers = List.filled_by(max(format.row_size.bytes / step, 4), i => {
    digits = (i * step).to_radix(if @is_decimal { 10 } else { 16 }, 1 + Int(@is_padded))
    (if @is_upper_case { digits.upper_ascii() } else { digits }).pad_end(2 * step)
  })

  "{@captions.before.pad_end(10)} {numbers.join(" ")}  {@captions.after}"
}

// Its line, if that's two-digit numbers that count up by one, with no caption that starts "0123".
fn Ruler.as_key(self, format: Format) -> Text? {
  is_by_one = not @counts_groups or format.group_size == :one
  if @is_padded and is_by_one and not @captions.after.starts_with("0123") {
    @line(format)
  } else {
    none
  }
}

// Returns the lines with the rulers among them, and the numbers that the old lines now have.
fn with_rulers(lines: [Text], format: Format, rulers: [(u8, Ruler)]) -> (List<Text>, List<Int>) {
  var all = lines.map(line => (copy line, true))
  for (pick, ruler) in rulers {
    all.insert(Int(pick) % (all.size + 1), (ruler.line(format), false))
  }

  (all.map(line => copy line.0), List.filled_by(all.size, i => i + 1).filter(n => all[n - 1].1))
}

// The lines from first to last that aren't among the old ones.
fn added_lines(numbers: [Int], first: Int, last: Int) -> List<Int> {
  List.filled_by(last - first + 1, i => first + i).filter(line => not numbers.has(line))
}

test "adding rulers to a dump with offsets changes only its line numbers, in both calls" (
  sample: LongDump,
  lost_from_top: u8,
  rulers: [(u8, Ruler); 3],
  logger: Logger,
  is_squeezed: Bool,
) {
  plain = sample.lines()[lost_from_top % 7..].map(line => paste([line], is_squeezed))
  (ruled, numbers) = with_rulers(plain, sample.format, rulers)
  lines = ruled.map(line => paste([line], is_squeezed))
  added = added_lines(numbers, 1, lines.size)
  check_against_model(read(paste(lines)), read(paste(plain)), numbers, added)

  (all, models) = (read_all(logger.log(lines)), read_all(logger.log(plain)))

  // Where the log leaves rows out of a dump, a ruler that could be a key may have none to number.
  has_lost_rows = models.dumps.sum(model => model.last_line - model.first_line + 1) < plain.size
  keys = rulers.filter_map(((_, ruler)) => ruler.as_key(sample.format))
  expect all.leftovers.filter(line => not (has_lost_rows and keys.has(ruled[line - 1])))
    == models.leftovers.map(line => numbers[line - 1])
  expect all.dumps.size == models.dumps.size
  for i, model in models.dumps {
    (first, last) = (numbers[model.first_line - 1], numbers[model.last_line - 1])
    expect all.dumps[i].first_line == first and all.dumps[i].last_line == last
    check_against_model(all.dumps[i].dump, model.dump, numbers, added_lines(numbers, first, last))
  }
}

// Rows that a reader could take for rulers.
type RulerLikeRow =
  | counts
  | counts_from_one
  | counts_by_two
  | ends_in_count
  | spells_ruler
  | letters

fn RulerLikeRow.bytes(self, size: Size) -> List<u8> {
  List.filled_by(size, i => match self {
    :counts => u8(i)
    :counts_from_one => u8(i + 1)
    :counts_by_two => u8(2 * i)
    :ends_in_count => if i < size - 4 { 0xff } else { u8(i + 4 - size) }
    :spells_ruler => "0 1 2 3".pad_start(size)[i]
    :letters => u8('a' + i % 26)
  })
}

test "no row is lost for looking like a ruler" (
  format: Format,
  ends: [[RulerLikeRow; 2]; 2],
  any_logger: Logger,
  is_squeezed: Bool,
) {
  parts = ends.map(rows => rows.flat_map(row => row.bytes(format.row_size.bytes)))
  bytes = parts[0] + format.opening() + parts[1]
  lines = format.lines(0, bytes).map(line => paste([line], is_squeezed))
  expect is_only(read(paste(lines), format.needed_hints()), 0, bytes)

  logger = if format.offsets == :absent { Logger.plain } else { any_logger }
  dumps = read_all(logger.log(lines), format.needed_hints()).dumps
  expect dumps.size == 1 and is_only(dumps[0].dump, 0, bytes)
}

table Label | text: Str {
  absent    | ""
  word      | "Key"
  colon     | "key:"
  editor    | "Offset(h)"
  logged    | "10:00:00 spi key ="
}

table Note | text: Str {
  absent   | ""
  word     | "payload"
  arrow    | "<-- the IV"
  editor   | "Decoded text"
}

// All that a dump says but for its bytes, and how many of those it has.
fn findings(dump: Dump) -> Text {
  sizes = dump.runs.map(run => run.bytes.size)
  "{outcome(dump)} {sizes} {dump.mismatches} {dump.unread_lines} {dump.ignored_lines}"
}

fn findings_of_both_calls(lines: [Text], hints: Hints) -> List<Text> {
  alone = findings(read(paste(lines), hints)) catch error { "{error}" }
  all = read_all(paste(lines), hints)
  [alone, "{all.leftovers}"] + all.dumps.map(found => findings(found.dump))
}

test "with no offsets, a line is judged the same whether or not its bytes count up" (
  any_format: Format,
  rows: u8,
  pick: u8,
  label: Label,
  note: Note,
  is_decimal: Bool,
) {
  format = Format { ..any_format, offsets: :absent }
  size = format.row_size.bytes
  others = format.lines(0, format.opening()).first_items(Int(rows) % 5)
  [counting, other] = [size - 1, 77].map(last => {
    numbers = List.filled_by(size, i => if i < size - 1 { i } else { last })
    digits = numbers.map(number => number.to_radix(if is_decimal { 10 } else { 16 }, 2))
    var lines = copy others
    lines.insert(Int(pick) % (lines.size + 1), "{label.text} {digits.join(" ")}  {note.text}")
    findings_of_both_calls(lines, format.needed_hints())
  }) else panic("there are two")

  expect counting == other
}
