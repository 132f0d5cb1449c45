// The rules for read_all, tried on generated logs. `read` is the model for each dump.
import hexdump { read, read_all }
import ./helpers { check_against_model }
import ./loggers { Logger }
import ./printer { Chunk, Format, LongDump, bytes_of, paste }

test "an undamaged dump is read as read does, unless it's too short to show its prefix's end" (
  any_format: Format,
  logger: Logger,
  first_row: u16,
  first: u8,
  chunks: List<Chunk>,
  is_squeezed: Bool,
) {
  format = if logger == :plain { any_format } else { any_format.with_offsets() }
  lines = format.lines(Int(first_row) * format.row_size.bytes, [first] + bytes_of(chunks))
    .map(line => paste([line], is_squeezed))

  all = read_all(logger.log(lines))
  if all.dumps.is_empty() {
    expect logger != :plain and lines.split_where(line => line == "*").all(rows => rows.size < 4)
    return
  }

  expect all.dumps.map(found => (found.first_line, found.last_line)) == [(1, lines.size)]
  expect all.dumps[0].prefix == logger.prefix(1).trim().bytes and all.leftovers == []
  check_against_model(all.dumps[0].dump, read(paste(lines)), List.filled_by(lines.size, i => i + 1))
}

table OtherText | text: Str {
  blank         | ""
  kernel        | "[   10.000001] usb 1-1: new device number 12"
  code          | "kernel: code: 48 89 e5 41 57 41 56 53"
  version       | "1.2"
  sentence      | "and then it hung"
}

type Turn = line_of(u8) | other_text(OtherText)

test "interleaved dumps are each read as read does, with the other text among their lines" (
  first_logger: Logger,
  samples: [[LongDump; 2]; 3],
  turns: [Turn; 60],
) {
  // Each source's lines, from last to first, and which dump has each.
  var queues = List.filled_by(
    3,
    source => [0, 1]
      .flat_map(i => {
        samples[source][i].lines().map(line => (2 * source + i, copy line))
      })
      .reversed(),
  )

  var log = List<Text>(), stripped = List<(Int?, Text)>()
  for turn in turns.list() + List.filled_by(120, i => Turn.line_of(u8(i))) {
    match turn {
      // A version beside a dump with no prefix could be what's left of one more row.
      :other_text(other) => for text in if other == :version {
        ["(", other.text, ")"].list()
      } else {
        [other.text].list()
      } {
        log.push(text)
        stripped.push((none, copy text))
      }
      :line_of(pick) => if queues[pick % 3].pop() is some((owner, line)) {
        logger = Logger.all[(Int(first_logger) + pick % 3) % Logger.all.size]
        log.push(logger.prefix(log.size + 1) + line)
        stripped.push((owner, line))
      }
    }
  }

  dumps = read_all(paste(log)).dumps
  expect dumps.size == 6 and dumps.is_sorted_by(found => found.first_line)
  for found in dumps {
    owner = stripped[found.first_line - 1].0
    expect stripped.find_where(line => line.0 == owner) == found.first_line - 1
    expect stripped.find_last_where(line => line.0 == owner) == found.last_line - 1
    numbers = List
      .filled_by(found.last_line - found.first_line + 1, i => found.first_line + i)
      .filter(number => stripped[number - 1].0 is none or stripped[number - 1].0 == owner)
    check_against_model(
      found.dump,
      read(paste(numbers.map(number => copy stripped[number - 1].1))),
      numbers,
    )
  }
}

test "rows without offsets give no bytes behind a prefix of words" (
  any_format: Format,
  chunks: List<Chunk>,
) {
  logger = each(Logger.dmesg, Logger.syslog, Logger.logcat, Logger.iso, Logger.diff, Logger.pid)
  format = Format { ..any_format, offsets: :absent }
  expect read_all(logger.log(format.lines(0, format.opening() + bytes_of(chunks)))).dumps.is_empty()
}

test "a preview that looks like a row isn't read as one, even if it's all that agrees" (
  any_format: Format,
  logger: Logger,
  is_changed: Bool,
  is_squeezed: Bool,
) {
  format = Format { ..any_format.with_offsets().with_preview(), has_repeat_marks: false }
  size = format.row_size.bytes
  previews = ["00: 41 A", "01: 42 B"].map(row => row.pad_start(size))
  rows = previews.map(row => if is_changed { row.replace("4", "x") } else { copy row })
  bytes = concat([format.opening(), rows[0], rows[1]])
  var lines = format.lines(0, bytes)
  for i in 0..2 {
    lines[8 + i] = format.row((8 + i) * size, rows[i], previews[i])
  }

  lines = lines.map(line => paste([line], is_squeezed))
  dumps = read_all(logger.log(lines)).dumps
  expect dumps.size == 1 and bytes.starts_with(dumps[0].dump.runs[0].bytes)
  check_against_model(dumps[0].dump, read(paste(lines)), List.filled_by(lines.size, i => i + 1))
}

test "a message between two rows of an undamaged dump is ignored" (
  any_format: Format,
  logger: Logger,
  pick: u8,
) {
  format = any_format.with_offsets()
  stamp = each(Logger.dmesg, Logger.syslog, Logger.logcat, Logger.iso, Logger.epoch)
  at = 1 + Int(pick) % 7
  var lines = logger.log(format.lines(0, format.opening())).lines().map(line => copy line)
  lines.insert(at, "{stamp.prefix(at)}retrying after 10 20 40 seconds, or 1000 ms")

  all = read_all(paste(lines), format.hints())
  expect all.dumps.size == 1 and all.leftovers == []
  expect all.dumps[0].dump.bytes() == format.opening()
  expect all.dumps[0].dump.ignored_lines == [at + 1]
}
