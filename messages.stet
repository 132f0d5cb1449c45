// Tells a log's ordinary messages, whose timestamps can make them look like damaged rows.
import ./context { Verdict }
import ./entries { Entry, is_convincing }
import ./leftovers { has_data }
import ./lines { decimal_digits, is_like_time, letters }
import ./rows { Row }
import ./sources { names_in_dates }
import ./survey { Survey }

pub fn is_message(line: [u8]) -> Bool { starts_with_timestamp(line) and not has_data(line) }

const openers = ascii_set("[(< \t")
const joints = ascii_set(" \t-/.,:_T")

// Each 0 stands for any digit.
const dates = [
  "0000-00-00", "0000/00/00", "0000.00.00", "00-00-0000", "00/00/0000", "00.00.0000",
  "00000000T0000",
]

const times_of_day = ["0:00", "00:00"]

fn starts_with_timestamp(line: [u8]) -> Bool {
  text = line.trim_start_chars(openers)
  starts_like_any(text, dates) or starts_with_seconds(text) or starts_with_time_of_day(text)
}

fn starts_like_any(text: [u8], forms: [Str]) -> Bool {
  forms.any(form => {
    text.first_items(form.size).map(byte => if byte.is_digit() { '0' } else { byte }) == form.bytes
  })
}

// They're counted from 1970, or from boot with three decimal places or more.
fn starts_with_seconds(text: [u8]) -> Bool {
  end = text.skip(0, decimal_digits)
  (is_like_time(text[..end]) and text[0] != '0')
    or (end > 0 and text.get(end) == '.' and text.skip(end + 1, decimal_digits) > end + 3)
}

// The numbers and names of a date may come first, in any order.
fn starts_with_time_of_day(text: [u8]) -> Bool {
  var at: Size = 0
  while not starts_like_any(text[at..], times_of_day) {
    end = max(text.skip(at, decimal_digits), text.skip(at, letters))
    field = text[at..end]
    if not (field.first() is some('0'..='9') or names_in_dates.has(field.lower_ascii())) {
      return false
    }

    at = text.skip(end, joints)
  }

  true
}

// The positions of the messages that stand among a dump's rows, and would count against it. A
// verdict can say that a line is one, whatever text it has here.
pub fn find_messages(
  entries: [Entry],
  lines: [List<u8>],
  survey: Survey,
  verdicts: Map<Int, Verdict>,
) -> List<Int> {
  shape = survey.offset_shape else return []
  first = entries.find_where(entry => entry.kind is :row(_, _)) else return []
  last = entries.find_last_where(entry => entry.kind is :row(_, _)) else panic("one was found")
  var positions = List<Int>()
  for at in first + 1..last {
    entry = entries[at]

    // A time in seconds can pass for an offset, and an offset for a time.
    is_dumps_own = (entry.offset() is some(offset)
      and offset.digits.size == shape.min_digits
      and not offset.could_be_word())
    if entry.kind is :other_text | :end(_) or is_dumps_own { continue }
    is_known = verdicts.get(entry.line)?.is_message == true
    if not (is_known or is_message(lines[entry.line - 1])) { continue }
    if not (entry.kind is :row(_, body) and is_convincing(body, survey.columns)) {
      positions.push(at)
    }
  }

  positions
}

// Whether a line stands between two rows whose offsets carry straight on.
pub fn carries_on_across(rows: [Row], line: Int) -> Bool {
  // So no bytes are missing where the line stands.
  claim if result {
    any i in 1..rows.size {
      rows[i - 1].line < line < rows[i].line
        and rows[i - 1].address + rows[i - 1].printed.size == rows[i].address
    }
  }

  at = rows.partition_point(row => row.line < line)
  some([above, below]) = rows.slice(at - 1, at + 1) else return false
  above.line < line < below.line and above.printed_end() == below.address
}
