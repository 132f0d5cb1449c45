// Tells the lines that are worth a look by hand, if no dump accounts for them.
import ./groups { GroupShape }
import ./lines { blanks, letters_and_digits }

// Ordinary text seldom has this many groups together.
pub const groups_of_data = 4

// Whether the line has enough groups of one width, with only blanks between them.
pub fn has_data(line: [u8]) -> Bool {
  var count = 0, last: GroupShape? = none, at = 0
  while at < line.size {
    end = max(line.skip(at, letters_and_digits), at + 1)
    is_field = joins_numbers(line, at - 1) or joins_numbers(line, end)
    shape = if is_field { none } else { GroupShape.of_digits(line[at..end]) }
    count = if shape is none { 0 } else if shape == last { count + 1 } else { 1 }
    if count == groups_of_data { return true }
    last = shape
    at = line.skip(end, blanks)
  }

  false
}

// Whether this column joins two fields of a time or a decimal number, neither of which is a group.
pub fn joins_numbers(line: [u8], at: Int) -> Bool {
  line.slice(at - 1, at + 2) is some([before, ':' | '.', after])
    and before.is_digit()
    and after.is_digit()
}
