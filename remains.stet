// Tells what's left of a row from other text, with no layout to go by. `read` suspects any line
// that has enough digits, but in a log that would take in each timestamp that stands beside a dump.
import ./groups { GroupShape }
import ./lines { hex_digits }

const suffixes = ascii_set(":|")

// Whether a word is an offset but for one character, as "0O10:" is.
pub fn is_mistyped_offset(word: [u8]) -> Bool {
  count_strays(word) == 1 and (word[0] == '0' or (word.size >= 8 and hex_digits.has(word[0])))
}

// Whether a line starts with something like digits, and not with a label, a time or a sentence.
pub fn starts_like_row(text: [u8]) -> Bool {
  words = text.words().list()
  [first, second, ..] = words else return true
  if first.size == second.size { return true }
  is_mostly_digits =
    2 * count_strays(first) <= first.size and first.any(character => character.is_digit())

  is_blot = first.size > 1 and digits_of(first).all(character => character == first[0])
  (is_mostly_digits or is_blot or count_strays(first) == 0)
    and (words.size == 2 or count_strays(second) <= 1)
}

pub fn is_mostly_groups(text: [u8]) -> Bool {
  words = text.words().list()
  2 * words.count(word => GroupShape.of_digits(word) is not none) > words.size
}

fn count_strays(word: [u8]) -> Size {
  digits_of(word).count(character => not hex_digits.has(character))
}

fn digits_of(word: [u8]) -> [u8] { (word.strip_prefix("0x") else word).trim_end_chars(suffixes) }
