// Tells what's left of a row from other text, with no layout to go by. `read` suspects any line
// that has enough digits, but in a log that would take in each timestamp that stands beside a dump.
import ./entries { starts_with_name }
import ./groups { GroupShape }
import ./lines { hex_digits }

const suffixes = ascii_set(":|")

// Whether a word is an offset but for one character, as "0O10:" is.
pub fn is_mistyped_offset(word: [u8]) -> Bool {
  count_strays(word) == 1 and (word[0] == '0' or (word.size >= 8 and hex_digits.has(word[0])))
}

// Whether a line starts with something like digits, and not with a label, a time or a sentence.
pub fn starts_like_row(text: [u8]) -> Bool {
  words = text.words().list()
  [first, second, ..] = words else return true
  is_mostly_digits =
    2 * count_strays(first) <= first.size and first.any(character => character.is_digit())

  is_label = starts_with_name(first) or (first.ends_with(":") and not is_blot(first))
  (is_mostly_digits or (could_be_group(first) and not is_label))
    and (words.size == 2 or could_be_group(second))
}

fn could_be_group(word: [u8]) -> Bool { count_strays(word) <= 1 or is_blot(word) }

// Whether a word is one character over and over, as "????" is.
fn is_blot(word: [u8]) -> Bool { digits_of(word).all(character => character == word[0]) }

// A damaged row can end in a colon too, and so can a mangled closing offset.
pub fn is_heading(text: [u8]) -> Bool {
  words = (text.strip_suffix(":") else return false).words().list()
  is_mostly_groups =
    words.count(word => GroupShape.of_digits(word) is not none) > max(words.size / 2, 1)

  digit_count = text.count(character => hex_digits.has(character))
  is_nearly_offset = (text.contains("000") or (text[0].is_digit() and digit_count >= 3))
    and words.sum(word => count_strays(word)) <= 1

  not (is_mostly_groups or is_nearly_offset)
}

// Whether a word could be the first digits of an offset like this one, with a stray character.
pub fn could_begin_offset(word: [u8], like: [u8]) -> Bool {
  word.first() == like.first() and word.words().count() == 1 and count_strays(word) <= 1
}

pub fn count_strays(word: [u8]) -> Size {
  digits_of(word).count(character => not hex_digits.has(character))
}

fn digits_of(word: [u8]) -> [u8] { (word.strip_prefix("0x") else word).trim_end_chars(suffixes) }
