// Works out what the offsets of a dump mean.
import ./finding { Finding }
import ./lines { Offset }

pub table Base | radix: Int {
  hexadecimal  | 16
  octal        | 8
  decimal      | 10
}

// Returns none if either offset can't be read in this base.
pub fn distance(from: Offset, to: Offset, base: Base) -> i128? {
  i128(try to.value(base.radix)) - i128(try from.value(base.radix))
}

// The distance in each base that both offsets can be read in.
pub fn distances(from: Offset, to: Offset) -> List<i128> {
  Base.all.filter_map(base => distance(from, to, base))
}

// Whether the step from a row's offset to the next one fits the row. After a mark it's some whole
// rows, and otherwise it's one row, less any padding. The callers differ in what they know: which
// offset is the next, which bases it could be in, and how much of the row could be padding.
pub fn step_fits(
  step: i128,
  row_size: Size,
  is_repeated: Bool = false,
  max_padding: Size = 0,
) -> Bool {
  require row_size > 0

  step > 0
    and if is_repeated { step % row_size == 0 } else { row_size - max_padding <= step <= row_size }
}

// A stretch of the dump from a row's offset to the next offset.
pub data Step {
  from: Offset,
  to: Offset,
  row_size: Size,
  is_repeated: Bool,
  // Whether it leads from a short row to another row, as it does between two pieces of a file.
  is_after_short_row: Bool,
  // How many zeros at the end of the row could be padding.
  max_padding: Size,
} where row_size > 0

// Whether the step has a different size in two of the bases that it can be read in.
pub fn Step.depends_on_base(self) -> Bool {
  sizes = Base.all.filter_map(base => distance(@from, @to, base))
  sizes.min() != sizes.max()
}

const exact = 2
const whole_rows = 1
const overlap = -2
const wrong_digits = -3

// How well a step fits a base. One that skips bytes says nothing, since rows can be missing.
fn Step.score(self, base: Base, for_whole_rows: Int) -> Int {
  size = distance(@from, @to, base) else return wrong_digits

  // A mark that stands for no more rows is no evidence for a base, though it fits.
  if @is_repeated and size == @row_size { return overlap }
  if step_fits(size, @row_size, @is_repeated, @max_padding) {
    return if @is_repeated { for_whole_rows } else { exact }
  }

  if size > @row_size { 0 } else { overlap }
}

// A short row may have a gap after it, which would close in a smaller base.
fn Step.evidence(self, base: Base, for_whole_rows: Int) -> Int {
  score = @score(base, for_whole_rows)
  if @is_after_short_row { min(score, @score(:hexadecimal, for_whole_rows)) } else { score }
}

// Whether the next offset is just a row further on, or some whole rows after a mark.
pub fn Step.bears_out_row(self, base: Base) -> Bool { @score(base, whole_rows) > 0 }

// A base has to outscore the others by more than its handicap to be chosen, and by more than its
// margin to count as inferred.
data Odds { handicap: Int, margin: Int }

// od is the one common tool whose offsets aren't hexadecimal. In another tool's dump, rows of 16
// bytes at 0 and 20 are likelier to have lost a row than to be octal.
table odds(base: Base, is_like_od: Bool) -> Odds {
  :octal   | false => Odds { handicap: exact, margin: 2 * exact }
  :decimal | false => Odds { handicap: 1, margin: 1 }
  _        | _     => Odds { handicap: 0, margin: 0 }
}

// Picks the base in which the offsets best keep step with the rows between them.
pub fn find_base(first: Offset, steps: [Step], given: Base?) -> Finding<Base> {
  if given is some(base) { return :given(base) }
  if first.has_prefix { return :inferred(:hexadecimal) }
  scores = score_bases(first, steps, whole_rows)
  is_like_od = first.digits.size == 7 and not first.has_suffix
  best = Base.all.min_by(base => odds(base, is_like_od).handicap - scores[Int(base)])
    else panic("there are bases")

  // A hexadecimal tool may fold a short last row into its mark, and so give whole rows in decimal.
  margin = odds(best, is_like_od).margin
  is_in_doubt = has_rival(scores, best, margin)
    or (best == :decimal and has_rival(score_bases(first, steps, 0), best, margin))

  if is_in_doubt { :assumed(best) } else { :inferred(best) }
}

fn score_bases(first: Offset, steps: [Step], for_whole_rows: Int) -> List<Int> {
  Base.all.map(base => {
    for_first = if first.value(base.radix) is none { wrong_digits } else { 0 }
    for_first + steps.sum(step => step.evidence(base, for_whole_rows))
  })
}

fn has_rival(scores: [Int], best: Base, margin: Int) -> Bool {
  Base.all.any(base => base != best and scores[Int(base)] >= scores[Int(best)] - margin)
}
