// One dump of a log, as a text of its own: its lines without their prefixes, and the other text
// among them.
//
// Both texts count their lines from 1. Here a `line` is always the excerpt's, and a `number` is
// always the log's.
import ./cleared { Cleared }
import ./context { Verdict, suspicion_of }
import ./drafts { Draft }
import ./layout { Hints }
import ./messages { carries_on_across }
import ./sorted { between, is_among, merged, without }
import ./verdicts { Suspect, suspects_between }

pub type Excerpt {
  pub readonly cleared: Cleared,
  verdicts_by_line: Map<Int, Verdict>,
  // One for each line.
  numbers_in_log: List<Int>,
}

pub fn Excerpt.draft(self, hints: Hints) -> Draft? { Draft.of(@cleared, hints, @verdicts_by_line) }

pub fn Excerpt.number_of(self, line: Int) -> Int { @numbers_in_log[line - 1] }

pub fn Excerpt.first_number(self) -> Int { @number_of(1) }

pub fn Excerpt.last_number(self) -> Int { @number_of(@numbers_in_log.size) }

// The numbers of the lines that a draft of the excerpt doesn't ignore.
pub fn Excerpt.numbers_heeded_by(self, draft: Draft) -> List<Int> {
  ignored = Set.of(draft.placed.ignored_lines.map(line => @number_of(line)))
  @numbers_in_log.filter(number => not ignored.has(number))
}

// Joins the numbers of some lines with other numbers. Both lists are in order, and so is the
// result.
pub fn Excerpt.merge(self, lines: [Int], numbers: [Int]) -> List<Int> {
  var joined = List<Int>()
  joined.reserve(lines.size + numbers.size)
  for line in lines {
    joined.extend(between(numbers, joined.last() else 0, @number_of(line)))
    joined.push(@number_of(line))
  }

  joined.extend(between(numbers, joined.last() else 0, @last_number()))
  joined
}

// Those of the numbers that are between the excerpt's first and last.
pub fn Excerpt.spanned(self, numbers: [Int]) -> [Int] {
  from numbers

  between(numbers, @first_number(), @last_number())
}

fn Excerpt.has(self, number: Int) -> Bool { is_among(@numbers_in_log, number) }

// The numbers that a dump has to list besides those in its draft, since its excerpt leaves them out
// or blank.
pub data Omitted { unread: List<Int> = [], ignored: List<Int> = [] }

// The three lists are those of the whole log.
pub fn Excerpt.omitted(
  self,
  draft: Draft,
  other_text: [Int],
  suspects: [Suspect],
  rulers: [Int],
) -> Omitted {
  var omitted = @omitted_text(draft, @spanned(other_text), suspects)
  all_rulers = @merge(@cleared.rulers, @spanned(rulers).filter(number => not @has(number)))
  if not all_rulers.is_empty() { omitted.ignored = merged(omitted.ignored, all_rulers) }
  omitted
}

fn Excerpt.omitted_text(self, draft: Draft, other_text: [Int], suspects: [Suspect]) -> Omitted {
  var omitted = Omitted {}
  for line in 1..@numbers_in_log.size {
    (above, below) = (@number_of(line), @number_of(line + 1))
    left_out = between(other_text, above, below)
    if left_out.is_empty() { continue }

    // The excerpt has the first of each stretch of other text, so this line is no row.
    is_at_gap = not carries_on_across(draft.placed.rows, line)
    unread = suspects_between(suspects, above, below).filter_map(suspect => {
      if is_at_gap or not suspect.is_message { suspect.number } else { none }
    })

    omitted.ignored.append(without(left_out, unread))
    omitted.unread.append(unread)
  }

  omitted
}

// Takes the place of a line that mustn't vote on the layout or give bytes, whatever it looks like.
const stand_in = "text"

pub type ExcerptBuilder {
  lines: List<List<u8>> = [],
  verdicts_by_line: Map<Int, Verdict> = Map(),
  // The real text of the barred lines, which can't be judged until there's a layout.
  barred_by_line: Map<Int, List<u8>> = Map(),
  numbers_in_log: List<Int> = [],
}

pub fn ExcerptBuilder.new() -> ExcerptBuilder { ExcerptBuilder {} }

pub fn ExcerptBuilder.last_number(self) -> Int? { @numbers_in_log.last() }

pub fn ExcerptBuilder.add(edit self, number: Int, text: [u8], verdict: Verdict? = none) {
  @lines.push(text)
  @numbers_in_log.push(number)
  if verdict is some(known) { @verdicts_by_line[@lines.size] = known }
}

// Adds a line that isn't from the dump's source.
pub fn ExcerptBuilder.add_stranger(edit self, number: Int, verdict: Verdict?) {
  @add(number, stand_in, verdict)
}

// Adds a line that's from the dump's source, but can't be used.
pub fn ExcerptBuilder.add_barred(edit self, number: Int, text: [u8]) {
  @add(number, stand_in)
  @barred_by_line[@lines.size] = text
}

// Returns none if no line looks like a row.
pub fn ExcerptBuilder.finish(take self, hints: Hints) -> Excerpt? {
  var ExcerptBuilder { lines, verdicts_by_line, barred_by_line, numbers_in_log } = take self
  cleared = try Cleared.of(lines, hints)
  for line, text in barred_by_line {
    verdicts_by_line[line] = Verdict { suspicion: suspicion_of(text, cleared.survey) }
  }

  Excerpt { cleared, verdicts_by_line, numbers_in_log }
}
