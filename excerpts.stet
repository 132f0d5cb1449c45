// One dump of a log, as a text of its own: its lines without their prefixes, and the other text
// among them.
import ./cleared { Cleared }
import ./context { Suspicion, suspicion_of }
import ./drafts { Draft }
import ./layout { Hints }
import ./messages { carries_on_across, is_message }
import ./sorted { between, is_among }
import ./survey { Survey }

// Takes the place of a line that mustn't vote on the layout or give bytes, whatever it looks like.
const stand_in = "text"

pub data Excerpt {
  lines: List<List<u8>> = [],
  // The number that each of those has in the log.
  numbers: List<Int> = [],
  // The excerpt's lines that aren't from the dump's source, and what's suspected of them.
  strangers: List<Int> = [],
  suspicions: Map<Int, Suspicion> = Map(),
  // The real text of those that are from its source, but can't be used.
  barred: Map<Int, List<u8>> = Map(),
  // Those that are messages in the log, whatever text they have here.
  messages: Set<Int> = Set(),
  // The survey moves the lines here.
  cleared: Cleared? = none,
  // The log's lines that the excerpt leaves out or blank, but that its dump has to list.
  more_unread: List<Int> = [],
  more_ignored: List<Int> = [],
  // These join one or the other, once the rows are placed.
  more_messages: List<Int> = [],
}

pub fn Excerpt.add(edit self, number: Int, text: [u8]) {
  @lines.push(text)
  @numbers.push(number)
}

pub fn Excerpt.add_stranger(edit self, number: Int) {
  @add(number, stand_in)
  @strangers.push(@lines.size)
}

pub fn Excerpt.add_barred(edit self, number: Int, text: [u8]) {
  @add(number, stand_in)
  @barred[@lines.size] = text
}

// Turns the number of a line in the excerpt into its number in the log.
pub fn Excerpt.number(self, line: Int) -> Int { @numbers[line - 1] }

pub fn Excerpt.first_line(self) -> Int { @number(1) }

pub fn Excerpt.last_line(self) -> Int { @number(@numbers.size) }

// Joins some lines of the excerpt with some of the log. Both are in order, and so is the result.
pub fn Excerpt.merge(self, lines: [Int], others: [Int]) -> List<Int> {
  var merged = List<Int>()
  merged.reserve(lines.size + others.size)
  for line in lines {
    merged.extend(between(others, merged.last() else 0, @number(line)))
    merged.push(@number(line))
  }

  merged.extend(between(others, merged.last() else 0, @last_line()))
  merged
}

pub fn Excerpt.survey(edit self, hints: Hints) {
  @cleared = Cleared.of(replace(edit @lines, []), hints)
}

// Has the dump list its own rulers, and those of other sources among its lines.
pub fn Excerpt.list_rulers(edit self, in_log: [Int]) {
  others =
    between(in_log, @first_line(), @last_line()).filter(number => not is_among(@numbers, number))
  rulers = @cleared?.rulers else return
  if rulers.is_empty() and others.is_empty() { return }
  @more_ignored.append(@merge(rulers, others))
  @more_ignored.sort()
}

pub fn Excerpt.draft(self, hints: Hints) -> Draft? {
  cleared = try @cleared
  var suspicions = copy @suspicions
  for line, text in @barred { suspicions[line] = suspicion_of(text, cleared.survey) }
  Draft.of(cleared, hints, suspicions, @messages)
}

// The numbers of the log's lines that a dump has to list, besides those in its draft.
pub data Omitted { unread: List<Int>, ignored: List<Int> }

pub fn Excerpt.omitted(self, draft: Draft) -> Omitted {
  var unread = copy @more_unread, ignored = copy @more_ignored
  for number in @more_messages {
    // The excerpt has the first line of each stretch of other text.
    line_above = @numbers.partition_point(other => other < number)
    if carries_on_across(draft.placed.rows, line_above) {
      ignored.push(number)
    } else {
      unread.push(number)
    }
  }

  if not @more_messages.is_empty() {
    unread.sort()
    ignored.sort()
  }

  Omitted { unread, ignored }
}

// The numbers of the excerpt's lines that a draft of it doesn't ignore.
pub fn Excerpt.lines_heeded_by(self, draft: Draft) -> List<Int> {
  ignored = Set.of(draft.placed.ignored_lines.map(line => @number(line)))
  @numbers.filter(number => not ignored.has(number))
}

// What the dumps of one layout make of a log's other text. Its lines are judged in order.
pub data Verdicts {
  last_judged: Int = 0,
  unread: List<Int> = [],
  ignored: List<Int> = [],
  // Messages that are unread, unless the rows around them carry straight on.
  unread_at_gap: List<Int> = [],
  // Those of the ignored that are unread if they stand beside a row.
  remains: Set<Int> = Set(),
  // The messages that are under any suspicion.
  messages: Set<Int> = Set(),
}

pub fn Verdicts.judge(edit self, number: Int, text: [u8], layout: Survey) {
  suspicion = suspicion_of(text, layout)
  if suspicion != :nowhere and is_message(text) { @messages.add(number) }
  if suspicion != :anywhere {
    @ignored.push(number)
  } else if @messages.has(number) {
    @unread_at_gap.push(number)
  } else {
    @unread.push(number)
  }

  if suspicion == :beside_rows { @remains.add(number) }
  @last_judged = number
}

pub fn Verdicts.on(self, number: Int) -> Suspicion {
  if is_among(@unread, number) or is_among(@unread_at_gap, number) { return :anywhere }
  if @remains.has(number) { :beside_rows } else { :nowhere }
}
