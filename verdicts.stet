// Finds the other text in a log that could count against the dumps around it.
import ./context { Verdict, suspicion_of }
import ./lines { tidy }
import ./messages { is_message }
import ./survey { Survey }

// What the dumps of one layout make of a log's other text. Any number of them can span the same
// lines, which are judged only once.
pub type Verdicts {
  // A line that's under no suspicion has none.
  pub readonly by_number: Map<Int, Verdict> = Map(),
  // An index of those, so that a dump needn't go through all the lines that it spans.
  pub readonly suspects: List<Suspect> = [],
  last_judged: Int = 0,
}

// A line that's unread even if no row is beside it. A message is unread only at a gap.
pub data Suspect { number: Int, is_message: Bool }

pub fn Verdicts.new() -> Verdicts { Verdicts {} }

// Judges the other text that a dump spans. The dumps have to come in order of their first lines.
pub fn Verdicts.judge(edit self, other_text: [Int], printed: [[u8]], layout: Survey) {
  first_new = other_text.partition_point(number => number <= @last_judged)
  for number in other_text[first_new..] {
    @last_judged = number
    text = tidy(printed[number - 1])
    suspicion = suspicion_of(text, layout)
    if suspicion == :nowhere { continue }
    verdict = Verdict { suspicion, is_message: is_message(text) }
    @by_number[number] = verdict
    if suspicion == :anywhere {
      @suspects.push(Suspect { number, is_message: verdict.is_message })
    }
  }
}

// The suspects are in order.
pub fn suspects_between(suspects: [Suspect], above: Int, below: Int) -> [Suspect] {
  later = suspects[suspects.partition_point(suspect => suspect.number <= above)..]
  later[..later.partition_point(suspect => suspect.number < below)]
}
