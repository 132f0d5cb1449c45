// Finds the other text in a log that could count against the dumps around it.
import ./context { Verdict, suspicion_of }
import ./lines { tidy }
import ./messages { is_message }
import ./survey { Survey }

// A line of other text that's under some suspicion, by its number in the log.
pub data Suspect { number: Int, verdict: Verdict }

// What becomes of a suspect that has other text on both sides of it.
pub type Fate = ignored | unread | unread_at_gap

pub fn Suspect.fate(self) -> Fate {
  if @verdict.suspicion != :anywhere { return :ignored }
  if @verdict.is_message { :unread_at_gap } else { :unread }
}

// The suspects are in order.
pub fn suspects_between(suspects: [Suspect], above: Int, below: Int) -> [Suspect] {
  later = suspects[suspects.partition_point(suspect => suspect.number <= above)..]
  later[..later.partition_point(suspect => suspect.number < below)]
}

// Returns none if the line is under no suspicion.
pub fn verdict_on(suspects: [Suspect], number: Int) -> Verdict? {
  suspects_between(suspects, number - 1, number + 1).first()?.verdict
}

// Any number of dumps can span the same other text, so each line is judged once for each layout.
pub type SuspectCache { by_layout: Map<Survey, Judged> }

data Judged { last_number: Int = 0, suspects: List<Suspect> = [] }

pub fn SuspectCache.new() -> SuspectCache { SuspectCache { by_layout: Map() } }

// Returns the suspects among the other text that a dump spans. The dumps have to come in order of
// their first lines.
pub fn SuspectCache.judge(
  edit self,
  layout: Survey,
  other_text: [Int],
  printed: [[u8]],
) -> List<Suspect> {
  (some(first), some(last)) = (other_text.first(), other_text.last()) else return []
  edit judged = @by_layout.get_or_insert(layout, Judged {})
  first_new = other_text.partition_point(number => number <= judged.last_number)
  for number in other_text[first_new..] {
    judged.last_number = number
    text = tidy(printed[number - 1])
    suspicion = suspicion_of(text, layout)
    if suspicion == :nowhere { continue }
    verdict = Verdict { suspicion, is_message: is_message(text) }
    judged.suspects.push(Suspect { number, verdict })
  }

  copy suspects_between(judged.suspects, first - 1, last + 1)
}
