// Puts prefixes before lines for the generated tests. It shares no code with the reader.
import ./printer { paste }

pub type Logger =
  | plain
  | dmesg
  | syslog
  | logcat
  | iso
  | diff
  | comment
  | grep
  | numbered
  | epoch
  | pid

// The prefix of a line, which changes as time goes on.
pub fn Logger.prefix(self, line: Int) -> Text {
  time = "10:{(line / 15 % 60).zero_pad(2)}:{(4 * line % 60).zero_pad(2)}"
  match self {
    :plain => ""
    :dmesg => "[{"{line}".pad_start(5)}.{(16 * line).zero_pad(6)}] eth0 rx: "
    :syslog => "{if line < 3 { "Jan 31" } else { "Feb  1" }} {time} café[12]: "
    :logcat => "01-08 {time}.123  1234  1234 D Net : "
    :iso => "2027-01-08 {time} "
    :diff => "+"
    :comment => " * "
    :grep => "a.log:{line}:"
    :numbered => "{"{line}".pad_start(6)}\t"
    :epoch => "{1799402400 + line} dead beef cafe: "
    :pid => "worker 1234 "
  }
}

pub fn Logger.log(self, lines: [Text]) -> Text {
  paste(List.filled_by(lines.size, i => @prefix(i + 1) + lines[i]))
}
