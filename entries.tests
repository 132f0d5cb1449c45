import ./lines { tidy_lines }
import ./survey { survey }

const rows = "000000  61 62 63 64  abcd\n000004  65 66 67 68  efgh\n"

// What a line is taken for, when it follows those rows.
fn kind_name(line: Str) -> Str {
  lines = tidy_lines(rows + line)
  match classify(lines, survey(lines) else panic("no rows"))[2].kind {
    :row(_, _) => "row"
    :end(_) => "end"
    :repeat(_) => "repeat"
    :damaged => "damaged"
    :other_text => "other"
  }
}

expect kind_name(each("000008  69", "000008  69 ??  zz", "008  69 6a  ij")) == "row"
expect kind_name("000008") == "end"
expect kind_name(each("*", "> *  ")) == "repeat"
expect kind_name(each("00000O  69  i", "000008  6 6a  ij", "61 62 63 64  abcd")) == "damaged"

expect kind_name(each("000008  696a  ij", "000 08  69  i", "*08  69  i", "000008:g9  i", "69  i"))
  == "damaged"

expect kind_name(each("$ xxd a.bin", "add 12 tests", "2027", "Thanks, Ann")) == "other"
