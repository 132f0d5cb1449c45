import ./lines { tidy_lines }

fn roles_of(text: Str, given_offsets: Bool? = none) -> List<Role> {
  find_roles(tidy_lines(text).map(line => Line { number: 1, text: line }), given_offsets)
}

test "an offset that's unlike its groups needs no other line to show it" {
  expect roles_of("sent:\n0000: 68 3a  h:\n*\n\n0010:\nall done")
    == [:heading, :numbered_row, :mark, :blank, :lone_offset, :other_text]
}

test "the lines under each heading vote on a first word that's like their groups" {
  expect roles_of("1000 4865 6c6c\n1004 6f21\n1006\nkey:\n2b7e 1516 28ae\nd2a6")
    == [:numbered_row, :numbered_row, :lone_offset, :heading, :bare_row, :bare_row]
}

test "a hint outranks the vote on whether there are offsets" {
  expect roles_of("0000 4865", false) == [:bare_row]
  expect roles_of("4865 6c6c", true) == [:numbered_row]
}

test "a short row and a closing offset go by the rows above, and the rows after them don't" {
  expect roles_of("7ff0  61 62\n7ff2  63\n7ff3\n2b7e 1516")
    == [:numbered_row, :numbered_row, :lone_offset, :bare_row]
}

test "numbers and words that could be hexadecimal aren't rows" {
  line = each("1: be careful", "200 12 ms", "2027 01 08 was a Friday", "42", "face")
  expect roles_of("oh well\n{line}") == [:other_text, :remains]
  expect roles_of(each("feed:", "1:", "16 bytes:")) == [:heading]
}
