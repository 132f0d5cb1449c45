table Byte | digits: Str {
  space    | "20"
  zero     | "00"
  letter   | "61"
  three    | "33"
  missing  | "??"
}

table Word | text: Str {
  letter   | "a"
  letters  | "aa"
  three    | "3"
  dot      | "."
  bar      | "|"
  group    | "20"
  gap      | "   "
  remark   | "<-- here"
}

test "the quick test rules out no row that has a remark" (others: [Byte?; 6], words: [Word; 3]) {
  from = leading_offset("00") else panic("it's an offset")
  digits = others.map(other => (other else :space).digits)
  group_size = each(1, 2, 4)
  for size in 1..=digits.size {
    groups = digits[..size].chunks(group_size).map(group => group.join(""))
    body = " {groups.join(" ")} {words.map(word => word.text).join(" ")}".trim_end()
    stretch = Stretch.read(body) else panic("it starts with a group")
    for step in 1..=size {
      line = step.hex(2)
      next = Next.of(line, from, false) else panic("it's an offset")
      expect could_end_before_remark(stretch) or end_before_remark(stretch, from, next) is none
    }
  }
}

test "the quick test rules out a message with a 20 among its numbers" {
  expect not could_end_before_remark(Stretch.read(" 20 40 seconds") else panic("20 is a group"))
}
