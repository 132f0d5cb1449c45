test "the usual timestamps start a message" {
  stamp = each(
    "2027-01-08 10:00:00",
    "2027-01-08T10:00:00.120Z",
    "[2027/01/08 10:00:00]",
    "2027-01-08",
    "20270108T100000Z",
    "[08/Jan/2027:10:00:00 +0100]",
    "Fri, 08 Jan 2027 10:00:00",
    "Tue Feb  2 9:00:00",
    "01-08 10:00:00.123",
    "10:00:00",
    "[    3.100000]",
    "1799402400",
    "1799402400120:",
  )

  expect is_message("{stamp} retrying after 10 20 40 seconds")
  expect not is_message("{stamp} code: 48 89 e5 41") and not is_message("at {stamp} retrying")
}

expect not is_message(
  each("", "1.2", "0004:65 66", "0000000016 6", "10.0.0.1 up", "Dec 12", "2027 ok")
)
