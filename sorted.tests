test "sorted lists are searched and combined as plain lists would be" (
  picks: List<(u8, Bool)>,
  above: u8,
  below: u8,
) {
  var numbers = picks.map(pick => Int(pick.0)).sorted()
  numbers.dedup()
  unwanted = numbers.filter(number => picks.has((u8(number), true)))
  expect between(numbers, above, below) == numbers.filter(number => above < number < below)
  expect is_among(numbers, above) == numbers.has(above)
  expect without(numbers, unwanted) == numbers.filter(number => not unwanted.has(number))
  expect merged(without(numbers, unwanted), unwanted) == numbers
}
