// Searches lists of numbers that are in rising order, such as those of a text's rulers.

// The numbers that lie strictly between two others.
pub fn between(numbers: [Int], above: Int, below: Int) -> [Int] {
  later = numbers[numbers.partition_point(number => number <= above)..]
  later[..later.partition_point(number => number < below)]
}

pub fn is_among(numbers: [Int], number: Int) -> Bool {
  not between(numbers, number - 1, number + 1).is_empty()
}

// Each of the unwanted numbers has to be one of the others.
pub fn without(numbers: [Int], unwanted: [Int]) -> List<Int> {
  var kept = List<Int>(), rest = numbers
  for number in unwanted {
    at = rest.find(number) else panic("it isn't one of the numbers")
    kept.extend(rest[..at])
    rest = rest[at + 1..]
  }

  kept.extend(rest)
  kept
}
