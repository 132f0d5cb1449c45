// Searches and combines lists of numbers that are in rising order, such as those of a text's
// rulers.

// The numbers that lie strictly between two others.
pub fn between(numbers: [Int], above: Int, below: Int) -> [Int] {
  later = numbers[numbers.partition_point(number => number <= above)..]
  later[..later.partition_point(number => number < below)]
}

pub fn is_among(numbers: [Int], number: Int) -> Bool {
  not between(numbers, number - 1, number + 1).is_empty()
}

// Each of the unwanted numbers has to be one of the others.
pub fn without(numbers: [Int], unwanted: [Int]) -> List<Int> {
  if unwanted.size == numbers.size { return [] }
  var kept = List<Int>(), rest = numbers
  for number in unwanted {
    at = rest.find(number) else panic("it isn't one of the numbers")
    kept.extend(rest[..at])
    rest = rest[at + 1..]
  }

  kept.extend(rest)
  kept
}

pub fn merged(numbers: [Int], others: [Int]) -> List<Int> {
  var all = List<Int>(), at: Size = 0
  all.reserve(numbers.size + others.size)
  for other in others {
    while at < numbers.size and numbers[at] < other {
      all.push(numbers[at])
      at += 1
    }

    all.push(other)
  }

  all.extend(numbers[at..])
  all
}
