fn are_one_source(one: Str, other: Str) -> Bool {
  var sources = Sources.new()
  first = sources.add(one)
  first.source == sources.add(other).source
}

test are_one_source {
  "[    9.999998] eth0 rx:", "[10.1] eth12\trx :" => true
  "Sun Jan 31 app:", "Monday FEB\u{a0}1 app:"     => true
  "eth0 rx:", "eth0 tx:"                          => false
  "conn 1a:", "conn 1b:"                          => false
  "market:", "mayket:"                            => false
  "é:", "è:"                                      => false
  "12", ""                                        => false
}

test "a line can start with the prefixes of several sources, but none ends inside a word" {
  var sources = Sources.new()
  short = sources.add("7 app").source
  long = sources.add("7 app rx:").source
  expect sources.prefixes_of("123 app  rx:00")
    == [Prefix { source: short, size: 7 }, Prefix { source: long, size: 12 }]
  expect sources.prefixes_of(each("7 apple", "7 app-1", "7", "")) == []
}
