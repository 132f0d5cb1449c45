// Works out what the offsets of a dump mean.
import ./lines { Offset }

pub table Base | radix: Int {
  hexadecimal  | 16
  octal        | 8
  decimal      | 10
}

// Returns none if either offset can't be read in this base.
pub fn Base.distance(self, from: Offset, to: Offset) -> i128? {
  i128(try to.value(@radix)) - i128(try from.value(@radix))
}
