// Says how each part of a dump's layout came to be known.

// A value is assumed when the dump has no evidence for it, or as much for another.
pub type Finding<T: Plain> = given(T) | inferred(T) | assumed(T)

pub fn Finding.value(self) -> T {
  match self {
    :given(value) | :inferred(value) | :assumed(value) => value
  }
}
