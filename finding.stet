// Says how each part of a dump's layout came to be known.

// A value is assumed when the dump has no evidence for it, or as much for another.
pub type Basis = given | inferred | assumed

pub data Finding<T> { value: T, basis: Basis }
