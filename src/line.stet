// The power line that's being protected. It has a substation at each end.

pub type End = a | b

pub fn End.other(self) -> End {
  if self is :a { :b } else { :a }
}

// One value for each end.
pub data Both<T> { a: T, b: T }

pub fn Both.at(self, end: End) -> edit T {
  if end is :a { @a } else { @b }
}

// An instantaneous current. It's positive when it flows from the substation into the line.
pub type Amps = Int where -1_000_000 <= it <= 1_000_000

pub type Breaker = closed | open

// What a device reports with each sample. A breaker that goes from closed to open is a
// disconnection.
pub data Sample { amps: Amps, breaker: Breaker }
