// The power line that's being protected. It has a substation at each end.

pub type End = a | b

pub fn End.other(self) -> End {
  claim result != self

  if self is :a { :b } else { :a }
}

// One value for each end.
pub data Both<T> { a: T, b: T }

pub fn Both.at(self, end: End) -> edit T {
  if end is :a { @a } else { @b }
}

// An instantaneous current. It's positive when it flows from the substation into the line.
pub type Amps = Int where -1_000_000 <= it <= 1_000_000

pub type Breaker = closed | open

// What a device reports with each sample. A breaker that goes from closed to open is a
// disconnection.
pub data Sample { amps: Amps, breaker: Breaker }

// The samples that both devices sent in a run.
pub data Recording { from: Both<List<Sample>> } where from.a.size == from.b.size

pub fn Recording.size(self) -> Size {
  claim every end: End { result == @from.at(end).size }

  @from.a.size
}

// What flows into a healthy line at one end flows out at the other, so the two samples of one
// instant add up to nothing.
pub fn Recording.aligned_difference(self, number: Size) -> Size {
  require number < @size()
  spec sum = @from.a[number].amps + @from.b[number].amps
  claim result == sum or result == -sum

  (@from.a[number].amps + @from.b[number].amps).abs()
}
