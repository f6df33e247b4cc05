import ./terms { Hertz, Interval }

fn terms_with(frequency: Hertz, interval: Interval, slope: Slope) -> Terms {
  Terms { frequency, interval, samples: 100, threshold: 300, deadline: 40_000, slope }
}

fn restraint_after(terms: Terms, currents: [Amps]) -> Restraint {
  Restraint.of(terms, currents.map(amps => Sample { amps, breaker: :closed }))
}

test "the limit is the slope's percentage rounded up, or the threshold if that's larger" {
  (slope, amps, limit) = each(
    (50, 2000, 1000),
    (50, 2001, 1001),
    (50, -2001, 1001),
    (1, 30_001, 301),
    (50, 598, 300),
    (0, 1_000_000, 300),
    (100, 0, 300),
    (100, -1_000_000, 1_000_000),
  )
  expect restraint_after(terms_with(50, 1000, slope), [amps]).limit(0) == limit
}

test "a current counts from when it's taken until the sample a cycle later is followed" {
  (frequency, gone_at) = each((50, 31_000), (60, 27_000), (1000, 12_000))
  currents: List<Amps> = List.filled_by(100, number => if number == 10 { -900 } else { 5 })
  restraint = restraint_after(terms_with(frequency, 1000, 50), currents)
  expect [9999, 10_000, gone_at - 1, gone_at].map(due => restraint.through_current(due))
    == [5, 900, 900, 5]
}

test "the through current is the largest that a search of the cycle finds" (
  first: i8,
  rest: List<i8>,
  due: u16,
) {
  // The first cycle is shorter than an interval, and the last is longer than any of these runs.
  (frequency, interval) = each((1000, 1500), (250, 1000), (150, 1000), (1, 1000))
  currents: List<Amps> = ([first] + rest).map(amps => Amps(amps))
  times = List.filled_by(currents.size, number => number * interval)
  last = times.last_where(time => time <= due) else panic("sample 0 is taken at 0")
  cycle = times.filter(time => 0 <= (last - time) * frequency <= 1_000_000)
  expect restraint_after(terms_with(frequency, interval, 50), currents).through_current(due)
    == cycle.map(time => currents[time / interval].abs()).max()
}
