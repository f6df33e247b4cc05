// How a device restrains itself: the more current flows through its end of the line, the larger a
// difference has to be before it opens.
import ./line { Amps, Sample }
import ./terms { Slope, Terms }

// The largest current in either direction, in the samples from `first` to `last`.
spec fn largest_current(samples: [Sample], first: Int, last: Int) -> Int {
  decreases last - first
  claim result >= 0
  claim if 0 <= first <= last < samples.size {
    (every number in first..=last { samples[number].amps.abs() <= result })
      and any number in first..=last { samples[number].amps.abs() == result }
  }

  if not (0 <= first <= last < samples.size) { return 0 }
  if first == last { return samples[last].amps.abs() }
  max(largest_current(samples, first, last - 1), samples[last].amps.abs())
}

// A device's through current for a remote sample that's due at that time. It's the largest in the
// last sample that was taken by then, and in those up to a cycle earlier.
pub spec fn through_current_at(terms: Terms, samples: [Sample], due: Int) -> Int {
  opaque

  claim result >= 0

  last = min(due / terms.interval, samples.size - 1)
  largest_current(samples, max(last - terms.cycle_steps(), 0), last)
}

// Whether a difference reaches the limit that a device with that slope has at that through current.
// Rounding the limit up changes nothing, since a difference is whole.
pub spec fn reaches(terms: Terms, slope: Int, through_current: Int, difference: Int) -> Bool {
  difference >= terms.threshold and 100 * difference >= slope * through_current
}

// The same, at the script's slope, for a remote sample that's due at that time.
pub spec fn reaches_limit(terms: Terms, samples: [Sample], due: Int, difference: Int) -> Bool {
  opaque
  reaches(terms, terms.slope, through_current_at(terms, samples, due), difference)
}

// What one device knows of its own current. `currents` has the size of each sample, and `peaks` has
// the largest in the cycle up to it.
//
// A cycle can hold a whole run, so it isn't searched. `leaders` has the numbers of the last cycle's
// samples that no later one has matched, and the first of them is its peak.
pub type Restraint {
  terms: Terms,
  currents: List<Size> = [],
  peaks: List<Size> = [],
  leaders: Deque<Size> = Deque(),
}
  claim @peaks.size == @currents.size
  claim every last, peak in @peaks { is_peak(@currents, @terms.cycle_steps(), last, peak) }
  claim lists_leaders(@leaders, @currents, @currents.size - 1 - @terms.cycle_steps())

spec fn is_peak(currents: [Size], steps: Int, last: Int, peak: Int) -> Bool {
  last < currents.size
    and (every number in max(last - steps, 0)..=last { currents[number] <= peak })
    and any number in max(last - steps, 0)..=last { currents[number] == peak }
}

// Whether they're in order from `first` on, with falling currents, and every sample from there on
// is matched by one that's no earlier.
spec fn lists_leaders(leaders: Deque<Size>, currents: [Size], first: Int) -> Bool {
  (every i in 0..leaders.size { first <= leaders[i] < currents.size })
    and (every i in 0..leaders.size {
      every j in i + 1..leaders.size {
        leaders[i] < leaders[j] and currents[leaders[i]] > currents[leaders[j]]
      }
    })
    and every number in max(first, 0)..currents.size {
      any i in 0..leaders.size {
        number <= leaders[i] and currents[number] <= currents[leaders[i]]
      }
    }
}

pub fn Restraint.new(terms: Terms) -> Restraint { Restraint { terms } }

// Whether it has been given just those samples.
pub spec fn Restraint.follows(self, terms: Terms, samples: [Sample]) -> Bool {
  @terms == terms
    and @currents.size == samples.size
    and every number in 0..samples.size { @currents[number] == samples[number].amps.abs() }
}

pub fn Restraint.of(terms: Terms, samples: [Sample]) -> Restraint {
  claim result.follows(terms, samples)

  var restraint = Restraint(terms)
  for sample in samples { restraint.add(sample.amps) }
  restraint
}

pub fn Restraint.add(edit self, amps: Amps) {
  claim @terms == old @terms and @currents == old @currents + [amps.abs()]

  @currents.push(amps.abs())
  advance(edit @leaders, @currents, @terms.cycle_steps())
  @peaks.push(@currents[@leaders[0]])
}

// Moves the cycle on by one sample, so that it ends with the last of the currents.
fn advance(edit leaders: Deque<Size>, currents: [Size], steps: Size) {
  require currents.size > 0
  proved require lists_leaders(leaders, currents[..currents.size - 1], currents.size - 2 - steps)
  claim lists_leaders(leaders, currents, currents.size - 1 - steps)
  claim leaders.size > 0 and is_peak(currents, steps, currents.size - 1, currents[leaders[0]])

  newest = currents.size - 1
  while leaders.last() is some(last) and currents[last] <= currents[newest] {
    invariant leaders.size <= (old leaders).size
    invariant every i in 0..leaders.size { leaders[i] == (old leaders)[i] }
    invariant every i in leaders.size..(old leaders).size {
      currents[(old leaders)[i]] <= currents[newest]
    }

    leaders.pop_back()
  }

  leaders.push_back(newest)
  prove lists_leaders(leaders, currents, newest - 1 - steps)
  if newest - leaders[0] > steps {
    spec before = leaders
    leaders.pop_front()
    prove every i in 1..before.size { before[i] == leaders[i - 1] }
  }
}

// The through current for a remote sample that's due at that time, which may be after the last.
pub fn Restraint.through_current(self, due: Size) -> Size {
  claim every samples: List<Sample> {
    if @follows(@terms, samples) { result == through_current_at(@terms, samples, due) }
  }

  @peaks[min(due / @terms.interval, @peaks.size - 1)]
}

// The least difference that opens the device, for a remote sample that's due at that time.
pub fn Restraint.limit(self, due: Size) -> Size {
  claim every difference: Int {
    (difference >= result) == reaches(@terms, @terms.slope, @through_current(due), difference)
  }

  max((@terms.slope * @through_current(due)).ceil_div(100), @terms.threshold)
}

// The least slope at which that difference stays below the limit, or none if 100 isn't enough.
pub fn Restraint.needed_slope(self, due: Size, difference: Size) -> Slope? {
  claim every slope: Slope {
    is_enough(slope, result) == not reaches(@terms, slope, @through_current(due), difference)
  }

  if difference < @terms.threshold { return 0 }
  current = @through_current(due)
  if current == 0 { none } else { Slope.of(100 * difference / current + 1) }
}

// `needed` is none if no slope will do.
pub fn is_enough(slope: Slope, needed: Slope?) -> Bool {
  claim if needed is some(least) { result == (slope >= least) } else { not result }

  needed is some(least) and slope >= least
}

// The least slope that's enough for both.
pub fn steeper(one: Slope?, other: Slope?) -> Slope? { max(try one, try other) }
