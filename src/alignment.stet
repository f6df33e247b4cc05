// How unequal delays make a false difference. A device that times the link by echo takes each
// direction to be half of the round trip. If they're unequal, it's wrong about when a remote sample
// was taken by half of the imbalance, and compares it with its own current from another instant.
import ./faults { is_faulty }
import ./line { End, Recording, Sample }
import ./link { Link }
import ./restraint { Restraint, is_enough, reaches, reaches_limit, steeper, through_current_at }
import ./terms { Interval, Slope, Terms }

// When such a device believes that a sample was taken.
pub fn assumed_time(arrived: Int, round_trip: Size) -> Int { arrived - round_trip / 2 }

// Reads the current off a straight line between the samples on either side of that time.
pub fn current_at(samples: [Sample], interval: Interval, time: Int) -> Int? {
  if time < 0 { return none }
  before = (try samples.get(time / interval)).amps
  if time % interval == 0 { return before }
  after = (try samples.get(time / interval + 1)).amps
  before + (after - before) * (time % interval) / interval
}

// `delay` is that of the remote sample, and `echo` is that of the opposite direction.
// `seen` is the difference that the device finds, and `false_difference` is the link's part in it.
pub data Comparison { delay: Size, echo: Size, seen: Size, false_difference: Size }

// Whether every sample that arrives, in either direction, takes that long.
spec fn has_one_delay(link: Link, delay: Size) -> Bool {
  every end: End {
    every fate in link.from.at(end).fates {
      if fate is :arrives(_, taken) { taken == delay }
    }
  }
}

// The delays in and out for that remote sample, unless it was lost or has no round trip.
spec fn delays_of(link: Link, receiver: End, number: Int) -> (Size, Size)? {
  if not (0 <= number < link.terms.samples) { return none }
  :arrives(_, delay) = link.from.at(receiver.other()).fates[number] else return none
  (delay, try link.echo(receiver.other(), number))
}

// Returns none if the receiver can't compare that remote sample: it was lost, there's no round trip
// yet, or the instant that it's taken for is past the end of the recording.
pub fn compare(link: Link, recording: Recording, receiver: End, number: Size) -> Comparison? {
  require number < recording.size() <= link.terms.samples

  // The harm: an imbalance is never hidden, by giving other delays than the link's or by skipping a
  // sample. The device is off by half of the imbalance, so it can compare the sample if the
  // recording goes on for that long.
  claim if result is some(found) {
    delays_of(link, receiver, number) == (found.delay, found.echo)
  }

  claim if delays_of(link, receiver, number) is some((delay, echo)) {
    (result is not none)
      == (delay - echo <= 2 * (recording.size() - 1 - number) * link.terms.interval)
  }

  // Equal delays never make a false difference, however long they are.
  claim if link.from.at(receiver.other()).fates[number] is :arrives(_, delay)
      and link.echo(receiver.other(), number) == delay {
    result is some(found)
      and found.false_difference == 0
      and found.seen == recording.aligned_difference(number)
  }

  // The harm, without trusting the echo: a ring with one delay both ways, whatever it loses, never
  // makes a device see anything but the truth.
  claim every delay: Size {
    if has_one_delay(link, delay) and result is some(found) {
      found.delay == found.echo
        and found.false_difference == 0
        and found.seen == recording.aligned_difference(number)
    }
  }

  // What the device sees is never further from the truth than the false difference.
  claim if result is some(found) {
    (found.seen - recording.aligned_difference(number)).abs() <= found.false_difference
  }

  sender = receiver.other()
  :arrives(_, delay) = link.from.at(sender).fates[number] else return none
  echo = try link.echo(sender, number)
  own = recording.from.at(receiver)
  time = assumed_time(number * link.terms.interval + delay, delay + echo)
  misaligned = try current_at(own, link.terms.interval, time)
  Comparison {
    delay,
    echo,
    seen: (misaligned + recording.from.at(sender)[number].amps).abs(),
    false_difference: (misaligned - own[number].amps).abs(),
  }
}

// How bad some misaligned remote samples are, up to the one numbered `last`. The false difference
// is the largest of those that aren't near a fault, or none if they all are. `needed_slope` is the
// least that keeps what the device sees in each of those below its own limit, or none if no slope
// does.
pub data Measure { last: Size, false_difference: Size?, needed_slope: Slope? }

// Takes in later samples. The largest false difference and the steepest slope may be from different
// ones.
pub fn Measure.extend(edit self, later: Measure) {
  @last = later.last
  @needed_slope = steeper(@needed_slope, later.needed_slope)
  if later.false_difference is some(amps) {
    @false_difference = max(@false_difference else 0, amps)
  }
}

// Whether the device sees the threshold in any of those samples. With a slope of 0 its limit is
// just the threshold, so that slope is enough exactly when it doesn't.
pub fn Measure.reaches_threshold(self) -> Bool { not is_enough(0, @needed_slope) }

// A stretch of remote samples that share the same unequal delays.
pub data Imbalance { first: Size, delay: Size, echo: Size, measure: Measure }

// Whether no faulty sample was taken within half a cycle of that time, before or after.
spec fn is_clear(terms: Terms, recording: Recording, time: Int) -> Bool {
  every number in 0..recording.size() {
    if 2 * (number * terms.interval - time).abs() * terms.frequency <= 1_000_000 {
      not is_faulty(terms, recording, number)
    }
  }
}

// How that sample compares, unless the receiver can't compare it or it's left out. It's left
// out if a fault is near its own instant, or near the one that the receiver takes it for.
spec fn counted(link: Link, recording: Recording, receiver: End, number: Int) -> Comparison? {
  if not (0 <= number < recording.size() <= link.terms.samples) { return none }
  found = try compare(link, recording, receiver, number)
  taken = number * link.terms.interval
  assumed = taken + found.delay - (found.delay + found.echo) / 2
  if is_clear(link.terms, recording, taken) and is_clear(link.terms, recording, assumed) {
    found
  } else {
    none
  }
}

// Whether that sample counts, and the difference that the device sees reaches its limit at that
// slope.
spec fn is_enough_to_disconnect(
  link: Link,
  recording: Recording,
  receiver: End,
  number: Int,
  slope: Int,
) -> Bool {
  opaque
  if not (0 <= number < recording.size() <= link.terms.samples) { return false }
  found = counted(link, recording, receiver, number) else return false
  due = link.due_at(receiver.other(), number)
  reaches(
    link.terms,
    slope,
    through_current_at(link.terms, recording.from.at(receiver), due),
    found.seen,
  )
}

// Whether the slopes that restrain all of those samples are exactly the needed one and those above.
spec fn is_needed(
  link: Link,
  recording: Recording,
  receiver: End,
  first: Int,
  last: Int,
  needed: Slope?,
) -> Bool {
  opaque
  every slope: Slope {
    is_enough(slope, needed) == every number in first..=last {
      not is_enough_to_disconnect(link, recording, receiver, number, slope)
    }
  }
}

spec fn has_needed_slope(link: Link, recording: Recording, end: End, stretch: Imbalance) -> Bool {
  is_needed(link, recording, end, stretch.first, stretch.measure.last, stretch.measure.needed_slope)
}

spec fn has_no_fault(terms: Terms, recording: Recording) -> Bool {
  every number in 0..recording.size() { not is_faulty(terms, recording, number) }
}

// Whether the receiver compares that sample across unequal delays, and finds its limit reached.
spec fn trips(link: Link, recording: Recording, receiver: End, number: Int) -> Bool {
  if not (0 <= number < recording.size() <= link.terms.samples) { return false }
  found = compare(link, recording, receiver, number) else return false
  due = link.due_at(receiver.other(), number)
  found.delay != found.echo
    and reaches_limit(link.terms, recording.from.at(receiver), due, found.seen)
}

// Whether the receiver can compare that sample, and it has the stretch's delays.
spec fn fits(comparison: Comparison?, stretch: Imbalance) -> Bool {
  comparison is some(found) and found.delay == stretch.delay and found.echo == stretch.echo
}

spec fn are_apart(earlier: Imbalance, later: Imbalance) -> Bool {
  earlier.measure.last < later.first
    and (earlier.measure.last + 1 < later.first
      or earlier.delay != later.delay
      or earlier.echo != later.echo)
}

pub fn imbalances(link: Link, recording: Recording, receiver: End) -> List<Imbalance> {
  require recording.size() <= link.terms.samples

  // Every sample that's compared across unequal delays is in a stretch.
  claim every number in 0..recording.size() {
    if compare(link, recording, receiver, number) is some(found) and found.delay != found.echo {
      result.any(stretch => stretch.first <= number <= stretch.measure.last)
    }
  }

  // A stretch has no gap and no change of either delay.
  claim every stretch in result {
    stretch.first <= stretch.measure.last < recording.size()
      and stretch.delay != stretch.echo
      and every number in stretch.first..=stretch.measure.last {
        fits(compare(link, recording, receiver, number), stretch)
      }
  }

  // The harm of too high a figure: a good route is rejected. So it comes from a sample that counts.
  claim every stretch in result {
    if stretch.measure.false_difference is some(largest) {
      any number in stretch.first..=stretch.measure.last {
        counted(link, recording, receiver, number)?.false_difference == largest
      }
    }
  }

  // The harm of too low a figure, or none: a bad route is accepted. So no sample that counts has a
  // larger one.
  claim every stretch in result {
    every number in stretch.first..=stretch.measure.last {
      if counted(link, recording, receiver, number) is some(found) {
        stretch.measure.false_difference is some(largest) and found.false_difference <= largest
      }
    }
  }

  // The harm of too low a slope is a false alarm, and of too high a one, a fault that's missed for
  // nothing. So the needed slope and all above it restrain every sample, and no lower one does.
  claim every stretch in result { has_needed_slope(link, recording, receiver, stretch) }

  // The harm, from the device's side: on a line with no fault, nothing that unequal delays can open
  // it on is in a stretch that the script's slope is enough for.
  claim every number in 0..recording.size() {
    if has_no_fault(link.terms, recording) and trips(link, recording, receiver, number) {
      result.any(stretch => {
        stretch.first <= number <= stretch.measure.last
          and not is_enough(link.terms.slope, stretch.measure.needed_slope)
      })
    }
  }

  // Stretches are in order, and are only split by a gap or a change.
  claim every index in 1..result.size { are_apart(result[index - 1], result[index]) }

  faulty = faulty_times(link.terms, recording)
  restraint = Restraint.of(link.terms, recording.from.at(receiver))
  var found = List<Imbalance>()
  for number in 0..recording.size() {
    // The claims hold of the samples so far.
    invariant every stretch in found { stretch.first <= stretch.measure.last < number }
    invariant every earlier in 0..number {
      if compare(link, recording, receiver, earlier) is some(each) and each.delay != each.echo {
        found.any(stretch => stretch.first <= earlier <= stretch.measure.last)
      }
    }

    invariant every stretch in found { has_needed_slope(link, recording, receiver, stretch) }

    Comparison { delay, echo, seen, false_difference } =
      compare(link, recording, receiver, number) else continue
    if delay == echo { continue }
    taken = number * link.terms.interval
    is_left_out = is_near(link.terms, faulty, taken)
      or is_near(link.terms, faulty, assumed_time(taken + delay, delay + echo))
    measure = if is_left_out {
      Measure { last: number, false_difference: none, needed_slope: 0 }
    } else {
      needed_slope = restraint.needed_slope(taken + delay, seen)
      Measure { last: number, false_difference, needed_slope }
    }

    prove measure.false_difference == counted(link, recording, receiver, number)?.false_difference
    prove is_needed(link, recording, receiver, number, number, measure.needed_slope)
    if edit found.last() is some(open)
        and (open.measure.last + 1, open.delay, open.echo) == (number, delay, echo) {
      proof one_more_sample(
        link, recording, receiver, open.first, number, open.measure.needed_slope,
        measure.needed_slope,
      )
      open.measure.extend(measure)
    } else {
      found.push(Imbalance { first: number, delay, echo, measure })
    }
  }

  prove every number in 0..recording.size() {
    if has_no_fault(link.terms, recording) and trips(link, recording, receiver, number) {
      is_enough_to_disconnect(link, recording, receiver, number, link.terms.slope)
    }
  }

  found
}

proof fn one_more_sample(
  link: Link,
  recording: Recording,
  receiver: End,
  first: Int,
  last: Int,
  so_far: Slope?,
  next: Slope?,
) {
  require first < last
  require is_needed(link, recording, receiver, first, last - 1, so_far)
  require is_needed(link, recording, receiver, last, last, next)
  claim is_needed(link, recording, receiver, first, last, steeper(so_far, next))
}

// When each faulty sample was taken, in order.
fn faulty_times(terms: Terms, recording: Recording) -> List<Int> {
  claim result.is_sorted()
  claim every number in 0..recording.size() {
    if is_faulty(terms, recording, number) { result.has(number * terms.interval) }
  }

  claim every time in result {
    any number in 0..recording.size() {
      time == number * terms.interval and is_faulty(terms, recording, number)
    }
  }

  var times = List<Int>()
  for number in 0..recording.size() {
    invariant times.is_sorted() and every time in times { time < number * terms.interval }

    if is_faulty(terms, recording, number) { times.push(number * terms.interval) }
  }

  times
}

// Whether any of those times is within half a cycle of this one. They're searched by halves, since
// half a cycle can hold a whole run.
fn is_near(terms: Terms, times: [Int], time: Int) -> Bool {
  proved require times.is_sorted()
  claim result == times.any(each => 2 * (each - time).abs() * terms.frequency <= 1_000_000)

  too_early = times.partition_point(each => each < time - terms.half_cycle())
  times.get(too_early) is some(next) and next <= time + terms.half_cycle()
}
