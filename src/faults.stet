// Finds the real faults in the correctly aligned samples, and whether each device acted on them.
import ./line { End, Recording, Sample }
import ./terms { Terms }

// `first` and `last` are samples whose aligned difference reached the threshold.
pub data Fault { first: Size, last: Size, peak: Size }

pub fn is_faulty(terms: Terms, recording: Recording, number: Size) -> Bool {
  require number < recording.size()
  claim result
    == not (-terms.threshold
      < recording.from.a[number].amps + recording.from.b[number].amps
      < terms.threshold)

  recording.aligned_difference(number) >= terms.threshold
}

// Whether the samples between those two last for more than a whole cycle.
spec fn is_over_a_cycle(terms: Terms, before: Int, after: Int) -> Bool {
  (after - before - 1) * terms.interval * terms.frequency > 1_000_000
}

spec fn is_quiet_between(terms: Terms, recording: Recording, before: Int, after: Int) -> Bool {
  0 <= before < after < recording.size()
    and every number in before + 1..after { not is_faulty(terms, recording, number) }
}

// Whether it begins and ends with a faulty sample, and its peak is its largest difference.
spec fn is_measured(terms: Terms, recording: Recording, fault: Fault) -> Bool {
  fault.first <= fault.last < recording.size()
    and is_faulty(terms, recording, fault.first)
    and is_faulty(terms, recording, fault.last)
    and (every number in fault.first..=fault.last {
      recording.aligned_difference(number) <= fault.peak
    })
    and any number in fault.first..=fault.last {
      recording.aligned_difference(number) == fault.peak
    }
}

// Whether those two samples have no more than a cycle of quiet at any point between them.
pub spec fn is_one_fault(terms: Terms, recording: Recording, first: Int, last: Int) -> Bool {
  first <= last and every before in first..=last {
    every after in first..=last {
      if is_quiet_between(terms, recording, before, after) {
        not is_over_a_cycle(terms, before, after)
      }
    }
  }
}

// Whether the samples from `first` to `last` are of one fault, and no later faulty one is.
pub spec fn is_rest_of_fault(terms: Terms, recording: Recording, first: Int, last: Int) -> Bool {
  every number in max(first, 0)..recording.size() {
    if is_faulty(terms, recording, number) {
      is_one_fault(terms, recording, first, number) == (number <= last)
    }
  }
}

pub spec fn holds_every_faulty_sample(terms: Terms, recording: Recording, faults: [Fault]) -> Bool {
  every number in 0..recording.size() {
    if is_faulty(terms, recording, number) {
      faults.any(fault => fault.first <= number <= fault.last)
    }
  }
}

// An alternating current passes through zero, so a fault only ends after more than a quiet cycle.
pub fn find(terms: Terms, recording: Recording) -> List<Fault> {
  claim holds_every_faulty_sample(terms, recording, result)
  claim every fault in result { is_measured(terms, recording, fault) }

  // A miss is listed once for each fault, so joining two could hide one.
  claim every fault in result { is_one_fault(terms, recording, fault.first, fault.last) }

  // Nor does the reason for missing one go by the samples of the next.
  claim every fault in result {
    every first in fault.first..=fault.last {
      is_rest_of_fault(terms, recording, first, fault.last)
    }
  }

  // The faults are in order, and none is split in two.
  claim every index in 1..result.size {
    is_over_a_cycle(terms, result[index - 1].last, result[index].first)
  }

  var found = List<Fault>()
  for number in 0..recording.size() {
    invariant every fault in found { fault.last < number and is_measured(terms, recording, fault) }
    invariant every fault in found { is_one_fault(terms, recording, fault.first, fault.last) }
    invariant every fault in found {
      every later in fault.last + 1..min(fault.last + terms.cycle_steps() + 2, number) {
        not is_faulty(terms, recording, later)
      }
    }

    invariant every index in 0..found.size - 1 {
      found[index].last + terms.cycle_steps() + 2 <= number
    }

    invariant if found.last() is some(fault) {
      every later in fault.last + 1..number { not is_faulty(terms, recording, later) }
    }

    if not is_faulty(terms, recording, number) { continue }
    difference = recording.aligned_difference(number)
    if edit found.last() is some(fault)
        and (number - fault.last - 1) * terms.interval <= terms.cycle() {
      fault.last = number
      fault.peak = max(fault.peak, difference)
    } else {
      found.push(Fault { first: number, last: number, peak: difference })
    }
  }

  prove every fault in found {
    every first in fault.first..=fault.last {
      is_rest_of_fault(terms, recording, first, fault.last)
    }
  } by {
    ends_after_a_quiet_cycle(terms, recording, fault, first)
  }

  found
}

proof fn ends_after_a_quiet_cycle(terms: Terms, recording: Recording, fault: Fault, first: Int) {
  spec after = fault.last + terms.cycle_steps() + 2

  require fault.first <= first <= fault.last < recording.size()
  require is_one_fault(terms, recording, fault.first, fault.last)
  require every later in fault.last + 1..min(after, recording.size()) {
    not is_faulty(terms, recording, later)
  }

  claim is_rest_of_fault(terms, recording, first, fault.last)

  prove is_over_a_cycle(terms, fault.last, after)
}

// `missed` names the first faulty sample that the device sat through. Otherwise it's `undecided` if
// the recording ends before a deadline does, with the breaker still closed.
pub type Response = opened | missed(number: Size) | undecided

// Whether the breaker stayed closed from a faulty sample until the deadline had run out.
pub spec fn sat_through(terms: Terms, recording: Recording, end: End, number: Int) -> Bool {
  last_chance = number + terms.deadline / terms.interval
  0 <= number
    and last_chance < recording.size()
    and is_faulty(terms, recording, number)
    and every later in number..=last_chance { recording.from.at(end)[later].breaker is :closed }
}

// Whether the breaker is closed from a faulty sample to the end of the recording.
spec fn never_opens(terms: Terms, recording: Recording, end: End, number: Int) -> Bool {
  0 <= number < recording.size()
    and is_faulty(terms, recording, number)
    and every later in number..recording.size() { recording.from.at(end)[later].breaker is :closed }
}

// Every faulty sample counts, so a device that closes again while the fault lasts can still miss
// it.
pub fn responses(terms: Terms, recording: Recording, end: End, faults: [Fault]) -> List<Response> {
  require every fault in faults { fault.last < recording.size() }
  claim result.size == faults.size
  claim every index, fault in faults { is_fair(terms, recording, end, fault, result[index]) }

  next_open = next_open_samples(recording.from.at(end))
  faults.map(fault => response(terms, recording, end, next_open, fault))
}

spec fn is_fair(
  terms: Terms,
  recording: Recording,
  end: End,
  fault: Fault,
  response: Response,
) -> Bool {
  match response {
    :missed(number) => fault.first <= number <= fault.last
      and sat_through(terms, recording, end, number)
      and every earlier in fault.first..number { not sat_through(terms, recording, end, earlier) }
    :undecided => (every number in fault.first..=fault.last {
      not sat_through(terms, recording, end, number)
    }) and any number in fault.first..=fault.last { never_opens(terms, recording, end, number) }
    :opened => every number in fault.first..=fault.last {
      not sat_through(terms, recording, end, number)
        and not never_opens(terms, recording, end, number)
    }
  }
}

fn response(
  terms: Terms,
  recording: Recording,
  end: End,
  next_open: [Size],
  fault: Fault,
) -> Response {
  require fault.last < recording.size()
  proved require lists_next_open(recording.from.at(end), next_open, 0)
  claim is_fair(terms, recording, end, fault, result)

  for number in fault.first..fault.last + 1 {
    // Returning `undecided` early is safe too, since later samples' deadlines end later still.
    invariant every earlier in fault.first..number {
      not sat_through(terms, recording, end, earlier)
        and not never_opens(terms, recording, end, earlier)
    }

    if not is_faulty(terms, recording, number) { continue }
    last_chance = number + terms.deadline / terms.interval
    if next_open[number] > last_chance { return :missed(number) }
    if next_open[number] == recording.size() { return :undecided }
  }

  :opened
}

spec fn lists_next_open(samples: [Sample], next_open: [Size], from: Int) -> Bool {
  next_open.size == samples.size and every number in max(from, 0)..samples.size {
    number <= next_open[number] <= samples.size
      and (next_open[number] == samples.size or samples[next_open[number]].breaker is :open)
      and every between in number..next_open[number] { samples[between].breaker is :closed }
  }
}

// For each sample, the first from there on whose breaker is open, or else the number of samples.
fn next_open_samples(samples: [Sample]) -> List<Size> {
  claim lists_next_open(samples, result, 0)

  var next_open = List.filled(samples.size, Size(0)), next: Size = samples.size
  for number in reverse 0..samples.size {
    invariant next == if number == samples.size { samples.size } else { next_open[number] }

    if samples[number].breaker is :open { next = number }
    next_open[number] = next
  }

  next_open
}
