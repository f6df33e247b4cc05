// Decides why a device sat through a fault.
import ./alignment { compare }
import ./faults { is_faulty, is_one_fault }
import ./line { End, Recording }
import ./link { Link }
import ./restraint { Restraint, reaches_limit }

// What kept a faulty sample from opening the device, in the order that a sample meets them.
pub type Reason = slope | lost_or_late | timing | device

// Whether that's a faulty sample of the fault that was missed at `first`, from then until a
// deadline later.
spec fn is_chance(link: Link, recording: Recording, first: Int, number: Int) -> Bool {
  0 <= first <= number < recording.size() <= link.terms.samples
    and (number - first) * link.terms.interval <= link.terms.deadline
    and is_faulty(link.terms, recording, number)
    and is_one_fault(link.terms, recording, first, number)
}

// How many of the three steps keep that sample, for a miss at `first`.
spec fn steps_passed(link: Link, recording: Recording, end: End, first: Int, number: Int) -> Int {
  if not (0 <= number < recording.size() <= link.terms.samples) { return 0 }
  (terms, own) = (link.terms, recording.from.at(end))
  due = link.due_at(end.other(), number)
  if not reaches_limit(terms, own, due, recording.aligned_difference(number)) { return 0 }
  last_chance = first + terms.deadline / terms.interval
  if link.from.at(end.other()).heard_at(number, last_chance) is none { return 1 }
  found = compare(link, recording, end, number) else return 2
  if reaches_limit(terms, own, due, found.seen) { 3 } else { 2 }
}

spec fn steps_before(reason: Reason) -> Int {
  match reason {
    :slope => 0
    :lost_or_late => 1
    :timing => 2
    :device => 3
  }
}

// Whether it's the reason of the first step that leaves no sample. So neither the slope nor the
// link is blamed if any one passes all three.
pub spec fn is_reason(
  link: Link,
  recording: Recording,
  end: End,
  first: Int,
  reason: Reason,
) -> Bool {
  opaque
  steps = steps_before(reason)
  (every number in 0..recording.size() {
    if is_chance(link, recording, first, number) {
      steps_passed(link, recording, end, first, number) <= steps
    }
  })
    and (steps == 0 or any number in 0..recording.size() {
      is_chance(link, recording, first, number)
        and steps_passed(link, recording, end, first, number) == steps
    })
}

// Why the device missed the fault whose samples from `first` to `last` it had yet to act on.
pub fn reason(
  link: Link,
  recording: Recording,
  end: End,
  restraint: Restraint,
  first: Size,
  last: Size,
) -> Reason {
  require first <= last < recording.size() <= link.terms.samples
  proved require restraint.follows(link.terms, recording.from.at(end))
  proved require faults.is_rest_of_fault(link.terms, recording, first, last)
  claim is_reason(link, recording, end, first, result)

  // The harm: a broken device is never excused if it had just one sample to open on, and time to
  // report that.
  claim every number in first..=last {
    every step in first..=first + link.terms.deadline / link.terms.interval {
      if link.from.at(end.other()).heard_at(number, step) is some(arrived)
          and reaches_limit(
            link.terms,
            recording.from.at(end),
            arrived,
            recording.aligned_difference(number),
          )
          and compare(link, recording, end, number) is some(found)
          and reaches_limit(link.terms, recording.from.at(end), arrived, found.seen) {
        result is :device
      }
    }
  }

  last_chance = first + link.terms.deadline / link.terms.interval
  var furthest = Reason.slope
  for number in first..min(last, last_chance) + 1 {
    invariant every earlier in first..number {
      steps_passed(link, recording, end, first, earlier) <= steps_before(furthest)
    }

    invariant furthest is :slope or any earlier in first..number {
      is_chance(link, recording, first, earlier)
        and steps_passed(link, recording, end, first, earlier) == steps_before(furthest)
    }

    // A sample that isn't faulty is below every limit, so it changes nothing.
    found = obstacle(link, recording, end, restraint, last_chance, number)
    prove steps_before(found) == steps_passed(link, recording, end, first, number)
    prove found is :slope or is_chance(link, recording, first, number)
    if Int(found) > Int(furthest) { furthest = found }
  }

  furthest
}

// What kept that sample from opening the device by the time that it took sample `last_chance`.
fn obstacle(
  link: Link,
  recording: Recording,
  end: End,
  restraint: Restraint,
  last_chance: Size,
  number: Size,
) -> Reason {
  require number < recording.size() <= link.terms.samples

  incoming = link.from.at(end.other())
  due = incoming.due_at(number)
  limit = restraint.limit(due)
  if recording.aligned_difference(number) < limit { return :slope }
  if incoming.fates[number] is not :arrives(_, _) or due >= last_chance * link.terms.interval {
    return :lost_or_late
  }

  if compare(link, recording, end, number) is some(found) and found.seen >= limit {
    :device
  } else {
    :timing
  }
}
