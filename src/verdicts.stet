// Decides why each disconnection happened.
import ./alignment { Comparison, compare }
import ./faults { is_faulty }
import ./line { End, Recording, Sample }
import ./link { Link }
import ./restraint { Restraint, reaches_limit }
import ./terms { Terms }

// How the link could have misled a device about a remote sample.
pub type Cause = misaligned(Comparison) | lost

// A justified disconnection names a faulty sample, and one that's blamed on the link names the
// remote sample that misled the device.
pub type Verdict = justified(number: Size) | link(number: Size, cause: Cause) | unexplained

pub data Disconnection { number: Size, verdict: Verdict }

// Breakers start out closed.
pub fn opens(samples: [Sample], number: Size) -> Bool {
  require number < samples.size
  claim result == (samples[number].breaker is :open and samples[..number].last()?.breaker != :open)

  samples[number].breaker is :open and (number == 0 or samples[number - 1].breaker is :closed)
}

fn closes(samples: [Sample], number: Size) -> Bool {
  require number < samples.size
  claim result == closes_again(samples, number)

  samples[number].breaker is :closed and number > 0 and samples[number - 1].breaker is :open
}

spec fn closes_again(samples: [Sample], number: Int) -> Bool {
  0 < number < samples.size
    and samples[number - 1].breaker is :open
    and samples[number].breaker is :closed
}

// The last sample before that one at which the breaker closed again.
spec fn last_closing(samples: [Sample], before: Int) -> Int? {
  decreases before
  claim if result is some(last) { last < before and closes_again(samples, last) }
  claim every number in (result else 0) + 1..before { not closes_again(samples, number) }

  if before <= 0 { return none }
  if closes_again(samples, before - 1) { before - 1 } else { last_closing(samples, before - 1) }
}

// The earliest time that counts for the verdict on that opening. It's the deadline before, but no
// further back than half a cycle before the breaker last closed again.
spec fn looks_back_to(terms: Terms, samples: [Sample], opening: Int) -> Int {
  opaque
  by_deadline = opening * terms.interval - terms.deadline
  closing = last_closing(samples, opening) else return by_deadline
  max(by_deadline, closing * terms.interval - terms.half_cycle())
}

// When the two samples with that number have both left the ring. A lost one leaves when it's due.
fn settled_at(link: Link, number: Size) -> Int {
  require number < link.terms.samples
  claim result == max(link.due_at(:a, number), link.due_at(:b, number))

  max(link.from.a.due_at(number), link.from.b.due_at(number))
}

// Whether sample `number` is faulty, and counts for a device that opened at sample `opening`. It
// was taken, or was still on the ring, as far back as the verdict looks, or it was taken within
// half a cycle after.
spec fn justifies(link: Link, recording: Recording, end: End, number: Int, opening: Int) -> Bool {
  0 <= number < recording.size() <= link.terms.samples
    and is_faulty(link.terms, recording, number)
    and if number <= opening {
      settled_at(link, number) >= looks_back_to(link.terms, recording.from.at(end), opening)
    } else {
      2 * (number - opening) * link.terms.interval * link.terms.frequency <= 1_000_000
    }
}

pub spec fn is_sound(
  link: Link,
  recording: Recording,
  end: End,
  opening: Int,
  verdict: Verdict,
) -> Bool {
  opaque
  match verdict {
    // A sample from after the opening is only named if it's the first that counts.
    :justified(number) => justifies(link, recording, end, number, opening)
      and (number <= opening or none_justifies(link, recording, end, opening, number))
    :link(number, cause) => misleads(link, recording, end, number, cause)
      and explains(link, recording, end, number, opening)
      and is_last_to_explain(link, recording, end, number, opening)
      and none_justifies(link, recording, end, opening, recording.size())
    :unexplained => none_justifies(link, recording, end, opening, recording.size())
      and every number in 0..recording.size() {
        not explains(link, recording, end, number, opening)
      }
  }
}

spec fn none_justifies(
  link: Link,
  recording: Recording,
  end: End,
  opening: Int,
  before: Int,
) -> Bool {
  every number in 0..before { not justifies(link, recording, end, number, opening) }
}

// A lost sample misleads a device that reads the gap as no current.
spec fn misleads(link: Link, recording: Recording, end: End, number: Int, cause: Cause) -> Bool {
  if not (0 <= number < recording.size() <= link.terms.samples) { return false }
  (own, due) = (recording.from.at(end), link.due_at(end.other(), number))
  match cause {
    :misaligned(comparison) => compare(link, recording, end, number) == comparison
      and comparison.delay != comparison.echo
      and reaches_limit(link.terms, own, due, comparison.seen)
    :lost => link.from.at(end.other()).fates[number] is not :arrives(_, _)
      and reaches_limit(link.terms, own, due, own[number].amps.abs())
  }
}

// When the remote sample with that number misleads the device, if it does. That's when it's due,
// whether or not it arrives.
spec fn misled_at(link: Link, recording: Recording, end: End, number: Int) -> Int? {
  if not (0 <= number < recording.size() <= link.terms.samples) { return none }
  due = link.due_at(end.other(), number)
  if misleads(link, recording, end, number, :lost) { return due }
  comparison = try compare(link, recording, end, number)
  if misleads(link, recording, end, number, :misaligned(comparison)) { due } else { none }
}

// Whether that sample misled the device before it opened, as far back as the verdict looks.
spec fn explains(link: Link, recording: Recording, end: End, number: Int, opening: Int) -> Bool {
  misled_at(link, recording, end, number) is some(time)
    and looks_back_to(link.terms, recording.from.at(end), opening) <= time
    and time < opening * link.terms.interval
}

// Whether no other sample that explains the opening was due later, or as late and taken later.
spec fn is_last_to_explain(
  link: Link,
  recording: Recording,
  end: End,
  named: Int,
  opening: Int,
) -> Bool {
  every number in 0..recording.size() {
    if explains(link, recording, end, number, opening) {
      (link.due_at(end.other(), number), number) <= (link.due_at(end.other(), named), named)
    }
  }
}

// When the sample that a verdict names left the ring, or misled the device.
spec fn mattered_until(link: Link, end: End, verdict: Verdict) -> Int? {
  match verdict {
    :justified(number) => max(link.due_at(:a, number), link.due_at(:b, number))
    :link(number, _) => link.due_at(end.other(), number)
    :unexplained => none
  }
}

// Whether the sample that a verdict names still mattered half a cycle before each time that the
// breaker had closed again.
spec fn is_recent(link: Link, own: [Sample], end: End, opening: Int, verdict: Verdict) -> Bool {
  every closing in 0..opening {
    if closes_again(own, closing) and mattered_until(link, end, verdict) is some(time) {
      2 * (closing * link.terms.interval - time) * link.terms.frequency <= 1_000_000
    }
  }
}

pub fn disconnections(link: Link, recording: Recording, end: End) -> List<Disconnection> {
  require recording.size() <= link.terms.samples
  spec own = recording.from.at(end)

  // Every disconnection gets one verdict, and none is made up.
  claim every number: Size {
    result.count(each => each.number == number)
      == if number < own.size and opens(own, number) { 1 } else { 0 }
  }

  claim every each in result { is_sound(link, recording, end, each.number, each.verdict) }

  // The harm: nobody is sent to look at the link when the line itself was faulty, at any time from
  // as far back as the verdict looks to half a cycle after the disconnection.
  claim every each in result {
    every number in 0..recording.size() {
      if each.verdict is :link(_, _)
          and number * link.terms.interval >= looks_back_to(link.terms, own, each.number)
          and 2 * (number - each.number) * link.terms.interval * link.terms.frequency <= 1_000_000 {
        -link.terms.threshold
          < recording.from.a[number].amps + recording.from.b[number].amps
          < link.terms.threshold
      }
    }
  }

  // Nor is the link blamed for a sample that showed a real fault, however long it was on the ring.
  // And a broken device is never cleared by a sample that it couldn't yet have received or missed.
  claim every each in result {
    if each.verdict is :link(named, _) {
      not is_faulty(link.terms, recording, named)
        and link.due_at(end.other(), named) < each.number * link.terms.interval
    }
  }

  // Nothing that's over and done with excuses a disconnection.
  claim every each in result { is_recent(link, own, end, each.number, each.verdict) }

  samples = recording.from.at(end)
  restraint = Restraint.of(link.terms, samples)
  var found = List<Disconnection>()
  var evidence = Evidence { next_fault: first_fault_from(link, recording, 0) }
  for step in 0..recording.size() {
    invariant evidence.covers(link, recording, end, step)

    evidence.take_in(link, recording, end, restraint, step)
    if opens(samples, step) {
      verdict = evidence.verdict(link, recording, end, step)
      proof sound_is_recent(link, recording, end, step, verdict)
      found.push(Disconnection { number: step, verdict })
    }
  }

  found
}

proof fn sound_is_recent(
  link: Link,
  recording: Recording,
  end: End,
  opening: Int,
  verdict: Verdict,
) {
  spec own = recording.from.at(end)

  require is_sound(link, recording, end, opening, verdict)

  claim is_recent(link, own, end, opening, verdict)

  prove if mattered_until(link, end, verdict) is some(time) {
    time >= looks_back_to(link.terms, own, opening)
  }
}

// All that a verdict goes by, if the breaker opens at the latest sample that's been taken in.
data Evidence {
  past_fault: Size? = none,    // of the faulty samples so far, the one that settles last
  next_fault: Size?,           // the first faulty sample that's still to come
  clue: Clue? = none,          // the last thing to mislead the device before the latest sample
  closed_again: Size? = none,  // the last sample at which the breaker closed again
}

// Whether it has taken in just the first `count` samples.
spec fn Evidence.covers(self, link: Link, recording: Recording, end: End, count: Int) -> Bool {
  settles_last(@past_fault, link, recording, count)
    and is_first_fault(@next_fault, link.terms, recording, count)
    and is_latest(@clue, link, recording, end, 0, count - 1)
    and @closed_again == last_closing(recording.from.at(end), count)
}

// Whether that's the faulty sample that settles last, of those before `until`.
spec fn settles_last(fault: Size?, link: Link, recording: Recording, until: Int) -> Bool {
  until <= recording.size() <= link.terms.samples
    and (if fault is some(known) { known < until and is_faulty(link.terms, recording, known) })
    and every number in 0..until {
      if is_faulty(link.terms, recording, number) {
        fault is some(known) and settled_at(link, number) <= settled_at(link, known)
      }
    }
}

// Whether that's the first faulty sample from `from` on.
spec fn is_first_fault(fault: Size?, terms: Terms, recording: Recording, from: Int) -> Bool {
  from >= 0
    and (if fault is some(next) {
      from <= next < recording.size() and is_faulty(terms, recording, next)
    })
    and every number in from..(fault else recording.size()) {
      not is_faulty(terms, recording, number)
    }
}

fn Evidence.take_in(
  edit self,
  link: Link,
  recording: Recording,
  end: End,
  restraint: Restraint,
  number: Size,
) {
  require number < recording.size() <= link.terms.samples
  proved require restraint.follows(link.terms, recording.from.at(end))
  claim if (old self).covers(link, recording, end, number) {
    @covers(link, recording, end, number + 1)
  }

  if @next_fault == number {
    @next_fault = first_fault_from(link, recording, number + 1)
    if not (@past_fault is some(known) and settled_at(link, known) > settled_at(link, number)) {
      @past_fault = number
    }
  }

  // A breaker is reported at the start of its step, so the latest clue is from the step before.
  if number > 0 {
    @clue = latest_clue(link, recording, end, restraint, number - 1) else @clue
  }

  if closes(recording.from.at(end), number) { @closed_again = number }
}

fn Evidence.verdict(self, link: Link, recording: Recording, end: End, opening: Size) -> Verdict {
  require opening < recording.size() <= link.terms.samples
  claim if opens(recording.from.at(end), opening) and @covers(link, recording, end, opening + 1) {
    is_sound(link, recording, end, opening, result)
  }

  since = earliest_time(link.terms, opening, @closed_again)
  prove if @closed_again == last_closing(recording.from.at(end), opening) {
    since == looks_back_to(link.terms, recording.from.at(end), opening)
  }

  if @past_fault is some(fault) and settled_at(link, fault) >= since { return :justified(fault) }

  // Misaligned samples can show a fault before the aligned ones reach the threshold.
  if @next_fault is some(fault) and fault - opening <= link.terms.half_cycle_steps() {
    return :justified(fault)
  }

  if @clue is some(clue) and clue.time >= since { return :link(clue.number, clue.cause) }
  :unexplained
}

// How far a verdict looks back. What's over half a cycle old when the breaker closes again is done
// with.
fn earliest_time(terms: Terms, opening: Size, closed_again: Size?) -> Int {
  by_deadline = opening * terms.interval - terms.deadline
  closing = closed_again else return by_deadline
  max(by_deadline, closing * terms.interval - terms.half_cycle())
}

fn first_fault_from(link: Link, recording: Recording, from: Size) -> Size? {
  claim is_first_fault(result, link.terms, recording, from)

  for number in from..recording.size() {
    if is_faulty(link.terms, recording, number) { return number }
  }

  none
}

// The remote sample with that number misled the device at that time.
data Clue { time: Int, number: Size, cause: Cause }

// Whether the clue is the last thing that misled the device in the steps from `from` up to `until`.
// A tie goes to the later sample.
spec fn is_latest(
  clue: Clue?,
  link: Link,
  recording: Recording,
  end: End,
  from: Int,
  until: Int,
) -> Bool {
  (start, stop) = (from * link.terms.interval, until * link.terms.interval)
  (if clue is some(known) {
    misleads(link, recording, end, known.number, known.cause)
      and misled_at(link, recording, end, known.number) == known.time
      and start <= known.time < stop
  })
    and every number in 0..recording.size() {
      if misled_at(link, recording, end, number) is some(time) and start <= time < stop {
        clue is some(known) and (time, number) <= (known.time, known.number)
      }
    }
}

// Returns the last thing in the step that could have misled the device.
fn latest_clue(
  link: Link,
  recording: Recording,
  end: End,
  restraint: Restraint,
  step: Size,
) -> Clue? {
  require step < recording.size() <= link.terms.samples
  proved require restraint.follows(link.terms, recording.from.at(end))
  claim is_latest(result, link, recording, end, step, step + 1)

  due = link.from.at(end.other()).due_in(step)

  // Only the samples that are due during the step can mislead the device during it.
  prove every number in 0..recording.size() {
    if misled_at(link, recording, end, number) is some(time)
        and step * link.terms.interval <= time < (step + 1) * link.terms.interval {
      due.has(number)
    }
  }

  clues = due.filter_map(number => clue_from(link, recording, end, restraint, number))
  prove every clue in clues {
    misleads(link, recording, end, clue.number, clue.cause)
      and misled_at(link, recording, end, clue.number) == clue.time
      and step * link.terms.interval <= clue.time < (step + 1) * link.terms.interval
  }

  prove every number in due {
    if misled_at(link, recording, end, number) is some(time) {
      clues.any(clue => clue.time == time and clue.number == number)
    }
  }

  latest = clues.max_by(clue => (clue.time, clue.number))
  prove every clue in clues {
    latest is some(known) and (clue.time, clue.number) <= (known.time, known.number)
  }

  prove if latest is some(known) { clues.has(known) }
  latest
}

// When and how the remote sample with that number could have misled the device, if at all.
fn clue_from(
  link: Link,
  recording: Recording,
  end: End,
  restraint: Restraint,
  number: Size,
) -> Clue? {
  require number < recording.size() <= link.terms.samples
  proved require restraint.follows(link.terms, recording.from.at(end))
  claim result?.time == misled_at(link, recording, end, number)
  claim if result is some(clue) {
    clue.number == number and misleads(link, recording, end, number, clue.cause)
  }

  incoming = link.from.at(end.other())
  time = incoming.due_at(number)
  if incoming.fates[number] is not :arrives(_, _) {
    if recording.from.at(end)[number].amps.abs() < restraint.limit(time) { return none }
    return Clue { time, number, cause: :lost }
  }

  comparison = try compare(link, recording, end, number)
  if comparison.delay == comparison.echo or comparison.seen < restraint.limit(time) { return none }
  Clue { time, number, cause: :misaligned(comparison) }
}
