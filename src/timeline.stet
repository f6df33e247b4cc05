// Puts everything that happened in a run in order, and words it for engineers.
import ./alignment { Imbalance, Measure }
import ./faults { Fault, is_one_fault, is_rest_of_fault, sat_through }
import ./line { End, Recording }
import ./link { Link }
import ./misses { Reason, is_reason }
import ./restraint { Restraint, is_enough }
import ./ring { Fate, Way }
import ./terms { Slope, Terms }
import ./verdicts { Verdict, is_sound, opens }

pub type Event =
  | samples(from: End, fate: Fate, count: Size)  // a stretch of samples that share one fate
  | imbalance(at: End, imbalance: Imbalance)
  | fault(Fault)
  | disconnection(at: End, verdict: Verdict)
  | missed(by: End, reason: Reason)
  | undecided(by: End)

// `number` is the sample that the event begins at.
pub data Entry { number: Size, event: Event }

spec fn Entry.is_disconnection(self, end: End, number: Int) -> Bool {
  @number == number and @event is :disconnection(at, _) and at == end
}

spec fn Entry.is_miss(self, end: End) -> Bool { @event is :missed(by, _) and by == end }

// Whether the recording bears it out, if it's a verdict or a miss.
spec fn Entry.is_borne_out(self, link: Link, recording: Recording) -> Bool {
  match @event {
    :disconnection(end, verdict) => is_sound(link, recording, end, @number, verdict)
    :missed(end, reason) => sat_through(link.terms, recording, end, @number)
      and is_reason(link, recording, end, @number, reason)
    else => true
  }
}

// Whether each faulty sample that the device sat through has a miss listed for that same fault.
spec fn lists_misses(entries: [Entry], terms: Terms, recording: Recording, end: End) -> Bool {
  every number in 0..recording.size() {
    if sat_through(terms, recording, end, number) {
      any entry in entries {
        entry.is_miss(end) and is_one_fault(terms, recording, entry.number, number)
      }
    }
  }
}

pub fn build(link: Link, recording: Recording) -> List<Entry> {
  require recording.size() <= link.terms.samples

  // Every disconnection is listed once, under its own device, and none is made up.
  claim every end: End {
    every number: Size {
      result.count(entry => entry.is_disconnection(end, number))
        == if number < recording.size() and opens(recording.from.at(end), number) { 1 } else { 0 }
    }
  }

  claim every entry in result { entry.is_borne_out(link, recording) }

  // The harm: no fault that a device sat through goes unreported, or hides behind another.
  claim every end: End { lists_misses(result, link.terms, recording, end) }
  claim every index in 1..result.size { result[index - 1].number <= result[index].number }

  found = faults.find(link.terms, recording)
  var entries = causes(link, recording, found)
  entries.append(failures_to_open(link, recording, :a, found))
  entries.append(failures_to_open(link, recording, :b, found))

  // Each device's disconnections come from just one of the lists.
  prove every end: End {
    every number: Size {
      entries.count(entry => entry.is_disconnection(end, number)) == 0
    }
  }

  entries.append(disconnections(link, recording, :a))
  prove every number: Size {
    entries.count(entry => entry.is_disconnection(:b, number)) == 0
  }

  prove every number: Size {
    entries.count(entry => entry.is_disconnection(:a, number))
      == if number < recording.size() and opens(recording.from.a, number) { 1 } else { 0 }
  }

  entries.append(disconnections(link, recording, :b))
  prove every entry in entries { entry.is_borne_out(link, recording) }
  prove every end: End {
    every number: Size {
      entries.count(entry => entry.is_disconnection(end, number))
        == if number < recording.size() and opens(recording.from.at(end), number) { 1 } else { 0 }
    }
  }

  // The sort is stable, so at one instant the causes stay ahead of their effects.
  entries.sort_by_int(entry => entry.number)
  entries
}

// What the ring and the line did.
fn causes(link: Link, recording: Recording, found: [Fault]) -> List<Entry> {
  claim every entry in result {
    entry.event is :samples(_, _, _) | :imbalance(_, _) | :fault(_)
  }

  var entries = List<Entry>()
  for end in End.all {
    add_stretches(edit entries, end, link.from.at(end).fates[..recording.size()])
  }

  for end in End.all {
    for imbalance in alignment.imbalances(link, recording, end) {
      entries.push(Entry { number: imbalance.first, event: :imbalance(end, imbalance) })
    }
  }

  for fault in found {
    entries.push(Entry { number: fault.first, event: :fault(fault) })
  }

  entries
}

fn add_stretches(edit entries: List<Entry>, from: End, fates: [Fate]) {
  var first: Size = 0
  for number, fate in fates {
    if fates.get(number + 1) == fate { continue }
    entries.push(Entry { number: first, event: :samples(from, fate, number + 1 - first) })
    first = number + 1
  }
}

fn failures_to_open(link: Link, recording: Recording, end: End, found: [Fault]) -> List<Entry> {
  require recording.size() <= link.terms.samples
  spec terms = link.terms
  proved require faults.holds_every_faulty_sample(terms, recording, found)
  proved require every fault in found { is_one_fault(terms, recording, fault.first, fault.last) }
  proved require every fault in found {
    every first in fault.first..=fault.last {
      is_rest_of_fault(terms, recording, first, fault.last)
    }
  }

  claim lists_misses(result, terms, recording, end)
  claim every entry in result {
    entry.event == :undecided(end) or (entry.is_miss(end) and entry.is_borne_out(link, recording))
  }

  var entries = List<Entry>()
  restraint = Restraint.of(link.terms, recording.from.at(end))
  responses = faults.responses(link.terms, recording, end, found)
  for index, response in responses {
    invariant every earlier in 0..index {
      if responses[earlier] is :missed(number) {
        entries.any(entry => entry.number == number and entry.is_miss(end))
      }
    }

    match response {
      :opened => {}
      :missed(number) => {
        reason = misses.reason(link, recording, end, restraint, number, found[index].last)
        entries.push(Entry { number, event: :missed(end, reason) })
      }
      :undecided => entries.push(Entry { number: found[index].first, event: :undecided(end) })
    }
  }

  entries
}

fn disconnections(link: Link, recording: Recording, end: End) -> List<Entry> {
  require recording.size() <= link.terms.samples
  claim every entry in result {
    entry.event is :disconnection(at, verdict)
      and at == end
      and is_sound(link, recording, end, entry.number, verdict)
  }

  claim every number: Size {
    result.count(entry => entry.is_disconnection(end, number))
      == if number < recording.size() and opens(recording.from.at(end), number) { 1 } else { 0 }
  }

  verdicts.disconnections(link, recording, end)
    .map(each => Entry { number: each.number, event: :disconnection(end, each.verdict) })
}

// The timeline's second column. Capitals mark the outcomes among their causes.
pub table Event.label(self) -> Str {
  :samples(_, :arrives(_, _), _)   => "route"
  :samples(_, _, _)                => "loss"
  :imbalance(_, _)                 => "imbalance"
  :fault(_)                        => "fault"
  :disconnection(_, :justified(_)) => "JUSTIFIED"
  :disconnection(_, :link(_, _))   => "LINK"
  :disconnection(_, :unexplained)  => "UNEXPLAINED"
  :missed(_, _)                    => "MISSED"
  :undecided(_)                    => "UNDECIDED"
}

pub fn Entry.line(self, link: Link, recording: Recording) -> Text {
  @line_saying(link, describe(link, recording, @event))
}

// A line with this entry's time and label.
pub fn Entry.line_saying(self, link: Link, description: Str) -> Text {
  "{taken_at(link, @number).pad_start(12)}  {@event.label().pad_end(11)}  {description}\n"
}

pub fn totals_line(entries: [Entry]) -> Text {
  totals = ["JUSTIFIED", "LINK", "MISSED", "UNEXPLAINED", "UNDECIDED"].map(label => {
    "{label.lower_ascii()}={entries.count(entry => entry.event.label() == label)}"
  })

  "total {totals.join(" ")}\n"
}

fn describe(link: Link, recording: Recording, event: Event) -> Text {
  match event {
    :samples(from, fate, count) => describe_fate(link, from, fate, count)
    :imbalance(at, found) =>
      describe_imbalance(link, at, found.measure, ms(found.delay), ms(found.echo))
    :fault(fault) =>
      "aligned samples differ by up to {fault.peak} A, until {taken_at(link, fault.last)}"
    :disconnection(at, verdict) => "{at} disconnects: {describe_verdict(link, recording, verdict)}"
    :missed(by, reason) => "{by} stays closed for the whole deadline of {ms(link.terms.deadline)}; {describe_reason(reason)}"
    :undecided(by) => "{by} is still closed, but the samples end before the deadline"
  }
}

// The delays come already worded, since a brief line may give a range of them.
pub fn describe_imbalance(link: Link, at: End, measure: Measure, delay: Str, echo: Str) -> Text {
  size = match measure.false_difference {
    none => "unknown, too near a fault"
    some(amps) if not measure.reaches_threshold() => "{amps} A"
    some(amps) => "{amps} A, {describe_need(link.terms.slope, measure.needed_slope)}"
  }

  "at {at}: {delay} in, {echo} out, until {taken_at(link, measure.last)}; false difference {size}"
}

fn describe_need(slope: Slope, needed: Slope?) -> Text {
  effect = if is_enough(slope, needed) { "restrained" } else { "enough to disconnect" }
  cure = if needed is some(least) { "needs a slope of {least}%" } else { "no slope restrains it" }
  "{effect}; {cure}"
}

fn describe_fate(link: Link, from: End, fate: Fate, count: Size) -> Text {
  match fate {
    :arrives(way, delay) => describe_route(from, way, count, ms(delay))
    :dropped => "{describe_samples(from, count)} dropped"
    :cut_off(way, index) => {
      fiber = link.ring.at(from).fibers(way)[index]
      "{describe_samples(from, count)} lost on {way}, cut from {fiber.from} to {fiber.to}"
    }
  }
}

pub fn describe_route(from: End, way: Way, count: Size, delay: Str) -> Text {
  "{describe_samples(from, count)} by {way}, delay {delay}"
}

fn describe_samples(from: End, count: Size) -> Text {
  "{from} to {from.other()}: {count.with_noun("sample", "samples")}"
}

fn describe_verdict(link: Link, recording: Recording, verdict: Verdict) -> Text {
  match verdict {
    :justified(number) => "aligned samples differed by {recording.aligned_difference(number)} A at {taken_at(link, number)}"
    :link(number, :misaligned(comparison)) => {
      truth = "aligned, they differ by {recording.aligned_difference(number)} A"
      "misaligned samples differed by {comparison.seen} A at {taken_at(link, number)}; {truth}"
    }
    :link(number, :lost) =>
      "the line was healthy, but the remote sample of {taken_at(link, number)} was lost"
    :unexplained => "neither the line nor the link gave it a reason"
  }
}

table describe_reason(reason: Reason) -> Str {
  :slope        => "the slope restrained it"
  :lost_or_late => "the samples were lost or late"
  :timing       => "the link's timing hid the fault"
  :device       => "suspect the device"
}

fn taken_at(link: Link, number: Size) -> Text { ms(number * link.terms.interval) }
pub fn ms(micros: Size) -> Text { "{micros / 1000}.{(micros % 1000).zero_pad(3)}ms" }
