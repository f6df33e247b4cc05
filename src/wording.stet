// Words the timeline's entries for engineers.
import ./alignment { Measure }
import ./line { End, Recording }
import ./link { Link }
import ./misses { Reason }
import ./restraint { is_enough }
import ./ring { Fate, Way }
import ./terms { Slope }
import ./timeline { Entry, Event }
import ./verdicts { Verdict }

// The label is a line's second column. Capitals mark the outcomes among their causes.
pub table Kind | label: Str {
  route        | "route"
  loss         | "loss"
  imbalance    | "imbalance"
  fault        | "fault"
  justified    | "JUSTIFIED"
  link         | "LINK"
  missed       | "MISSED"
  unexplained  | "UNEXPLAINED"
  undecided    | "UNDECIDED"
}

// The kinds that the last line counts, in its order.
const outcomes: List<Kind> = [:justified, :link, :missed, :unexplained, :undecided]

pub table kind_of(event: Event) -> Kind {
  :samples(_, :arrives(_, _), _)   => :route
  :samples(_, _, _)                => :loss
  :imbalance(_, _)                 => :imbalance
  :fault(_)                        => :fault
  :disconnection(_, :justified(_)) => :justified
  :disconnection(_, :link(_, _))   => :link
  :disconnection(_, :unexplained)  => :unexplained
  :missed(_, _)                    => :missed
  :undecided(_)                    => :undecided
}

pub fn line_for(link: Link, recording: Recording, entry: Entry) -> Text {
  line_saying(link, entry, describe(link, recording, entry.event))
}

// A line with that entry's time and label.
pub fn line_saying(link: Link, entry: Entry, description: Str) -> Text {
  label = kind_of(entry.event).label
  "{taken_at(link, entry.number).pad_start(12)}  {label.pad_end(11)}  {description}\n"
}

pub fn totals_line(entries: [Entry]) -> Text {
  totals = outcomes.map(kind => "{kind}={entries.count(entry => kind_of(entry.event) == kind)}")
  "total {totals.join(" ")}\n"
}

fn describe(link: Link, recording: Recording, event: Event) -> Text {
  match event {
    :samples(from, fate, count) => describe_fate(link, from, fate, count)
    :imbalance(at, found) =>
      describe_imbalance(link, at, found.measure, ms(found.delay), ms(found.echo))
    :fault(fault) =>
      "aligned samples differ by up to {fault.peak} A, until {taken_at(link, fault.last)}"
    :disconnection(at, verdict) => "{at} disconnects: {describe_verdict(link, recording, verdict)}"
    :missed(by, reason) => "{by} stays closed for the whole deadline of {ms(link.terms.deadline)}; {describe_reason(reason)}"
    :undecided(by) => "{by} is still closed, but the samples end before the deadline"
  }
}

// The delays come already worded, since a brief line may give a range of them.
pub fn describe_imbalance(link: Link, at: End, measure: Measure, delay: Str, echo: Str) -> Text {
  size = match measure.false_difference {
    none => "unknown, too near a fault"
    some(amps) if not measure.reaches_threshold() => "{amps} A"
    some(amps) => "{amps} A, {describe_need(link.terms.slope, measure.needed_slope)}"
  }

  "at {at}: {delay} in, {echo} out, until {taken_at(link, measure.last)}; false difference {size}"
}

fn describe_need(slope: Slope, needed: Slope?) -> Text {
  effect = if is_enough(slope, needed) { "restrained" } else { "enough to disconnect" }
  cure = if needed is some(least) { "needs a slope of {least}%" } else { "no slope restrains it" }
  "{effect}; {cure}"
}

fn describe_fate(link: Link, from: End, fate: Fate, count: Size) -> Text {
  match fate {
    :arrives(way, delay) => describe_route(from, way, count, ms(delay))
    :dropped => "{describe_samples(from, count)} dropped"
    :cut_off(way, index) => {
      fiber = link.ring.at(from).fibers(way)[index]
      "{describe_samples(from, count)} lost on {way}, cut from {fiber.from} to {fiber.to}"
    }
  }
}

pub fn describe_route(from: End, way: Way, count: Size, delay: Str) -> Text {
  "{describe_samples(from, count)} by {way}, delay {delay}"
}

fn describe_samples(from: End, count: Size) -> Text {
  "{from} to {from.other()}: {count.with_noun("sample", "samples")}"
}

fn describe_verdict(link: Link, recording: Recording, verdict: Verdict) -> Text {
  match verdict {
    :justified(number) => "aligned samples differed by {recording.aligned_difference(number)} A at {taken_at(link, number)}"
    :link(number, :misaligned(comparison)) => {
      truth = "aligned, they differ by {recording.aligned_difference(number)} A"
      "misaligned samples differed by {comparison.seen} A at {taken_at(link, number)}; {truth}"
    }
    :link(number, :lost) =>
      "the line was healthy, but the remote sample of {taken_at(link, number)} was lost"
    :unexplained => "neither the line nor the link gave it a reason"
  }
}

table describe_reason(reason: Reason) -> Str {
  :slope        => "the slope restrained it"
  :lost_or_late => "the samples were lost or late"
  :timing       => "the link's timing hid the fault"
  :device       => "suspect the device"
}

fn taken_at(link: Link, number: Size) -> Text { ms(number * link.terms.interval) }
pub fn ms(micros: Size) -> Text { "{micros / 1000}.{(micros % 1000).zero_pad(3)}ms" }
