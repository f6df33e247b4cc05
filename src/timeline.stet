// Puts everything that happened in a run in order, and words it for engineers.
import ./alignment { Imbalance }
import ./faults { Fault }
import ./line { End, Recording }
import ./link { Link }
import ./ring { Fate }
import ./verdicts { Verdict }

pub type Event =
  | samples(from: End, fate: Fate, count: Size)  // a stretch of samples that share one fate
  | imbalance(at: End, imbalance: Imbalance)
  | fault(Fault)
  | disconnection(at: End, verdict: Verdict)
  | missed(by: End)
  | undecided(by: End)

// `number` is the sample that the event begins at.
pub data Entry { number: Size, event: Event }

pub fn build(link: Link, recording: Recording) -> List<Entry> {
  var entries = List<Entry>()
  for end in End.all {
    add_stretches(edit entries, end, link.from.at(end).fates[..recording.size()])
  }

  for end in End.all {
    for imbalance in alignment.imbalances(link, recording, end) {
      entries.push(Entry { number: imbalance.first, event: :imbalance(end, imbalance) })
    }
  }

  add_faults(edit entries, link, recording)
  for end in End.all {
    for each in verdicts.disconnections(link, recording, end) {
      entries.push(Entry { number: each.number, event: :disconnection(end, each.verdict) })
    }
  }

  // The sort is stable, so at one instant the causes stay ahead of their effects.
  entries.sort_by_int(entry => entry.number)
  entries
}

fn add_stretches(edit entries: List<Entry>, from: End, fates: [Fate]) {
  var first: Size = 0
  for number, fate in fates {
    if fates.get(number + 1) == fate { continue }
    entries.push(Entry { number: first, event: :samples(from, fate, number + 1 - first) })
    first = number + 1
  }
}

fn add_faults(edit entries: List<Entry>, link: Link, recording: Recording) {
  found = faults.find(link.terms, recording)
  for fault in found {
    entries.push(Entry { number: fault.first, event: :fault(fault) })
  }

  for end in End.all {
    for index, response in faults.responses(link.terms, recording, end, found) {
      match response {
        :opened => {}
        :missed(number) => entries.push(Entry { number, event: :missed(end) })
        :undecided => entries.push(Entry { number: found[index].first, event: :undecided(end) })
      }
    }
  }
}

// The timeline's second column. Capitals mark the outcomes among their causes.
pub table Event.label(self) -> Str {
  :samples(_, :arrives(_, _), _)   => "route"
  :samples(_, _, _)                => "loss"
  :imbalance(_, _)                 => "imbalance"
  :fault(_)                        => "fault"
  :disconnection(_, :justified(_)) => "JUSTIFIED"
  :disconnection(_, :link(_))      => "LINK"
  :disconnection(_, :unexplained)  => "UNEXPLAINED"
  :missed(_)                       => "MISSED"
  :undecided(_)                    => "UNDECIDED"
}

pub fn Entry.line(self, link: Link, recording: Recording) -> Text {
  "{taken_at(link, @number).pad_start(12)}  {@event.label().pad_end(11)}  {describe(link, recording, @event)}\n"
}

pub fn totals_line(entries: [Entry]) -> Text {
  totals = ["JUSTIFIED", "LINK", "MISSED", "UNEXPLAINED", "UNDECIDED"].map(label => {
    "{label.lower_ascii()}={entries.count(entry => entry.event.label() == label)}"
  })

  "total {totals.join(" ")}\n"
}

fn describe(link: Link, recording: Recording, event: Event) -> Text {
  match event {
    :samples(from, fate, count) =>
      "{from} to {from.other()}: {describe_fate(link, from, fate, count)}"
    :imbalance(at, found) => {
      delays = "{ms(found.delay)} in, {ms(found.echo)} out, until {taken_at(link, found.last)}"
      warning = if found.false_difference >= link.terms.threshold {
        ", enough to disconnect"
      } else {
        ""
      }

      "at {at}: {delays}; false difference {found.false_difference} A{warning}"
    }
    :fault(fault) =>
      "aligned samples differ by up to {fault.peak} A, until {taken_at(link, fault.last)}"
    :disconnection(at, verdict) => "{at} disconnects: {describe_verdict(link, recording, verdict)}"
    :missed(by) => "{by} stays closed for the whole deadline of {ms(link.terms.deadline)}"
    :undecided(by) => "{by} is still closed, but the samples end before the deadline"
  }
}

fn describe_fate(link: Link, from: End, fate: Fate, count: Size) -> Text {
  samples = count.with_noun("sample", "samples")
  match fate {
    :arrives(way, delay) => "{samples} by {way}, delay {ms(delay)}"
    :dropped => "{samples} dropped"
    :cut_off(way, index) => {
      fiber = link.ring.at(from).fibers(way)[index]
      "{samples} lost on {way}, cut from {fiber.from} to {fiber.to}"
    }
  }
}

fn describe_verdict(link: Link, recording: Recording, verdict: Verdict) -> Text {
  match verdict {
    :justified(number) => "aligned samples differed by {recording.aligned_difference(number)} A at {taken_at(link, number)}"
    :link(:misaligned(number, comparison)) => {
      truth = "aligned, they differ by {recording.aligned_difference(number)} A"
      "misaligned samples differed by {comparison.seen} A at {taken_at(link, number)}; {truth}"
    }
    :link(:lost(number)) =>
      "the line was healthy, but the remote sample of {taken_at(link, number)} was lost"
    :unexplained => "neither the line nor the link gave it a reason"
  }
}

fn taken_at(link: Link, number: Size) -> Text { ms(number * link.terms.interval) }
fn ms(micros: Size) -> Text { "{micros / 1000}.{(micros % 1000).zero_pad(3)}ms" }
