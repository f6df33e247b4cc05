// Puts everything that happened in a run in order.
import ./alignment { Imbalance }
import ./faults { Fault, is_one_fault, is_rest_of_fault, sat_through }
import ./line { End, Recording }
import ./link { Link }
import ./misses { Reason, is_reason }
import ./restraint { Restraint }
import ./ring { Fate }
import ./terms { Terms }
import ./verdicts { Verdict, is_sound, opens }

pub type Event =
  | samples(from: End, fate: Fate, count: Size)  // a stretch of samples that share one fate
  | imbalance(at: End, imbalance: Imbalance)
  | fault(Fault)
  | disconnection(at: End, verdict: Verdict)
  | missed(by: End, reason: Reason)
  | undecided(by: End)

// `number` is the sample that the event begins at.
pub data Entry { number: Size, event: Event }

spec fn Entry.is_disconnection(self, end: End, number: Int) -> Bool {
  @number == number and @event is :disconnection(at, _) and at == end
}

spec fn Entry.is_miss(self, end: End) -> Bool { @event is :missed(by, _) and by == end }

// Whether the recording bears it out, if it's a verdict or a miss.
spec fn Entry.is_borne_out(self, link: Link, recording: Recording) -> Bool {
  match @event {
    :disconnection(end, verdict) => is_sound(link, recording, end, @number, verdict)
    :missed(end, reason) => sat_through(link.terms, recording, end, @number)
      and is_reason(link, recording, end, @number, reason)
    else => true
  }
}

// Whether each faulty sample that the device sat through has a miss listed for that same fault.
spec fn lists_misses(entries: [Entry], terms: Terms, recording: Recording, end: End) -> Bool {
  every number in 0..recording.size() {
    if sat_through(terms, recording, end, number) {
      any entry in entries {
        entry.is_miss(end) and is_one_fault(terms, recording, entry.number, number)
      }
    }
  }
}

pub fn build(link: Link, recording: Recording) -> List<Entry> {
  require recording.size() <= link.terms.samples

  // Every disconnection is listed once, under its own device, and none is made up.
  claim every end: End {
    every number: Size {
      result.count(entry => entry.is_disconnection(end, number))
        == if number < recording.size() and opens(recording.from.at(end), number) { 1 } else { 0 }
    }
  }

  claim every entry in result { entry.is_borne_out(link, recording) }

  // The harm: no fault that a device sat through goes unreported, or hides behind another.
  claim every end: End { lists_misses(result, link.terms, recording, end) }
  claim every index in 1..result.size { result[index - 1].number <= result[index].number }

  found = faults.find(link.terms, recording)
  var entries = causes(link, recording, found)
  entries.append(failures_to_open(link, recording, :a, found))
  entries.append(failures_to_open(link, recording, :b, found))

  // Each device's disconnections come from just one of the lists.
  prove every end: End {
    every number: Size {
      entries.count(entry => entry.is_disconnection(end, number)) == 0
    }
  }

  entries.append(disconnections(link, recording, :a))
  entries.append(disconnections(link, recording, :b))
  prove every entry in entries { entry.is_borne_out(link, recording) }
  prove every end: End {
    every number: Size {
      entries.count(entry => entry.is_disconnection(end, number))
        == if number < recording.size() and opens(recording.from.at(end), number) { 1 } else { 0 }
    }
  }

  // The sort is stable, so at one instant the causes stay ahead of their effects.
  entries.sort_by_int(entry => entry.number)
  entries
}

// What the ring and the line did.
fn causes(link: Link, recording: Recording, found: [Fault]) -> List<Entry> {
  claim every entry in result {
    entry.event is :samples(_, _, _) | :imbalance(_, _) | :fault(_)
  }

  var entries = List<Entry>()
  for end in End.all {
    add_stretches(edit entries, end, link.from.at(end).fates[..recording.size()])
  }

  for end in End.all {
    for imbalance in alignment.imbalances(link, recording, end) {
      entries.push(Entry { number: imbalance.first, event: :imbalance(end, imbalance) })
    }
  }

  for fault in found {
    entries.push(Entry { number: fault.first, event: :fault(fault) })
  }

  entries
}

fn add_stretches(edit entries: List<Entry>, from: End, fates: [Fate]) {
  var first: Size = 0
  for number, fate in fates {
    if fates.get(number + 1) == fate { continue }
    entries.push(Entry { number: first, event: :samples(from, fate, number + 1 - first) })
    first = number + 1
  }
}

fn failures_to_open(link: Link, recording: Recording, end: End, found: [Fault]) -> List<Entry> {
  require recording.size() <= link.terms.samples
  spec terms = link.terms
  proved require faults.holds_every_faulty_sample(terms, recording, found)
  proved require every fault in found { is_one_fault(terms, recording, fault.first, fault.last) }
  proved require every fault in found {
    every first in fault.first..=fault.last {
      is_rest_of_fault(terms, recording, first, fault.last)
    }
  }

  claim lists_misses(result, terms, recording, end)
  claim every entry in result {
    entry.event == :undecided(end) or (entry.is_miss(end) and entry.is_borne_out(link, recording))
  }

  var entries = List<Entry>()
  restraint = Restraint.of(link.terms, recording.from.at(end))
  responses = faults.responses(link.terms, recording, end, found)
  for index, response in responses {
    invariant every earlier in 0..index {
      if responses[earlier] is :missed(number) {
        entries.any(entry => entry.number == number and entry.is_miss(end))
      }
    }

    match response {
      :opened => {}
      :missed(number) => {
        reason = misses.reason(link, recording, end, restraint, number, found[index].last)
        entries.push(Entry { number, event: :missed(end, reason) })
      }
      :undecided => entries.push(Entry { number: found[index].first, event: :undecided(end) })
    }
  }

  entries
}

fn disconnections(link: Link, recording: Recording, end: End) -> List<Entry> {
  require recording.size() <= link.terms.samples
  claim every entry in result {
    entry.event is :disconnection(at, verdict)
      and at == end
      and is_sound(link, recording, end, entry.number, verdict)
  }

  claim every number: Size {
    result.count(entry => entry.is_disconnection(end, number))
      == if number < recording.size() and opens(recording.from.at(end), number) { 1 } else { 0 }
  }

  verdicts.disconnections(link, recording, end)
    .map(each => Entry { number: each.number, event: :disconnection(end, each.verdict) })
}
