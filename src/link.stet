// Both directions of the ring, as the devices see them.
import ./lane { Lane, arrives_in }
import ./line { Amps, Both, End }
import ./ring { Direction }
import ./script { Script }
import ./terms { Terms }

// `echoes.a[n]` is the delay of the last sample to have reached a when it takes sample n.
pub type Link {
  pub readonly terms: Terms,
  pub readonly ring: Both<Direction>,
  pub readonly from: Both<Lane>,
  echoes: Both<List<Size?>>,
}
  claim every end: End {
    @from.at(end).interval == @terms.interval and @from.at(end).fates.size == @terms.samples
  }

  claim @from.a.follows(@ring.a) and @from.b.follows(@ring.b)
  claim lists_echoes(@echoes.a, @from.b) and lists_echoes(@echoes.b, @from.a)

// Whether that's the delay of the last sample to arrive before the step, or none if none has.
pub spec fn is_echo(echo: Size?, incoming: Lane, step: Int) -> Bool {
  if echo is some(delay) {
    any number in 0..step { is_last_heard(incoming, number, delay, step) }
  } else {
    every number in 0..step { incoming.heard_at(number, step) is none }
  }
}

spec fn is_last_heard(incoming: Lane, number: Int, delay: Int, step: Int) -> Bool {
  incoming.heard_at(number, step) is some(time)
    and time == number * incoming.interval + delay
    and every other in 0..step { (incoming.heard_at(other, step) else 0) <= time }
}

spec fn lists_echoes(echoes: [Size?], incoming: Lane) -> Bool {
  echoes.size == incoming.fates.size
    and every step in 0..echoes.size { is_echo(echoes[step], incoming, step) }
}

pub fn Link.new(script: Script) -> Link {
  claim result.terms == script.terms and identical(result.ring, script.from)
  claim every end: End {
    every number in 0..script.terms.samples {
      result.from.at(end).fates[number] == script.from.at(end).fate(number * script.terms.interval)
    }
  }

  terms = script.terms
  from = Both {
    a: Lane(script.from.a, terms.interval, terms.samples),
    b: Lane(script.from.b, terms.interval, terms.samples),
  }

  echoes = Both { a: latest_delays(from.b), b: latest_delays(from.a) }
  Link { terms, ring: script.from, from, echoes }
}

fn latest_delays(incoming: Lane) -> List<Size?> {
  claim lists_echoes(result, incoming)

  var delays = List<Size?>(), latest: Size? = none
  for step in 0..incoming.fates.size {
    invariant delays.size == step and is_echo(latest, incoming, step)

    delays.push(latest)
    arrivals = incoming.arrivals(step)

    // The samples that are newly heard by the next step are exactly this step's arrivals.
    prove every number in 0..=step {
      incoming.heard_at(number, step + 1) == incoming.heard_at(number, step)
        or arrives_in(incoming.fates, incoming.interval, number, step)
    }

    prove every number in 0..=step {
      if arrives_in(incoming.fates, incoming.interval, number, step) {
        arrivals.any(arrival => arrival.number == number)
      }
    }

    if arrivals.last() is some(arrival) {
      prove is_last_heard(incoming, arrival.number, arrival.delay, step + 1)
      latest = arrival.delay
    }
  }

  delays
}

// When the sender's sample with that number is due, by the script's own fibers.
pub spec fn Link.due_at(self, sender: End, number: Int) -> Int {
  @ring.at(sender).due_at(number * @terms.interval)
}

// The delay of the sample that the sender's one echoes, which is the other half of the round trip.
// It's none until the sender has heard from the other end.
pub fn Link.echo(self, sender: End, number: Size) -> Size? {
  require number < @terms.samples
  claim is_echo(result, @from.at(sender.other()), number)

  @echoes.at(sender)[number]
}

// A device can time the round trip by an echo, but can't tell how it splits between the directions.
pub data Delivery { number: Size, amps: Amps, arrived: Int, round_trip: Size? }

// Returns what reaches the other end during the step. `sent` has the sender's samples so far.
pub fn Link.deliveries(self, sender: End, step: Size, sent: [Amps]) -> List<Delivery> {
  require step < @terms.samples and step < sent.size
  spec fates = @from.at(sender).fates

  // Values are never changed, and no sample comes from the future.
  claim every delivery in result {
    delivery.number <= step and delivery.amps == sent[delivery.number]
  }

  // Each sample is delivered once, in the step that it's due in, and a lost one never is.
  claim every number: Int {
    result.count(delivery => delivery.number == number)
      == if arrives_in(fates, @terms.interval, number, step) { 1 } else { 0 }
  }

  claim every delivery in result {
    fates[delivery.number] is :arrives(_, delay)
      and delivery.arrived == delivery.number * @terms.interval + delay
      and step * @terms.interval <= delivery.arrived < (step + 1) * @terms.interval
  }

  // The round trip is the sample's delay, plus that of the last one to have reached its sender.
  claim every delivery in result {
    fates[delivery.number] is :arrives(_, delay)
      and delivery.round_trip == @echo(sender, delivery.number).map(echo => delay + echo)
  }

  @from.at(sender).arrivals(step).map(arrival => Delivery {
    number: arrival.number,
    amps: sent[arrival.number],
    arrived: arrival.time,
    round_trip: @echo(sender, arrival.number).map(echo => arrival.delay + echo),
  })
}
