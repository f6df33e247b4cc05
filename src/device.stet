// A simulated protection device. It plays a sine wave, and opens its breaker when its own current
// and the remote one differ by its limit. The wave goes on whatever the breaker does.
import math { tau }
import ./alignment { assumed_time, current_at }
import ./line { Amps, Breaker, End, Sample }
import ./link { Delivery }
import ./restraint { Restraint }
import ./terms { Terms }

// How a device knows when a remote sample was taken: from half of the round trip, or exactly.
pub type Timing = echo | gps

// A current that this end feeds into a fault, on top of the load. `amps` is its peak.
pub data Infeed { start: Duration, length: Duration, amps: Amps }

// `load` is the peak of the current that flows from a to b.
pub data Setup { end: End, load: Amps, infeeds: List<Infeed>, timing: Timing }

pub type Device {
  setup: Setup,
  terms: Terms,
  restraint: Restraint,
  taken: List<Sample> = [],
  last_alarm: Size? = none,
}

// No sample would show such a fault, so the run would look clean.
pub data LateFault { start: Duration, last_sample: Duration }

pub fn Device.new(take setup: Setup, terms: Terms) -> Device {
  last_sample = (terms.samples - 1) * terms.interval * 1us
  for infeed in setup.infeeds {
    if infeed.start > last_sample { fail LateFault { start: infeed.start, last_sample } }
  }

  Device { setup, terms, restraint: Restraint(terms) }
}

pub data TooMuchCurrent {}

// Takes the next sample. Its breaker reflects what was `received` since the one before.
pub fn Device.take_sample(edit self, received: [Delivery]) -> Sample {
  number = @taken.size

  // The new current is kept first, since a remote sample may have to be matched against it.
  @taken.push(Sample { amps: @current(number * @terms.interval), breaker: :closed })
  @restraint.add(@taken[number].amps)
  if received.any(delivery => @is_alarming(delivery)) { @last_alarm = number }
  @taken[number].breaker = @breaker(number)
  @taken[number]
}

fn Device.current(self, time: Int) -> Amps {
  now = time * 1us
  load = if @setup.end is :a { @setup.load } else { -@setup.load }
  infeed = @setup.infeeds
    .filter(each => each.start <= now < each.start + each.length)
    .sum(each => each.amps)
  peak = Amps.of(load + infeed) else fail TooMuchCurrent {}
  wave = (tau * F64(time * @terms.frequency % 1_000_000) / 1.0e6).sin()
  Amps((F64(peak) * wave).round().to_int() else panic("a sine is finite"))
}

fn Device.is_alarming(self, remote: Delivery) -> Bool {
  time = match @setup.timing {
    :gps => remote.number * @terms.interval
    :echo => assumed_time(remote.arrived, remote.round_trip else return false)
  }

  current_at(@taken, @terms.interval, time) is some(own)
    and (own + remote.amps).abs() >= @restraint.limit(remote.arrived)
}

// It closes again after a quiet cycle, so that one run can test it many times.
fn Device.breaker(self, number: Size) -> Breaker {
  if @last_alarm is some(alarm) and (number - alarm) * @terms.interval <= @terms.cycle() {
    :open
  } else {
    :closed
  }
}
