// The terms of a run, which the script sets and the relay tells both devices.
// Times are in microseconds, and sample number n is taken at n * interval.

pub const max_samples = 250_000

pub type Hertz = Int where 1 <= it <= 1000
pub type Interval = Int where 1 <= it <= 1_000_000
pub type SampleCount = Int where 1 <= it <= max_samples
pub type SampleNumber = Int where 0 <= it < max_samples
pub type Threshold = Int where 1 <= it <= 2_000_000
pub type Slope = Int where 0 <= it <= 100
pub type Time = Int where 0 <= it <= max_samples * 1_000_000

pub data Terms {
  frequency: Hertz,
  interval: Interval,
  samples: SampleCount,
  threshold: Threshold,  // A difference of this many amps, or more, is a fault.
  deadline: Time,        // How long a device may take to act on a sample.
  slope: Slope,          // A device raises its limit to this percentage of its current.
}

// The length of one cycle of the line's current.
pub fn Terms.cycle(self) -> Int {
  claim every micros: Int { (micros <= result) == (micros * @frequency <= 1_000_000) }

  1_000_000 / @frequency
}

pub fn Terms.half_cycle(self) -> Int {
  claim every micros: Int { (micros <= result) == (2 * micros * @frequency <= 1_000_000) }

  500_000 / @frequency
}

// The most intervals that fit in a cycle.
pub fn Terms.cycle_steps(self) -> Int {
  claim every steps: Int {
    (steps <= result) == (steps * @interval * @frequency <= 1_000_000)
  }

  1_000_000 / (@interval * @frequency)
}

// The most intervals that fit in half a cycle.
pub fn Terms.half_cycle_steps(self) -> Int {
  claim every steps: Int {
    (steps <= result) == (2 * steps * @interval * @frequency <= 1_000_000)
  }

  1_000_000 / (2 * @interval * @frequency)
}
