// What the ring does to all of one device's samples. None of it depends on their values, so it's
// worked out before the run. Step n lasts from when sample n is taken until the next one is.
import ./ring { Direction, Fate }
import ./terms { Interval, SampleCount }

// `delays` has how long each sample takes, or would have taken if it's lost. That's no part of a
// lost one's fate, since the timeline has a line for each change of fate.
// `due` has, for each step, the numbers of the samples that are due during it, lost or not.
pub type Lane {
  pub readonly interval: Interval,
  pub readonly fates: List<Fate>,
  pub readonly delays: List<Size>,
  due: List<List<Size>>,
}
  claim @due.size == @fates.size and @delays.size == @fates.size
  claim every number, fate in @fates {
    if fate is :arrives(_, delay) { delay == @delays[number] }
  }

  claim lists_due(@due, @delays, @interval)

spec fn is_due(delays: [Size], interval: Interval, number: Int, step: Int) -> Bool {
  0 <= number < delays.size and step == number + delays[number] / interval
}

pub spec fn arrives_in(fates: [Fate], interval: Interval, number: Int, step: Int) -> Bool {
  0 <= number < fates.size
    and fates[number] is :arrives(_, delay)
    and step == number + delay / interval
}

spec fn lists_due(due: [List<Size>], delays: [Size], interval: Interval) -> Bool {
  every step in 0..due.size {
    every number: Int {
      due[step].count(each => each == number)
        == if is_due(delays, interval, number, step) { 1 } else { 0 }
    }
  }
}

// Whether each sample is due when that direction's fibers make it so.
pub spec fn Lane.follows(self, direction: Direction) -> Bool {
  every number, delay in @delays {
    number * @interval + delay == direction.due_at(number * @interval)
  }
}

pub fn Lane.new(direction: Direction, interval: Interval, samples: SampleCount) -> Lane {
  claim result.interval == interval and result.fates.size == samples
  claim every number in 0..samples { result.fates[number] == direction.fate(number * interval) }
  claim result.follows(direction)

  var fates = List<Fate>(), delays = List<Size>(), due = List.filled(samples, List<Size>())
  for number in 0..samples {
    invariant fates.size == number and delays.size == number and due.size == samples

    fate = direction.fate(number * interval)
    delay = if fate is :arrives(_, taken) { taken } else { direction.delay(number * interval) }
    fates.push(fate)
    delays.push(delay)

    // A sample that's still on the ring when the run ends isn't due in any step.
    if number + delay / interval < samples { due[number + delay / interval].push(number) }
  }

  Lane { interval, fates, delays, due }
}

// When the sample with that number arrives, or would have if it's lost.
pub fn Lane.due_at(self, number: Size) -> Int {
  require number < @fates.size

  number * @interval + @delays[number]
}

// Returns the numbers of the samples that are due during the step, lost or not.
pub fn Lane.due_in(self, step: Size) -> [Size] {
  require step < @fates.size
  claim every number: Size {
    result.has(number)
      == (number <= step and step * @interval <= @due_at(number) < (step + 1) * @interval)
  }

  @due[step]
}

// When the sample with that number arrives, if it does so before the step begins.
pub spec fn Lane.heard_at(self, number: Int, step: Int) -> Int? {
  if 0 <= number < @fates.size
      and @fates[number] is :arrives(_, delay)
      and number * @interval + delay < step * @interval {
    number * @interval + delay
  } else {
    none
  }
}

pub data Arrival { number: Size, delay: Size, time: Int }

// Returns the samples that arrive during the step, in the order that they do.
pub fn Lane.arrivals(self, step: Size) -> List<Arrival> {
  require step < @fates.size
  claim every number: Int {
    result.count(arrival => arrival.number == number)
      == if arrives_in(@fates, @interval, number, step) { 1 } else { 0 }
  }

  claim every arrival in result {
    arrival.number <= step
      and @fates[arrival.number] is :arrives(_, delay)
      and arrival.delay == delay
      and arrival.time == arrival.number * @interval + delay
      and step * @interval <= arrival.time < (step + 1) * @interval
  }

  claim every i in 0..result.size {
    every j in i..result.size { result[i].time <= result[j].time }
  }

  arriving = @due[step].filter(number => @fates[number] is :arrives(_, _))
  arrivals = arriving.map(number => @arrival(number))
  prove every number: Int {
    arrivals.count(arrival => arrival.number == number) == arriving.count(each => each == number)
  }

  arrivals.sorted_by(arrival => arrival.time)
}

fn Lane.arrival(self, number: Size) -> Arrival {
  :arrives(_, delay) = @fates[number] else panic("it isn't lost")
  Arrival { number, delay, time: number * @interval + delay }
}
