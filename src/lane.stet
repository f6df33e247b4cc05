// What the ring does to all of one device's samples. None of it depends on their values, so it's
// worked out before the run. Step n lasts from when sample n is taken until the next one is.
import ./ring { Direction, Fate }
import ./terms { Interval, SampleCount }

// `due` has, for each step, the numbers of the samples that arrive during it.
pub type Lane {
  pub readonly interval: Interval,
  pub readonly fates: List<Fate>,
  due: List<List<Size>>,
}
  claim @due.size == @fates.size
  claim lists_arrivals(@due, @fates, @interval)

pub spec fn is_due(fates: [Fate], interval: Interval, number: Int, step: Int) -> Bool {
  0 <= number < fates.size
    and fates[number] is :arrives(_, delay)
    and step == number + delay / interval
}

spec fn lists_arrivals(due: [List<Size>], fates: [Fate], interval: Interval) -> Bool {
  every step in 0..due.size {
    every number: Int {
      due[step].count(each => each == number)
        == if is_due(fates, interval, number, step) { 1 } else { 0 }
    }
  }
}

pub fn Lane.new(direction: Direction, interval: Interval, samples: SampleCount) -> Lane {
  claim result.interval == interval and result.fates.size == samples
  claim every number in 0..samples { result.fates[number] == direction.fate(number * interval) }

  var fates = List<Fate>(), due = List.filled(samples, List<Size>())
  for number in 0..samples {
    invariant fates.size == number and due.size == samples

    fate = direction.fate(number * interval)
    fates.push(fate)

    // A sample that's still on the ring when the run ends is never due.
    if fate is :arrives(_, delay) and number + delay / interval < samples {
      due[number + delay / interval].push(number)
    }
  }

  Lane { interval, fates, due }
}

// When the sample with that number arrives, if it does so before the step begins.
pub spec fn Lane.heard_at(self, number: Int, step: Int) -> Int? {
  if 0 <= number < @fates.size
      and @fates[number] is :arrives(_, delay)
      and number * @interval + delay < step * @interval {
    number * @interval + delay
  } else {
    none
  }
}

pub data Arrival { number: Size, delay: Size, time: Int }

// Returns the samples that arrive during the step, in the order that they do.
pub fn Lane.arrivals(self, step: Size) -> List<Arrival> {
  require step < @fates.size
  claim every number: Int {
    result.count(arrival => arrival.number == number)
      == if is_due(@fates, @interval, number, step) { 1 } else { 0 }
  }

  claim every arrival in result {
    arrival.number <= step
      and @fates[arrival.number] is :arrives(_, delay)
      and arrival.delay == delay
      and arrival.time == arrival.number * @interval + delay
      and step * @interval <= arrival.time < (step + 1) * @interval
  }

  claim every i in 0..result.size {
    every j in i..result.size { result[i].time <= result[j].time }
  }

  arrivals = @due[step].map(number => @arrival(number))
  prove every number: Int {
    arrivals.count(arrival => arrival.number == number) == @due[step].count(each => each == number)
  }

  arrivals.sorted_by(arrival => arrival.time)
}

fn Lane.arrival(self, number: Size) -> Arrival {
  :arrives(_, delay) = @fates[number] else panic("a sample that's due isn't lost")
  Arrival { number, delay, time: number * @interval + delay }
}
