import ./fixtures { link_with }
import ./link { Link }
import ./playing { infeed, play, with_outside_fault }
import ./reading { disconnections_in, outcomes_in, plain_timeline }
import ./terms { Hertz }

fn outcomes(link: Link, load: Amps, faults: [Infeed], timing: Timing) -> List<Text> {
  outcomes_in(plain_timeline(link, play(link, faults, load: load, timing: timing)))
}

const fault: Infeed = Infeed { start: 100ms, length: 30ms, amps: 4000 }

test "an imbalance fools devices that time by echo, but not those that time by GPS" {
  link = link_with("at 50ms reroute b backup")
  expect outcomes(link, 1000, [], :echo) == ["LINK", "LINK"]
  expect outcomes(link, 1000, [], :gps) == []
  expect outcomes(link, 300, [], :echo) == []
}

test "both devices clear a fault, unless one of them can't hear the other" {
  timing = each(Timing.all)
  expect outcomes(link_with(""), 1000, [fault], timing) == ["JUSTIFIED", "JUSTIFIED"]
  expect outcomes(link_with("at 90ms cut main a b"), 1000, [fault], timing)
    == ["MISSED", "JUSTIFIED"]
}

test "a slope that's steep enough rides through an outside fault" {
  expect disconnections_in(with_outside_fault("slope 27", [])) == []
  expect disconnections_in(with_outside_fault(each("slope 26", "slope 0", ""), []))
    == ["101.000ms  LINK         a", "101.000ms  LINK         b"]
}

test "a slope leaves a weak fault in sight once the outside one is over" {
  text = with_outside_fault("slope 30", [infeed(200ms, 60ms, 600)])
  expect disconnections_in(text) == ["202.250ms  JUSTIFIED    a", "202.250ms  JUSTIFIED    b"]
}

test "a current beyond the protocol's range is an error" {
  expect play(link_with(""), [fault], load: 999_000) fails TooMuchCurrent {}
}

// A device at a, which takes a sample each millisecond and disconnects at 300 A.
fn lone_device(frequency: Hertz, load: Amps, infeeds: List<Infeed>, timing: Timing) -> Device {
  Device(
    Setup { end: :a, load, infeeds, timing },
    Terms { frequency, interval: 1000, samples: 100, threshold: 300, deadline: 40_000, slope: 0 },
  )
}

fn Device.take_currents(edit self, count: Size) -> List<Amps> {
  var currents = List<Amps>()
  for _ in 0..count { currents.push(@take_sample([]).amps) }
  currents
}

// Each fault starts that many microseconds from the last sample, which is taken at 99 ms.
test "a device plays only if each of its faults starts by the last sample" (
  faults: List<(i8, u16)>,
) {
  infeeds = faults.map(((offset, length)) => Infeed {
    start: 99ms + Int(offset) * 1us,
    length: Int(length) * 1us,
    amps: 1,
  })

  has_played = {
    var device = lone_device(50, 1000, infeeds, :echo)
    device.take_currents(1).size == 1
  } catch _ {
    false
  }

  expect has_played == faults.all(((offset, _)) => offset <= 0)
}

test "the wave has the script's frequency" {
  var slow = lone_device(125, 1000, [], :echo), usual = lone_device(60, 1000, [], :echo)
  expect slow.take_currents(10) == [0, 707, 1000, 707, 0, -707, -1000, -707, 0, 707]
  expect usual.take_currents(10) == [0, 368, 685, 905, 998, 951, 771, 482, 125, -249]
}

test "faults add to the load from their start until just before their end" {
  infeeds: List<Infeed> = [
    Infeed { start: 1ms, length: 4ms, amps: 200 },
    Infeed { start: 3ms, length: 5ms, amps: 30 },
  ]
  var device = lone_device(250, 1000, infeeds, :echo)
  expect device.take_currents(10) == [0, 1200, 0, -1230, 0, 1030, 0, -1030, 0, 1000]
}

// The breaker of a device whose sample 1 is 1000 A, between two of 0 A, when it hears of the
// remote sample 1 after 500 us.
fn breaker_after(timing: Timing, amps: Amps, round_trip: Size?) -> Breaker {
  var device = lone_device(250, 1000, [], timing)
  _ = device.take_currents(2)
  device.take_sample([Delivery { number: 1, amps, arrived: 1500, round_trip }]).breaker
}

test "a device opens when the difference equals the threshold, in either direction" {
  timing = each(Timing.all)
  expect breaker_after(timing, each(-700, -1300), 1000) == :open
  expect breaker_after(timing, each(-701, -1299), 1000) == :closed
}

test "only a device that times by echo needs a round trip, and is misled by it" {
  expect breaker_after(:echo, 5000, none) == :closed
  expect breaker_after(:gps, 5000, none) == :open
  expect breaker_after(:echo, -1000, 1598) == :closed
  expect breaker_after(:echo, -1000, 1600) == :open
  expect breaker_after(:gps, -1000, 1600) == :closed
}

test "a device with a slope opens at its limit, which the sample after an arrival doesn't raise" {
  // Its samples are 0 A, 707 A and 1000 A, and it takes the remote one for its own sample 0.
  (arrived, limit) = each((999, 300), (1000, 354), (1999, 354))
  (amps, breaker) = each((limit, Breaker.open), (-limit, Breaker.open), (limit - 1, Breaker.closed))
  terms = Terms {
    frequency: 125,
    interval: 1000,
    samples: 3,
    threshold: 300,
    deadline: 1000,
    slope: 50,
  }

  var device = Device(Setup { end: :a, load: 1000, infeeds: [], timing: each(Timing.all) }, terms)
  _ = device.take_currents(arrived / 1000 + 1)
  remote = Delivery { number: 0, amps, arrived, round_trip: 2 * arrived }
  expect device.take_sample([remote]).breaker == breaker
}

test "a device closes again after a quiet cycle of the script's frequency" {
  (frequency, quiet_samples) = each((50, 20), (60, 16), (250, 4))
  var device = lone_device(frequency, 0, [], :gps), open = List<Int>()
  for number in 0..50 {
    // The second alarm starts the wait again, and a healthy sample beside it doesn't hide it.
    alarm: Amps = if number is 1 | 3 { 300 } else { 0 }
    received = [0, alarm].map(amps => Delivery { number: 0, amps, arrived: 0, round_trip: none })
    if device.take_sample(received).breaker is :open { open.push(number) }
  }

  expect open == List.filled_by(3 + quiet_samples, index => 1 + index)
}
