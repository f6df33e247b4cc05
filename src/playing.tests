// Plays the two simulated devices against each other, with no relay between them.
import ./device { Device, Infeed, Setup, Timing }
import ./fixtures { link_of, script_with }
import ./line { Amps, Both, End, Recording, Sample }
import ./link { Delivery, Link }
import ./reading { plain_timeline }

// a feeds the `faults`. Each `outside` fault flows in at a and out at b, and b's load is `tap` more
// than a's.
pub fn play(
  link: Link,
  faults: [Infeed] = [],
  outside: [Infeed] = [],
  load: Amps = 1000,
  tap: Amps = 0,
  timing: Timing = :echo,
) -> Recording {
  outward = outside.map(each => Infeed { ..each, amps: -each.amps })
  var devices = Both {
    a: Device(Setup { end: :a, load, infeeds: faults + outside, timing }, link.terms),
    b: Device(Setup { end: :b, load: load + tap, infeeds: outward, timing }, link.terms),
  }

  var taken = Both { a: List<Sample>(), b: List<Sample>() }
  var sent = Both { a: List<Amps>(), b: List<Amps>() }
  var received = Both { a: List<Delivery>(), b: List<Delivery>() }
  for step in 0..link.terms.samples {
    for end in End.all {
      sample = devices.at(end).take_sample(received.at(end))
      taken.at(end).push(sample)
      sent.at(end).push(sample.amps)
    }

    for end in End.all {
      received.at(end) = link.deliveries(end.other(), step, sent.at(end.other()))
    }
  }

  Recording { from: taken }
}

// As with the option `--fault START LENGTH AMPS`.
pub fn infeed(start: Duration, length: Duration, amps: Amps) -> Infeed {
  Infeed { start, length, amps }
}

// The timeline of a route with 0.4 ms of imbalance, when 10 kA more flows through it from 100 ms to
// 160 ms. a feeds the real faults.
pub fn with_outside_fault(slope_line: Str, real_faults: [Infeed]) -> Text {
  link = link_of(script_with("at 0ms reroute b backup\n{slope_line}", backup: "900us"))
  plain_timeline(link, play(link, real_faults, outside: [infeed(100ms, 60ms, 10_000)]))
}
