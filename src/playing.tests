// Plays the two simulated devices against each other, with no relay between them.
import ./device { Device, Infeed, Setup, Timing }
import ./line { Amps, Both, End, Recording, Sample }
import ./link { Delivery, Link }

// a feeds the `faults`. Each `outside` fault flows in at a and out at b, and b's load is `tap` more
// than a's.
pub fn play(
  link: Link,
  faults: [Infeed] = [],
  outside: [Infeed] = [],
  load: Amps = 1000,
  tap: Amps = 0,
  timing: Timing = :echo,
) -> Recording {
  outward = outside.map(each => Infeed { ..each, amps: -each.amps })
  var devices = Both {
    a: Device(Setup { end: :a, load, infeeds: faults + outside, timing }, link.terms),
    b: Device(Setup { end: :b, load: load + tap, infeeds: outward, timing }, link.terms),
  }

  var taken = Both { a: List<Sample>(), b: List<Sample>() }
  var sent = Both { a: List<Amps>(), b: List<Amps>() }
  var received = Both { a: List<Delivery>(), b: List<Delivery>() }
  for step in 0..link.terms.samples {
    for end in End.all {
      sample = devices.at(end).take_sample(received.at(end))
      taken.at(end).push(sample)
      sent.at(end).push(sample.amps)
    }

    for end in End.all {
      received.at(end) = link.deliveries(end.other(), step, sent.at(end.other()))
    }
  }

  Recording { from: taken }
}

// As with the option `--fault START LENGTH AMPS`.
pub fn infeed(start: Duration, length: Duration, amps: Amps) -> Infeed {
  Infeed { start, length, amps }
}
