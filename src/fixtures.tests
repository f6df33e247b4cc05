// Scripts, links and recordings that the tests share.
import math { tau }
import ./line { Amps, Both, End, Recording, Sample }
import ./link { Link }
import ./script

// A whole script, which ends with those lines. Unless they say otherwise, it's at 50 Hz, with 4
// samples to the millisecond and a deadline of 40 ms. A way is what lies between a and b.
pub fn script_with(
  lines: Str,
  duration: Str = "300ms",
  main: Str = "500us",
  backup: Str = "6500us",
) -> Text {
  "duration {duration}\nthreshold 300\nmain a {main} b\nbackup a {backup} b\n{lines}"
}

pub fn link_of(text: Str) -> Link { Link(script.parse(text)) }

// A run of 800 samples, whose backup has two spans.
pub fn link_with(events: Str) -> Link {
  link_of(script_with(events, duration: "200ms", backup: "2ms hill 4500us"))
}

// The milliseconds at which that run may have an event, and at which a device's fault may start.
pub type EventTime = Int where 0 <= it <= 200
pub type FaultStart = Int where 0 <= it < 200

// A healthy line that carries a load with this peak, and whose breakers stay closed.
pub fn healthy(peak: Amps, samples: Size = 800) -> Recording {
  wave = List.filled_by(
    samples,
    number => (F64(peak) * (tau * F64(number) / 80.0).sin()).round().to_int()
      else panic("it's finite"),
  )
  Recording {
    from: Both {
      a: wave.map(amps => Sample { amps, breaker: :closed }),
      b: wave.map(amps => Sample { amps: -amps, breaker: :closed }),
    },
  }
}

// Has a feed this many more amps into the line, in the samples from `first` to `last`.
pub fn with_fault(take recording: Recording, first: Size, last: Size, amps: Amps) -> Recording {
  var from = recording.from
  for number in first..=last { from.a[number].amps += amps }
  Recording { from }
}

pub fn with_open(take recording: Recording, end: End, first: Size, last: Size) -> Recording {
  var from = recording.from
  for number in first..=last { from.at(end)[number].breaker = :open }
  Recording { from }
}

// 300 ms with a sample each millisecond. The main way takes 6 ms, and the backup takes 50.
pub fn slow_ring(events: Str) -> Link {
  link_of(script_with("interval 1ms\n{events}", main: "6ms", backup: "20ms hill 30ms"))
}

// A steady 1000 A for that ring, with both breakers closed. `changes` replaces some of the samples.
pub fn steady(changes: [(End, Size, Amps)], samples: Size = 300) -> Recording {
  var from = Both {
    a: List.filled(samples, Sample { amps: 1000, breaker: :closed }),
    b: List.filled(samples, Sample { amps: -1000, breaker: :closed }),
  }

  for (end, number, amps) in changes { from.at(end)[number].amps = amps }
  Recording { from }
}

// The changes that have a healthy line carry that current in one sample.
pub fn through_at(number: Size, amps: Amps) -> List<(End, Size, Amps)> {
  [(:a, number, amps), (:b, number, -amps)]
}

// Loses just b's sample 100 on that ring.
pub const one_dropped = "at 100ms drop b\nat 101ms resume b"
