// Links and recordings for the tests of the analysis.
import math { tau }
import ./line { Amps, Both, End, Recording, Sample }
import ./link { Link }
import ./script

// 200 ms at 50 Hz, with 4 samples to the millisecond and a deadline of 40 ms.
pub fn link_with(events: Str) -> Link {
  Link(
    script.parse(
      "duration 200ms\nthreshold 300\nmain a 500us b\nbackup a 2ms hill 4500us b\n{events}"
    )
  )
}

// The milliseconds at which that run may have an event, and at which a device's fault may start.
pub type EventTime = Int where 0 <= it <= 200
pub type FaultStart = Int where 0 <= it < 200

// A healthy line that carries a load with this peak, and whose breakers stay closed.
pub fn healthy(peak: Amps) -> Recording {
  wave = List.filled_by(
    800,
    number => (F64(peak) * (tau * F64(number) / 80.0).sin()).round().to_int()
      else panic("it's finite"),
  )
  Recording {
    from: Both {
      a: wave.map(amps => Sample { amps, breaker: :closed }),
      b: wave.map(amps => Sample { amps: -amps, breaker: :closed }),
    },
  }
}

// Has a feed this many more amps into the line, in the samples from `first` to `last`.
pub fn with_fault(take recording: Recording, first: Size, last: Size, amps: Amps) -> Recording {
  var from = recording.from
  for number in first..=last { from.a[number].amps += amps }
  Recording { from }
}

pub fn with_open(take recording: Recording, end: End, first: Size, last: Size) -> Recording {
  var from = recording.from
  for number in first..=last { from.at(end)[number].breaker = :open }
  Recording { from }
}
