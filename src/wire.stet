// The lines that pass between the relay and a device.
import ./line { Amps, Breaker, Sample }
import ./link { Delivery }
import ./terms { Hertz, Interval, SampleCount, SampleNumber, Slope, Terms, Threshold, Time }

pub const max_line_size = 256

pub fn welcome_line(terms: Terms) -> Text {
  slope = if terms.slope > 0 { " {terms.slope}" } else { "" }
  "welcome {terms.frequency} {terms.interval} {terms.samples} {terms.threshold} {terms.deadline}{slope}\n"
}

pub fn parse_welcome(line: Str) -> Terms? {
  words = line.words().list()
  ["welcome", frequency, interval, samples, threshold, deadline, ..] = words else return none
  Terms {
    frequency: try Hertz.of(try frequency.to_int()),
    interval: try Interval.of(try interval.to_int()),
    samples: try SampleCount.of(try samples.to_int()),
    threshold: try Threshold.of(try threshold.to_int()),
    deadline: try Time.of(try deadline.to_int()),
    slope: match words[6..] {
      [] => 0
      [slope] => try Slope.of(try slope.to_int())
      else => return none
    },
  }
}

pub fn sample_line(number: Int, sample: Sample) -> Text {
  "sample {number} {sample.amps} {sample.breaker}\n"
}

// Returns none unless the line is the sample with that number.
pub fn parse_sample(line: Str, number: Int) -> Sample? {
  ["sample", given, amps, breaker] = line.words().list() else return none
  if given.to_int() != number { return none }
  Sample { amps: try Amps.of(try amps.to_int()), breaker: try Breaker.from_name(breaker) }
}

pub fn delivery_line(delivery: Delivery) -> Text {
  round_trip = if delivery.round_trip is some(micros) { "{micros}" } else { "-" }
  "remote {delivery.number} {delivery.amps} {delivery.arrived} {round_trip}\n"
}

pub fn parse_delivery(line: Str) -> Delivery? {
  ["remote", number, amps, arrived, round_trip] = line.words().list() else return none
  Delivery {
    number: try SampleNumber.of(try number.to_int()),
    amps: try Amps.of(try amps.to_int()),
    arrived: try Time.of(try arrived.to_int()),
    round_trip: if round_trip == "-" { none } else { try Size.of(try round_trip.to_int()) },
  }
}

test "each line reads back as it was written" (
  terms: Terms,
  sample: Sample,
  number: SampleNumber,
  arrived: Time,
  round_trip: Size?,
) {
  delivery = Delivery { number, amps: sample.amps, arrived, round_trip }
  expect parse_welcome(welcome_line(terms)) == terms
  expect parse_sample(sample_line(number, sample), number) == sample
  expect parse_delivery(delivery_line(delivery)) == delivery
}
