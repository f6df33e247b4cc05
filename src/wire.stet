// The lines that pass between the relay and a device.
import ./line { Amps, Breaker, Sample }
import ./link { Delivery }
import ./terms { Terms }

pub const max_line_size = 256

pub fn welcome_line(terms: Terms) -> Text {
  "welcome {terms.frequency} {terms.interval} {terms.samples} {terms.threshold} {terms.deadline}\n"
}

// Returns none unless the line is the sample with that number.
pub fn parse_sample(line: Str, number: Int) -> Sample? {
  ["sample", given, amps, breaker] = line.words().list() else return none
  if given.to_int() != number { return none }
  Sample { amps: try Amps.of(try amps.to_int()), breaker: try Breaker.from_name(breaker) }
}

pub fn delivery_line(delivery: Delivery) -> Text {
  round_trip = if delivery.round_trip is some(micros) { "{micros}" } else { "-" }
  "remote {delivery.number} {delivery.amps} {delivery.arrived} {round_trip}\n"
}
