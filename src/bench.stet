// The test bench, which all connections share. It has a seat for the device at each end.
import shared_state { SharedState }
import ./line { Both, End }

pub shared port Shared = SharedState<Bench>

type Seat = vacant | taken

pub type Bench { seats: Both<Seat> = Both { a: :vacant, b: :vacant } }

pub table Refusal | message: Str {
  seat_taken      | "that end already has a device"
}

pub fn new() -> SharedState<Bench> { shared_state.new(Bench {}) }

pub fn Bench.join(edit self, end: End) fails Refusal {
  if @seats.at(end) is :taken { fail Refusal.seat_taken }
  @seats.at(end) = :taken
}

pub fn Bench.leave(edit self, end: End) { @seats.at(end) = :vacant }
