// The test bench, which all connections share. It has a seat for the device at each end, and
// records their samples. The devices advance in step, so neither is more than one sample ahead.
import shared_state { Queue, SharedState, Tx, Visitor }
import tasks
import ./line { Amps, Both, End, Recording, Sample }

pub shared port Shared = SharedState<Bench>

// Wakes a device that's waiting for the other one.
pub const moved = tasks.Notify.new()

// A seat that's left during a run stays empty, since a newcomer's samples wouldn't belong to it.
type Seat = vacant | taken | left

pub type Bench {
  seats: Both<Seat> = Both { a: :vacant, b: :vacant },
  samples: Both<Queue<Sample>> = Both { a: Queue(), b: Queue() },
}

fn Bench.visit_tables(edit self, edit visitor: Visitor) {
  @samples.a.visit(edit visitor)
  @samples.b.visit(edit visitor)
}

pub fn new() -> SharedState<Bench> { shared_state.new(Bench {}, Bench.visit_tables) }

pub table Refusal | message: Str {
  seat_taken      | "that end already has a device"
  run_over        | "the run is over; `reset` clears it"
  in_use          | "a device is still connected"
}

// The number of samples that both devices have sent.
pub fn Bench.steps(self) -> Size { min(@samples.a.size(), @samples.b.size()) }

pub fn Bench.join(edit self, end: End) fails Refusal {
  match @seats.at(end) {
    :vacant => @seats.at(end) = :taken
    :taken => fail Refusal.seat_taken
    :left => fail Refusal.run_over
  }
}

pub fn Bench.leave(edit self, edit tx: Tx, end: End) {
  if @steps() == 0 {
    @seats.at(end) = :vacant
    @samples.at(end) = Queue()
  } else {
    @seats.at(end) = :left
    tx.wake_all(moved)
  }
}

pub fn Bench.record(edit self, edit tx: Tx, end: End, sample: Sample) {
  @samples.at(end).push_back(sample)
  tx.wake_all(moved)
}

pub type Lookup = sent(Amps) | awaited | never_coming

pub fn Bench.look_up(self, end: End, number: Size) -> Lookup {
  if @samples.at(end).get(number) is some(sample) { return :sent(sample.amps) }
  if @seats.at(end) is :left { :never_coming } else { :awaited }
}

pub type Stage = waiting | running | finished | stopped

pub fn Bench.stage(self, samples_in_run: Size) -> Stage {
  if @steps() == 0 { return :waiting }
  if @steps() == samples_in_run { return :finished }
  if End.all.any(end => @seats.at(end) is :left) { :stopped } else { :running }
}

pub fn Bench.recording(self) -> Recording {
  Recording { from: Both { a: @shared_samples(:a), b: @shared_samples(:b) } }
}

// Leaves out a sample that the other device hasn't matched yet.
fn Bench.shared_samples(self, end: End) -> List<Sample> {
  List.filled_by(@steps(), number => @samples.at(end).get(number) else panic("it was sent"))
}

pub fn Bench.reset(edit self) fails Refusal {
  if End.all.any(end => @seats.at(end) is :taken) { fail Refusal.in_use }
  self = Bench {}
}
