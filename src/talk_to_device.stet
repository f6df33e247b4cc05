// Seats a device, and passes samples between it and the other one.
import shared_state
import server/listener
import ./bench { Shared }
import ./line { Amps, End }
import ./link { Link }
import ./talk { refuse }
import ./wire { max_line_size }

const max_wait_for_other_device = 10m

// However a device's connection ends, dropping this gives up its seat.
unique type Seated { end: End } cleanup leave(end)

fn leave(end: End) {
  shared_state.change(Shared, (state, tx) => state.leave(edit tx, end))
}

pub fn serve(edit connection: listener.Connection, link: Link, end: End) {
  shared_state.change(Shared, (state, _) => state.join(end)) catch refusal {
    return refuse(edit connection, refusal.message)
  }

  _seated = Seated { end }
  connection.send(wire.welcome_line(link.terms))
  var remote = List<Amps>()
  for step in 0..link.terms.samples {
    connection.mark_idle()
    sample = wire.parse_sample(connection.read_line(max_line_size).utf8_lossy(), step)
      else return refuse_sample(edit connection, step)

    shared_state.change(Shared, (state, tx) => state.record(edit tx, end, sample))
    match wait_for_sample(edit connection, end.other(), step, link.terms.samples) {
      :sent(amps) => remote.push(amps)
      :too_late => return refuse(edit connection, "waited too long for the other device")
      :other_left => return refuse(edit connection, "the other device left")
      :gave_up => return refuse_sample(edit connection, step + 1)
    }

    lines = link.deliveries(end.other(), step, remote).map(wire.delivery_line)
    connection.send("{lines.join("")}ok {step}\n")
  }

  connection.send("done\n")
}

fn refuse_sample(edit connection: listener.Connection, number: Size) {
  refuse(edit connection, "expected `sample {number} AMPS closed|open`, up to 1000000 amps")
}

type Waited = sent(Amps) | too_late | other_left | gave_up

fn wait_for_sample(
  edit connection: listener.Connection,
  from: End,
  number: Size,
  samples_in_run: Size,
) -> Waited {
  give_up_at = Clock.monotonic() + max_wait_for_other_device
  loop {
    found = look_up(from, number)
    if found is :sent(amps) { return :sent(amps) }
    connection.flush()
    connection.mark_idle()

    // A shutdown sends the other device away too, so it's the first reason to give.
    if listener.is_draining() { fail listener.EndReason.draining }
    if found is :never_coming { return :other_left }
    if Clock.monotonic() >= give_up_at { return :too_late }

    waited = connection.wait_for(bench.moved, 500ms, () => look_up(from, number) is not :awaited)
    if waited is :peer_closed
        and gives_up_seat(connection.buffered(), from, number, samples_in_run) {
      return :gave_up
    }
  }
}

// Whether a device gives up its seat by closing its sending side while it waits for that sample.
// One that plays a recording may close it and go on reading. One that has sent just the first of
// several samples, before the run starts, has given up waiting, so its seat goes to the next.
fn gives_up_seat(unread: [u8], from: End, number: Size, samples_in_run: Size) -> Bool {
  has_run_started = number > 0 or look_up(from, 0) is not :awaited
  has_sent_enough = samples_in_run == 1 or starts_with_sample(unread, 1)
  not has_run_started and not has_sent_enough
}

fn starts_with_sample(input: [u8], number: Size) -> Bool {
  (line, rest) = input.cut('\n')
  rest is not none and wire.parse_sample(line.utf8_lossy(), number) is not none
}

fn look_up(from: End, number: Size) -> bench.Lookup {
  shared_state.read(Shared, state => state.look_up(from, number))
}
