// Handles one connection. README.md describes the protocol.
import cores
import net
import runtime
import shared_state
import tasks
import server/listener
import server/slots
import ./bench { Shared, Stage }
import ./brief
import ./line { Amps, End, Recording }
import ./link { Link }
import ./timeline { Entry }
import ./wire { max_line_size }
import ./wording

const max_wait_for_other_device = 10m

// What a reader waits to have room for. A run with lines for most of its steps can take more.
const timeline_bytes_per_step = 400

// Lines are gathered by size and not by number, since a site's name can make one very long.
const timeline_batch_bytes = 32 << 10

// A timeline stays in memory until its reader has taken all of it, however slowly.
const max_timelines_at_once = 4

// How much of a shutdown a timeline may use. The rest is for telling its reader why it was cut
// short.
const timeline_time_in_shutdown = 2s

pub const options: listener.Options = listener.Options {
  files_per_connection: 0,
  shutdown_timeout: 4s,
}

pub fn handle_connection(edit connection: listener.Connection, link: Link) {
  connection.mark_idle()
  request = connection.read_line(max_line_size).utf8_lossy()
  match request.words().list() {
    ["device", name] if End.from_name(name) is some(end) => serve_device(edit connection, link, end)
    ["timeline"] => serve_timeline(edit connection, link, :plain)
    ["timeline", "brief"] => serve_timeline(edit connection, link, :brief)
    ["reset"] => reset(edit connection)
    else => refuse(edit connection, "expected `device a`, `device b`, `timeline` or `reset`")
  }
}

// Every error is the connection's last line, since the client may be speaking some other protocol.
fn refuse(edit connection: listener.Connection, reason: Str) { connection.send("error {reason}\n") }

type Form = plain | brief

fn serve_timeline(edit connection: listener.Connection, link: Link, form: Form) {
  slots.run_when_free(
    "timeline",
    () => max_timelines_at_once,
    30s,
    () => send_timeline(edit connection, link, form),
  ) else fail listener.EndReason.full
}

// All that a reader is sent from. `joined` has the brief timeline's lines, if it asked for those.
data Snapshot {
  stage: Stage,
  recording: Frozen<Recording>,
  entries: Frozen<List<Entry>>,
  joined: Frozen<List<brief.Line>>?,
}

fn take_snapshot(link: Link, form: Form) -> Snapshot? {
  (stage, recording) = shared_state.read(
    Shared,
    state => (state.stage(link.terms.samples), Frozen.of(state.recording())),
  )
  entries = try cores.compute(() => Frozen.of(timeline.build(link, recording)))
  joined = if form is :brief { Frozen.of(brief.lines(link.terms, entries)) } else { none }
  Snapshot { stage, recording, entries, joined }
}

fn send_timeline(edit connection: listener.Connection, link: Link, form: Form) {
  connection.reserve_memory(
    shared_state.read(Shared, state => state.steps()) * timeline_bytes_per_step
  )

  // Everything large is made here, before the first line is sent. If memory runs out, that ends
  // just the isolated task, and the connection is still there to say so.
  snapshot = tasks.isolated(() => take_snapshot(link, form)) catch tasks.StopReport(report) {
    if report.reason is :panic | :cpu {
      return refuse(edit connection, "the timeline couldn't be built")
    }

    none
  }

  Snapshot { stage, recording, entries, joined } = snapshot else fail listener.EndReason.full
  connection.send(
    "run {stage}: {recording.size()} of {link.terms.samples} samples, threshold {link.terms.threshold} A\n"
  )
  match joined {
    none => send_lines(edit connection, entries, entry => wording.line_for(link, recording, entry))
    some(lines) => send_lines(edit connection, lines, line => line.text(entries, link, recording))
  }

  connection.send(wording.totals_line(entries))
}

fn send_lines<T>(edit connection: listener.Connection, lines: [T], text_of: fn(T) -> Text) {
  var batch = ""
  for line in lines {
    batch.add(text_of(line))
    if batch.size >= timeline_batch_bytes {
      connection.send(batch)
      batch.clear()
      if runtime.read(:since_sigterm_ms) is some(ms) and ms * 1ms >= timeline_time_in_shutdown {
        connection.mark_idle()  // Or the listener would reset it, with no goodbye.
        fail listener.EndReason.draining
      }
    }
  }

  connection.send(batch)
}

fn reset(edit connection: listener.Connection) {
  shared_state.change(Shared, (state, _) => state.reset()) catch refusal {
    return refuse(edit connection, refusal.message)
  }

  connection.send("ok\n")
}

// However a device's connection ends, dropping this gives up its seat.
unique type Seated { end: End } cleanup leave(end)

fn leave(end: End) {
  shared_state.change(Shared, (state, tx) => state.leave(edit tx, end))
}

fn serve_device(edit connection: listener.Connection, link: Link, end: End) {
  shared_state.change(Shared, (state, _) => state.join(end)) catch refusal {
    return refuse(edit connection, refusal.message)
  }

  _seated = Seated { end }
  connection.send(wire.welcome_line(link.terms))
  var remote = List<Amps>()
  for step in 0..link.terms.samples {
    connection.mark_idle()
    sample = wire.parse_sample(connection.read_line(max_line_size).utf8_lossy(), step)
      else return refuse_sample(edit connection, step)

    shared_state.change(Shared, (state, tx) => state.record(edit tx, end, sample))
    match wait_for_sample(edit connection, end.other(), step, link.terms.samples) {
      :sent(amps) => remote.push(amps)
      :too_late => return refuse(edit connection, "waited too long for the other device")
      :other_left => return refuse(edit connection, "the other device left")
      :gave_up => return refuse_sample(edit connection, step + 1)
    }

    lines = link.deliveries(end.other(), step, remote).map(wire.delivery_line)
    connection.send("{lines.join("")}ok {step}\n")
  }

  connection.send("done\n")
}

fn refuse_sample(edit connection: listener.Connection, number: Size) {
  refuse(edit connection, "expected `sample {number} AMPS closed|open`, up to 1000000 amps")
}

type Waited = sent(Amps) | too_late | other_left | gave_up

fn wait_for_sample(
  edit connection: listener.Connection,
  from: End,
  number: Size,
  samples_in_run: Size,
) -> Waited {
  give_up_at = Clock.monotonic() + max_wait_for_other_device
  loop {
    found = look_up(from, number)
    if found is :sent(amps) { return :sent(amps) }
    connection.flush()
    connection.mark_idle()

    // A shutdown sends the other device away too, so it's the first reason to give.
    if listener.is_draining() { fail listener.EndReason.draining }
    if found is :never_coming { return :other_left }
    if Clock.monotonic() >= give_up_at { return :too_late }

    // A device that plays a recording may close its sending side and go on reading. One that closes
    // it with just the first of several samples sent has given up waiting, so its seat goes to the
    // next.
    waited = connection.wait_for(bench.moved, 500ms, () => look_up(from, number) is not :awaited)
    if waited is :peer_closed
        and number == 0
        and samples_in_run > 1
        and not starts_with_sample(connection.buffered(), 1)
        and look_up(from, number) is :awaited {
      return :gave_up
    }
  }
}

fn starts_with_sample(input: [u8], number: Size) -> Bool {
  (line, rest) = input.cut('\n')
  rest is not none and wire.parse_sample(line.utf8_lossy(), number) is not none
}

fn look_up(from: End, number: Size) -> bench.Lookup {
  shared_state.read(Shared, state => state.look_up(from, number))
}

pub fn send_goodbye(socket: net.Conn, reason: listener.EndReason) {
  message = match reason {
    // A wait for room also ends as `full` when a shutdown cuts it short.
    :full if not listener.is_draining() => "the relay is full"
    :full | :draining => "the relay is shutting down"
    :idle => "nothing was sent for too long"
    :too_long => "the line is too long"
    :stopped(_) | :closed | :aborted => return
  }

  _ = Net.write(socket, "error {message}\n")
}
