// The commands that dial in to a relay.
import error
import net
import settings
import server/config
import server/listener
import ./device { Device, Setup }
import ./link { Delivery }
import ./wire

// This is longer than the relay lets one device wait for the other.
const max_silence = 11m

// A line of the timeline can name two sites, which may be as long as the script allows.
const max_reply_size = 2 << 20

pub fn run_device(relay: settings.Peer, setup: Setup) {
  talk_to(relay, "device {setup.end}", connection => {
    welcome = read_reply(edit connection)
    terms = wire.parse_welcome(welcome) else fail unexpected(welcome)
    var device = Device(setup, terms) catch late {
      fail config.exit_error(
        2,
        "the fault at {late.start} starts after the run's last sample, at {late.last_sample}",
      )
    }

    var received = List<Delivery>()
    for step in 0..terms.samples {
      sample = device.take_sample(received) catch _ {
        fail config.exit_error(2, "the load and the faults add up to more than 1000000 amps")
      }

      connection.send(wire.sample_line(step, sample))
      received = read_deliveries(edit connection, step)
    }

    expect_reply(edit connection, "done")
  })
}

fn read_deliveries(edit connection: listener.Connection, step: Int) -> List<Delivery> {
  var deliveries = List<Delivery>()
  loop {
    line = read_reply(edit connection)
    if line == "ok {step}" { return deliveries }
    deliveries.push(wire.parse_delivery(line) else fail unexpected(line))
  }
}

pub fn print_timeline(relay: settings.Peer, is_brief: Bool) {
  talk_to(
    relay,
    if is_brief { "timeline brief" } else { "timeline" },
    connection => loop {
      line = read_reply(edit connection)
      Console.print(line)
      if line.starts_with("total ") { return }
    },
  )
}

pub fn reset(relay: settings.Peer) {
  talk_to(relay, "reset", connection => expect_reply(edit connection, "ok"))
}

fn talk_to(
  relay: settings.Peer,
  request: Str,
  carry_on: fn(edit listener.Connection) fails listener.EndReason | error.Error,
) {
  socket = net.connect(relay.host, relay.port)
  var connection = listener.wrap_outgoing(socket.id(), max_silence)
  {
    connection.send("{request}\n")
    carry_on(edit connection)
  } catch listener.EndReason(reason) {
    fail config.exit_error(1, "lost the relay: {reason}")
  }
}

fn read_reply(edit connection: listener.Connection) -> Text {
  line = connection.read_line(max_reply_size).utf8_lossy()
  if line.strip_prefix("error ") is some(reason) {
    fail config.exit_error(1, "the relay says: {reason}")
  }

  line
}

fn expect_reply(edit connection: listener.Connection, expected: Str) {
  line = read_reply(edit connection)
  if line != expected { fail unexpected(line) }
}

fn unexpected(line: Str) -> error.Error { config.exit_error(1, "unexpected reply: {line}") }
