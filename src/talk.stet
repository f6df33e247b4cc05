// Handles one connection. README.md describes the protocol.
import net
import shared_state
import server/listener
import ./bench { Shared }
import ./line { End }

const max_line_size = 256

pub const options: listener.Options = listener.Options {
  files_per_connection: 0,
  shutdown_timeout: 4s,
}

pub fn handle_connection(edit connection: listener.Connection) {
  connection.mark_idle()
  request = connection.read_line(max_line_size).utf8_lossy()
  match request.words().list() {
    ["device", name] if End.from_name(name) is some(end) => serve_device(edit connection, end)
    else => refuse(edit connection, "expected `device a` or `device b`")
  }
}

// Every error is the connection's last line, since the client may be speaking some other protocol.
fn refuse(edit connection: listener.Connection, reason: Str) { connection.send("error {reason}\n") }

// However a device's connection ends, dropping this gives up its seat.
unique type Seated { end: End } cleanup leave(end)

fn leave(end: End) { shared_state.change(Shared, (state, _) => state.leave(end)) }

fn serve_device(edit connection: listener.Connection, end: End) {
  shared_state.change(Shared, (state, _) => state.join(end)) catch refusal {
    return refuse(edit connection, refusal.message)
  }

  _seated = Seated { end }
  connection.send("welcome\n")
  connection.mark_idle()
  _ = connection.read_line(max_line_size)
}

pub fn send_goodbye(socket: net.Conn, reason: listener.EndReason) {
  message = match reason {
    :full => "the relay is full"
    :draining => "the relay is shutting down"
    :idle => "nothing was sent for too long"
    :too_long => "the line is too long"
    :stopped(_) | :closed | :aborted => return
  }

  _ = Net.write(socket, "error {message}\n")
}
