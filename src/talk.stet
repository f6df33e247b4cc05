// Handles one connection, by what its first line asks for. README.md describes the protocol.
import net
import shared_state
import server/listener
import ./bench { Shared }
import ./line { End }
import ./link { Link }
import ./talk_to_device
import ./talk_to_reader
import ./wire { max_line_size }

pub const options: listener.Options = listener.Options {
  files_per_connection: 0,
  shutdown_timeout: 4s,
}

pub fn handle_connection(edit connection: listener.Connection, link: Link) {
  connection.mark_idle()
  request = connection.read_line(max_line_size).utf8_lossy()
  match request.words().list() {
    ["device", name] if End.from_name(name) is some(end) =>
      talk_to_device.serve(edit connection, link, end)
    ["timeline"] => talk_to_reader.serve(edit connection, link, :plain)
    ["timeline", "brief"] => talk_to_reader.serve(edit connection, link, :brief)
    ["reset"] => reset(edit connection)
    else => refuse(edit connection, "expected `device a`, `device b`, `timeline` or `reset`")
  }
}

// Every error is the connection's last line, since the client may be speaking some other protocol.
pub fn refuse(edit connection: listener.Connection, reason: Str) {
  connection.send("error {reason}\n")
}

fn reset(edit connection: listener.Connection) {
  shared_state.change(Shared, (state, _) => state.reset()) catch refusal {
    return refuse(edit connection, refusal.message)
  }

  connection.send("ok\n")
}

pub fn send_goodbye(socket: net.Conn, reason: listener.EndReason) {
  message = match reason {
    // A wait for room also ends as `full` when a shutdown cuts it short.
    :full if not listener.is_draining() => "the relay is full"
    :full | :draining => "the relay is shutting down"
    :idle => "nothing was sent for too long"
    :too_long => "the line is too long"
    :stopped(_) | :closed | :aborted => return
  }

  _ = Net.write(socket, "error {message}\n")
}
