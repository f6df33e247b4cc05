import cli
import io
import net
import tasks
import server/config
import server/listener
import ./bench { Shared }
import ./link { Link }
import ./script
import ./talk

const max_script_size = 1 << 20

// Shows when unequal delays on a fiber ring make a healthy power line look faulty.
type Command =
  | serve(ServeOptions)  // run the relay

data ServeOptions {
  listen: net.Address,  // where devices and engineers connect
  script: cli.File,     // the ring, and what happens to it
}

Command is cli.Cli

fn main() {
  match cli.read<Command>("relay") {
    :serve(options) => serve(options.listen, load(options.script.path()))
  }
}

fn load(path: Path) -> Link {
  text = io.read_text(path, max_script_size) catch e { fail config.exit_error(2, "{e}") }
  Link(script.parse(text) catch e { fail config.exit_error(2, "bad script: {e}") })
}

fn serve(address: net.Address, link: Link) {
  with Shared = bench.new() {
    has_listened = listener.serve(
      address.host,
      address.port,
      talk.options,
      port => Console.line("listening on {address.line_with_port(port)}"),
      connection => talk.handle_connection(edit connection, link),
      talk.send_goodbye,
    )
    if not has_listened { tasks.quit(1) }
  }
}
