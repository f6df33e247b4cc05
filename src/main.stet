import cli
import net
import tasks
import server/listener
import ./bench { Shared }
import ./talk

// Shows when unequal delays on a fiber ring make a healthy power line look faulty.
type Command =
  | serve(ServeOptions)  // run the relay

data ServeOptions {
  listen: net.Address,  // where devices and engineers connect
}

Command is cli.Cli

fn main() {
  match cli.read<Command>("relay") {
    :serve(options) => serve(options.listen)
  }
}

fn serve(address: net.Address) {
  with Shared = bench.new() {
    has_listened = listener.serve(
      address.host,
      address.port,
      talk.options,
      port => Console.line("listening on {address.line_with_port(port)}"),
      connection => talk.handle_connection(edit connection),
      talk.send_goodbye,
    )
    if not has_listened { tasks.quit(1) }
  }
}
