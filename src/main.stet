import cli
import io
import net
import settings
import tasks
import server/config
import server/listener
import ./bench { Shared }
import ./client
import ./device { Infeed, Setup, Timing }
import ./line { Amps, End }
import ./link { Link }
import ./script
import ./talk

const max_script_size = 1 << 20

// Shows when unequal delays on a fiber ring make a healthy power line look faulty.
type Command =
  | serve(ServeOptions)              // run the relay
  | device(end: End, DeviceOptions)  // dial in as the simulated device at one end
  | timeline(TimelineOptions)        // print the run's timeline
  | reset(ClientOptions)             // clear the run, ready for another

data ServeOptions {
  listen: net.Address,  // where devices and engineers connect
  script: cli.File,     // the ring, and what happens to it
}

data DeviceOptions {
  relay: settings.Peer,                     // where the relay listens
  load: Amps = 1000,                        // the peak current that flows from a to b
  fault: List<(Duration, Duration, Amps)>,  // feed a fault from this end, with that peak current
  timing: Timing = :echo,                   // how it tells when a remote sample was taken
}

data TimelineOptions {
  relay: settings.Peer,  // where the relay listens
  brief: Bool,           // join the route and imbalance lines that a jittering delay makes
}

data ClientOptions {
  relay: settings.Peer,  // where the relay listens
}

Command is cli.Cli

DeviceOptions is cli.Cli {
  load as "--load AMPS", fault as "--fault START LENGTH AMPS", timing as "--timing"
}

fn main() {
  match cli.read<Command>("relay") {
    :serve(options) => serve(options.listen, load(options.script.path()))
    :device(end, options) => {
      infeeds = options.fault.map(((start, length, amps)) => Infeed { start, length, amps })
      client.run_device(options.relay, Setup {
        end,
        load: options.load,
        infeeds,
        timing: options.timing,
      })
    }
    :timeline(options) => client.print_timeline(options.relay, options.brief)
    :reset(options) => client.reset(options.relay)
  }
}

fn load(path: Path) -> Link {
  text = io.read_text(path, max_script_size) catch e { fail config.exit_error(2, "{e}") }
  Link(script.parse(text) catch e { fail config.exit_error(2, "bad script: {e}") })
}

fn serve(address: net.Address, link: Link) {
  with Shared = bench.new() {
    has_listened = listener.serve(
      address.host,
      address.port,
      talk.options,
      port => Console.line("listening on {address.line_with_port(port)}"),
      connection => talk.handle_connection(edit connection, link),
      talk.send_goodbye,
    )
    if not has_listened { tasks.quit(1) }
  }
}
