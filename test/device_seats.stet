// Checks over real sockets that the built relay refuses a device that hangs up after a bad sample,
// and seats just one of a hundred that dial in for one end.
import exec
import io
import net
import settings

fn main() {
  program = Env.get("PROGRAM") else panic("PROGRAM isn't set")
  port = settings.port("PORT") else panic("PORT isn't set")
  io.save("ring.txt", "duration 1s\nthreshold 300\nmain a 1ms b\nbackup a 5ms b\n")
  command =
    exec.any_program(program, ["serve", "--listen", "127.0.0.1:{port}", "--script", "ring.txt"])
  :started(server) = exec.start(command, exec.Start { output: :pipe, error: :inherit })
    else panic("the relay didn't start")
  if Exec.stream(server, :output)?.next() is none { panic("the relay didn't start") }

  // A scene can't close just the sending side, and then read what the relay says.
  quitter = net.connect("127.0.0.1", port)
  quitter.add("device b\nsample 0 0 closed\nsample 1 0 shut\n".bytes)
  Net.shutdown(quitter)
  var reply = List<u8>()
  while quitter.next() is some(bytes) { reply.extend(bytes) }
  if not reply.contains("\nerror expected `sample 1 ") { panic("a bad sample wasn't refused") }

  var clients = List<net.Conn>(), seated = 0
  for _ in 0..100 { clients.push(net.connect("127.0.0.1", port)) }
  for client in clients { client.add("device a\n".bytes) }
  for client in clients {
    if (client.next() else panic("no reply")).starts_with("welcome") { seated += 1 }
  }

  if seated != 1 { panic("{seated} devices got the same seat") }
  if exec.stop(server, :term, 10s) is not :exited(0) { panic("the relay didn't stop cleanly") }
}
