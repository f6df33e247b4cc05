// These tests run the real main on a simulated network and clock.
import tasks
import server/scenarios { checkpoint, close, send_sigterm, wait, write_bytes }

fn with_relay(scene: fn()) {
  scenarios.run(main, settings: ["serve", "--listen", "127.0.0.1:8090"], scene)
}

// Sends text on the named connection, which stays open, and returns what arrives within a second.
fn send(connection: Str, text: Str) -> Text {
  write_bytes(connection, text, 1s).bytes().utf8_lossy()
}

fn receive(connection: Str) -> Text { send(connection, "") }

const welcome = "welcome\n"
const seat_taken = "error that end already has a device\n"

test "each end has one seat, which is free again once its device hangs up" with scenarios {
  with_relay(() => {
    expect send("a", "device a\n") == welcome
    expect send("b", "device b\n") == welcome
    expect send("second", "device a\n") == seat_taken
    close("a")
    expect send("third", "device a\n") == welcome
  })
}

test "of the devices that dial in at once for one end, just one is seated" with scenarios {
  with_relay(() => {
    replies = simulate(only: [], () => tasks.map_index(3, i => send("device-{i}", "device a\n")))
    expect replies.sorted() == [seat_taken, seat_taken, welcome]
  })
}

test "a bad request closes the connection" with scenarios {
  with_relay(() => {
    reply = write_bytes("client", each("device c\n", "\n", "x".repeat(300)), 1s)
    expect reply.bytes().starts_with("error ")
    expect reply.is_closed()
  })
}

test "a silent device loses its seat after a minute" with scenarios {
  with_relay(() => {
    expect send("a", "device a\n") == welcome
    wait(61s)
    expect receive("a") == "error nothing was sent for too long\n"
    expect send("next", "device a\n") == welcome
  })
}

test "a shutdown doesn't wait for an idle device" with scenarios {
  with_relay(() => {
    expect send("a", "device a\n") == welcome
    since = checkpoint()
    send_sigterm()
    expect since.exit_codes() == [0]
    expect checkpoint().at - since.at < 1000
  })
}
