// These tests run the real main on a simulated network and clock.
import tasks
import server/scenarios { checkpoint, close, send_sigterm, wait, write_bytes, write_bytes_until }
import ./fixtures { link_of, script_with }
import ./line { Both, Recording, Sample }
import ./reading { plain_timeline }
import ./scenes { with_relay }

const short_script = """
  duration 4ms
  interval 1ms
  threshold 300
  main a 500us b
  backup a 1ms hill 500us b
  at 1ms reroute b backup
  at 2ms drop a
  at 3ms resume a
  """

// Sends text on the named connection, which stays open, and returns what arrives within a second.
fn send(connection: Str, text: Str) -> Text {
  write_bytes(connection, text, 1s).bytes().utf8_lossy()
}

fn receive(connection: Str) -> Text { send(connection, "") }

const welcome = "welcome 50 1000 4 300 40000\n"
const seat_taken = "error that end already has a device\n"

test "the welcome ends with the slope, only if it's above 0" with scenarios {
  (line, ending) = each(("slope 30", " 30"), ("slope 1", " 1"), ("slope 0", ""), ("", ""))
  with_relay(script_with(line, backup: "900us"), () => {
    end = each(End.all)
    expect send(end.name, "device {end}\n") == "welcome 50 250 1200 300 40000{ending}\n"
  })
}

test "each end has one seat, which is free again once its device hangs up" with scenarios {
  with_relay(short_script, () => {
    expect send("a", "device a\n") == welcome
    expect send("b", "device b\n") == welcome
    expect send("second", "device a\n") == seat_taken
    close("a")
    expect send("third", "device a\n") == welcome
  })
}

test "of the devices that dial in at once for one end, just one is seated" with scenarios {
  with_relay(short_script, () => {
    replies = simulate(only: [], () => tasks.map_index(3, i => send("device-{i}", "device a\n")))
    expect replies.sorted() == [seat_taken, seat_taken, welcome]
  })
}

test "a bad request closes the connection" with scenarios {
  with_relay(short_script, () => {
    reply = write_bytes("client", each("device c\n", "\n", "x".repeat(300)), 1s)
    expect reply.bytes().starts_with("error ")
    expect reply.is_closed()
  })
}

test "a line that's too long is refused as such" with scenarios {
  with_relay(short_script, () => {
    expect send("a", "device a".pad_end(256) + "\n") == welcome
    expect send("b", "device b".pad_end(300) + "\n") == "error the line is too long\n"
  })
}

test "a silent device loses its seat after a minute" with scenarios {
  with_relay(short_script, () => {
    expect send("a", "device a\n") == welcome
    wait(61s)
    expect receive("a") == "error nothing was sent for too long\n"
    expect send("next", "device a\n") == welcome
  })
}

test "a shutdown doesn't wait for an idle device" with scenarios {
  with_relay(short_script, () => {
    expect send("a", "device a\n") == welcome
    since = checkpoint()
    send_sigterm()
    expect since.exit_codes() == [0]
    expect checkpoint().at - since.at < 1000
  })
}

const from_a =
  "device a\nsample 0 10 closed\nsample 1 11 closed\nsample 2 12 closed\nsample 3 13 open\n"

const from_b =
  "device b\nsample 0 -10 closed\nsample 1 -11 closed\nsample 2 -12 closed\nsample 3 -13 closed\n"

const to_a = "{welcome}remote 0 -10 500 -\nok 0\nok 1\nremote 1 -11 2500 2000\nok 2\nremote 2 -12 3500 2000\nok 3\ndone\n"
const to_b = "{welcome}remote 0 10 500 -\nok 0\nremote 1 11 1500 1000\nok 1\nok 2\nremote 3 13 3500 2000\nok 3\ndone\n"

test "a sample is answered once the other device has sent its own" with scenarios {
  with_relay(short_script, () => {
    expect send("a", "device a\nsample 0 1000000 closed\n") == welcome
    wait(5m)
    expect send("b", "device b\nsample 0 -1000000 closed\n")
      == "{welcome}remote 0 1000000 500 -\nok 0\n"
    expect receive("a") == "remote 0 -1000000 500 -\nok 0\n"
  })
}

test "a device that's waiting hears at once that the other has sent a sample, or left"
    with scenarios {
  with_relay(short_script, () => {
    _ = send("a", from_a)
    _ = send("b", "device b\nsample 0 -10 closed\n")
    expect write_bytes("a", "", 10ms).bytes() == "remote 0 -10 500 -\nok 0\n".bytes
    close("b")
    expect write_bytes("a", "", 10ms).bytes() == "error the other device left\n".bytes
  })
}

test "devices that run at once get the same samples, however their tasks interleave"
    with scenarios {
  with_relay(short_script, () => {
    replies = simulate(only: [], () => tasks.map([from_a, from_b], lines => {
      write_bytes_until(lines.lines()[0], lines, 10s, reply => reply.is_closed())
        .bytes()
        .utf8_lossy()
    }))

    expect replies == [to_a, to_b]
    expect send("late", "device a\n") == "error the run is over; `reset` clears it\n"
  })
}

// Some of a's samples overtake others, and some of b's are lost or outlast the run.
const busy_script = """
  duration 8ms
  interval 1ms
  threshold 300
  deadline 2ms
  main a 250us b
  backup a 1ms hill 1500us b
  at 1ms reroute a backup
  at 3ms reroute a main
  at 2ms cut main b a
  at 4ms reroute b backup
  """

// For each step, the samples that reach the device, as `(number, arrived, round trip)`.
const busy_arrivals: Both<List<List<(Int, Int, Text)>>> = Both {
  a: [
    [(0, 250, "-")],
    [(1, 1250, "500")],
    [],
    [],
    [],
    [],
    [(4, 6500, "5000")],
    [(5, 7500, "5000")],
  ],
  b: [
    [(0, 250, "-")],
    [],
    [],
    [(3, 3250, "500"), (1, 3500, "2750")],
    [(4, 4250, "500"), (2, 4500, "2750")],
    [(5, 5250, "500")],
    [(6, 6250, "500")],
    [(7, 7250, "2750")],
  ],
}

fn busy_replies(end: End, remote: [Sample]) -> Text {
  var text = "welcome 50 1000 8 300 2000\n"
  for step, arrivals in busy_arrivals.at(end) {
    for (number, arrived, round_trip) in arrivals {
      text.add("remote {number} {remote[number].amps} {arrived} {round_trip}\n")
    }

    text.add("ok {step}\n")
  }

  "{text}done\n"
}

// The timeline of those samples, worked out with no connection or bench involved.
fn busy_timeline(stage: Str, sent: Both<[Sample; 8]>, steps: Size) -> Text {
  recording = Recording { from: Both { a: copy sent.a[..steps], b: copy sent.b[..steps] } }
  "run {stage}: {steps} of 8 samples, threshold 300 A\n"
    + plain_timeline(link_of(busy_script), recording)
}

// In each turn, one device sends that many more bytes, which may end partway through a line.
type Turns = List<(End, u8)> where it.size <= 10

test "any samples are passed on and recorded unchanged, at whatever pace they're sent" (
  sent: Both<[Sample; 8]>,
  turns: Turns,
) with scenarios {
  with_relay(busy_script, () => {
    var unsent: Both<Text> = Both { a: "device a\n", b: "device b\n" }
    var replies: Both<Text> = Both { a: "", b: "" }
    for end in End.all {
      for number, sample in sent.at(end) {
        unsent.at(end).add("sample {number} {sample.amps} {sample.breaker}\n")
      }
    }

    for (end, size) in turns {
      bytes = copy unsent.at(end).first_bytes(size)
      if bytes.is_empty() { continue }
      replies.at(end).add(send(end.name, bytes))
      unsent.at(end) = copy unsent.at(end)[bytes.size..]
      steps = max(8 - max(unsent.a.count("\n"), unsent.b.count("\n")), 0)
      stage = if steps == 0 { "waiting" } else if steps < 8 { "running" } else { "finished" }
      expect ask("timeline") == busy_timeline(stage, sent, steps)
    }

    for end in [End.a, :b, :a] {
      if replies.at(end).ends_with("done\n") { continue }
      replies.at(end).add(send(end.name, replace(edit unsent.at(end), "")))
    }

    expect replies == Both { a: busy_replies(:a, sent.b), b: busy_replies(:b, sent.a) }
    expect ask("timeline") == busy_timeline("finished", sent, 8)
  })
}

test "a bad sample ends the run, and the other device is told" with scenarios {
  with_relay(short_script, () => {
    bad = each(
      "sample 0 1 closed",
      "sample 2 1 closed",
      "sample 1 1000001 closed",
      "sample 1 1.5 open",
      "sample 1 1",
    )
    _ = send("a", from_a)
    expect send("b", "device b\nsample 0 -10 closed\n{bad}\n")
      .ends_with("ok 0\nerror expected `sample 1 AMPS closed|open`, up to 1000000 amps\n")
    expect receive("a") == "remote 0 -10 500 -\nok 0\nerror the other device left\n"
  })
}

test "a device that hangs up before the run starts leaves no sample behind" with scenarios {
  with_relay(short_script, () => {
    expect send("first", "device a\nsample 0 999 closed\n") == welcome
    close("first")
    expect send("a", from_a) == welcome
    expect send("b", from_b) == to_b
  })
}

test "a device that hangs up partway through its second sample gives up its seat" with scenarios {
  with_relay(short_script, () => {
    expect send("first", "device a\nsample 0 999 closed\nsam") == welcome
    close("first")
    expect ask("reset") == "ok\n"
    expect send("a", from_a) == welcome
    expect send("b", from_b) == to_b
  })
}

test "wherever a lone device hangs up, it keeps its seat only if it has sent a sample ahead"
    with scenarios {
  with_relay(short_script, () => {
    sent = from_a.first_bytes(each(0..=from_a.size)) + each("", "\n", "nonsense\n")
    _ = send("first", sent)
    close("first")
    if sent.starts_with("device a\nsample 0 10 closed\nsample 1 11 closed\n") {
      expect send("a", from_a) == seat_taken
    } else {
      expect send("a", from_a) == welcome
      expect send("b", from_b) == to_b
    }
  })
}

test "a device that hangs up just as the other starts is either in the run or leaves no trace"
    with scenarios {
  with_relay(short_script, () => {
    _ = send("first", "device a\nsample 0 999 closed\n")
    _ = send("b", "device b\n")
    samples = from_b.trim_prefix("device b\n")
    reply = simulate(only: [], () => tasks.all(() => close("first"), () => send("b", samples)).1)
    if reply.is_empty() {
      expect send("a", from_a) == to_a
      expect welcome + receive("b") == to_b
    } else {
      expect reply == "remote 0 999 500 -\nok 0\nerror the other device left\n"
      expect ask("timeline").starts_with("run stopped: 1 of 4 samples")
      expect ask("device a") == "error the run is over; `reset` clears it\n"
    }
  })
}

// A scene's `close` is like closing the sending side: the relay's replies still go out.
test "a device that closes its sending side after sending samples ahead plays them all"
    with scenarios {
  with_relay(short_script, () => {
    expect send("a", from_a) == welcome
    close("a")
    wait(5s)
    expect send("second", "device a\n") == seat_taken
    expect send("b", from_b) == to_b
    expect ask("timeline") == short_timeline
  })
}

test "a device that hangs up while it waits for the last sample doesn't stop the run"
    with scenarios {
  with_relay(short_script, () => {
    (start, last) = from_b.cut_text("sample 3")
    _ = send("b", start)
    _ = send("a", from_a)
    close("a")
    wait(5s)
    expect ask("timeline").starts_with("run running: 3 of 4 samples")
    expect send("b", "sample 3{last else ""}").ends_with("ok 3\ndone\n")
  })
}

test "either device stops the run by leaving, and its seat stays empty" with scenarios {
  with_relay(short_script, () => {
    for end in End.all { _ = send(end.name, "device {end}\nsample 0 0 closed\n") }
    leaver = each(End.all)
    close(leaver.name)
    expect ask("timeline").starts_with("run stopped: 1 of 4 samples")
    expect ask("device {leaver}") == "error the run is over; `reset` clears it\n"
  })
}

test "a device that has sent its whole run keeps its seat, even if that's one sample"
    with scenarios {
  with_relay(short_script.replace("interval 1ms", "interval 4ms"), () => {
    _ = send("a", "device a\nsample 0 10 closed\n")
    close("a")
    wait(1s)
    expect send("b", "device b\nsample 0 -10 closed\n").ends_with("remote 0 10 500 -\nok 0\ndone\n")
  })
}

test "a device waits ten minutes for the other" with scenarios {
  with_relay(short_script, () => {
    expect send("a", from_a) == welcome
    wait(9m + 55s)
    expect receive("a") == ""
    wait(5s)
    expect receive("a") == "error waited too long for the other device\n"
  })
}

test "a shutdown tells a device that's waiting for the other" with scenarios {
  with_relay(short_script, () => {
    expect send("a", from_a) == welcome
    since = checkpoint()
    send_sigterm()
    expect since.exit_codes() == [0]
    expect receive("a") == "error the relay is shutting down\n"
  })
}

// Makes a request on a connection of its own.
fn ask(request: Str) -> Text {
  reply = send("engineer", "{request}\n")
  close("engineer")
  reply
}

const short_timeline = """
  run finished: 4 of 4 samples, threshold 300 A
       0.000ms  route        a to b: 2 samples by main, delay 0.500ms
       0.000ms  route        b to a: 1 sample by main, delay 0.500ms
       1.000ms  route        b to a: 3 samples by backup, delay 1.500ms
       1.000ms  imbalance    at a: 1.500ms in, 0.500ms out, until 2.000ms; false difference 0 A
       2.000ms  loss         a to b: 1 sample dropped
       3.000ms  route        a to b: 1 sample by main, delay 0.500ms
       3.000ms  imbalance    at b: 0.500ms in, 1.500ms out, until 3.000ms; false difference 1 A
       3.000ms  UNEXPLAINED  a disconnects: neither the line nor the link gave it a reason
  total justified=0 link=0 missed=0 unexplained=1 undecided=0

  """

test "the timeline shows how far the run has got, and outlasts the devices" with scenarios {
  with_relay(short_script, () => {
    _ = send("a", from_a)
    expect ask("timeline").starts_with("run waiting: 0 of 4 samples")
    _ = send("b", "device b\nsample 0 -10 closed\n")
    expect ask("timeline").starts_with("run running: 1 of 4 samples")
    close("b")
    expect ask("timeline").starts_with("run stopped: 1 of 4 samples")
  })
}

test "the brief timeline can be asked for before any device has dialed in" with scenarios {
  with_relay(script_with(""), () => {
    expect ask("timeline brief") == """
      run waiting: 0 of 1200 samples, threshold 300 A
      total justified=0 link=0 missed=0 unexplained=0 undecided=0

      """
  })
}

test "any other word after `timeline` is refused" with scenarios {
  with_relay(short_script, () => {
    expect ask(each("timeline short", "timeline brief now", "timeline brief brief"))
      == "error expected `device a`, `device b`, `timeline` or `reset`\n"
  })
}

test "the brief timeline joins as much as has been recorded, at every stage" with scenarios {
  with_relay(short_script.replace("reroute b backup", "delay main b a 600us"), () => {
    _ = send("a", from_a)
    _ = send("b", "device b\nsample 0 -10 closed\n")
    expect ask("timeline brief").contains("b to a: 1 sample by main, delay 0.500ms\n")
    _ = send("b", "sample 1 -11 closed\nsample 2 -12 closed\n")
    has_left = each(false, true)
    if has_left { close("b") }
    expect ask("timeline brief") == """
      run {if has_left { "stopped" } else { "running" }}: 3 of 4 samples, threshold 300 A
           0.000ms  route        a to b: 2 samples by main, delay 0.500ms
           0.000ms  route        b to a: 3 samples by main, delay 0.500ms to 0.600ms
           1.000ms  imbalance    at a: 0.600ms in, 0.500ms out, until 1.000ms; false difference 0 A
           2.000ms  loss         a to b: 1 sample dropped
      total justified=0 link=0 missed=0 unexplained=0 undecided=0

      """
  })
}

const lossy_script: Text =
  script_with("interval 1ms\nat 20ms drop a", duration: "100ms", main: "1ms", backup: "2ms")

// Has b send its whole run ahead, and a its first 40 samples. b opens at sample 30, and its sample
// 40 is faulty.
fn play_until_the_fault() {
  var a = "device a\n", b = "device b\n"
  for number in 0..40 { a.add("sample {number} 1000 closed\n") }
  for number in 0..100 {
    amps = if number == 40 { -700 } else { -1000 }
    b.add("sample {number} {amps} {if number < 30 { "closed" } else { "open" }}\n")
  }

  _ = send("b", b)
  expect send("a", a).ends_with("ok 39\n")
}

test "a sample that only one device sent justifies nothing" with scenarios {
  with_relay(lossy_script, () => {
    play_until_the_fault()
    close("a")
    text = ask("timeline")
    expect text.starts_with("run stopped: 40 of 100 samples")
    expect text.contains("30.000ms  LINK         b disconnects")
  })
}

test "a verdict can change until the half cycle after it is recorded" with scenarios {
  with_relay(lossy_script, () => {
    play_until_the_fault()
    expect ask("timeline").contains("30.000ms  LINK         b disconnects")
    _ = send("a", "sample 40 1000 closed\n")
    text = ask("timeline")
    expect text.starts_with("run running: 41 of 100 samples")
    expect text.contains("30.000ms  JUSTIFIED    b disconnects")
  })
}

test "a reset waits for the devices to leave, and clears the bench for another run" with scenarios {
  with_relay(short_script, () => {
    for run in 0..2 {
      expect send("a{run}", from_a) == welcome
      expect ask("reset") == "error a device is still connected\n"
      expect send("b{run}", from_b) == to_b
      expect ask("timeline") == short_timeline
      expect ask("reset") == "ok\n"
      expect ask("timeline").starts_with("run waiting: 0 of 4 samples")
    }
  })
}

test "engineers who look on during a run change nothing in it" with scenarios {
  with_relay(short_script, () => {
    requests = [from_a, from_b, "timeline\n", "timeline\n", "timeline brief\n"]
    replies = simulate(only: [], () => tasks.map_index(requests.size, i => {
      write_bytes_until("client-{i}", requests[i], 10s, reply => reply.is_closed())
        .bytes()
        .utf8_lossy()
    }))

    expect replies[..2] == [to_a, to_b]
    expect replies[2..].all(reply => reply.starts_with("run ") and reply.ends_with("undecided=0\n"))
    expect ask("timeline") == short_timeline
  })
}

test "a reset that races with the devices never cuts into their run" with scenarios {
  with_relay(short_script, () => {
    requests = [from_a, "reset\n", from_b]
    replies = simulate(only: [], () => tasks.map_index(requests.size, i => {
      write_bytes_until("client-{i}", requests[i], 10s, reply => reply.is_closed())
        .bytes()
        .utf8_lossy()
    }))

    expect (replies[0], replies[2]) == (to_a, to_b)
  })
}

const long_script: Text = script_with("", duration: "1s", backup: "2ms")
const long_total = "total justified=0 link=0 missed=0 unexplained=4000 undecided=0\n"

fn read_to_end(connection: Str, text: Str, timeout: Duration) -> Text {
  write_bytes_until(connection, text, timeout, reply => reply.is_closed()).bytes().utf8_lossy()
}

// Plays a run whose timeline is too long for a connection's buffer, and has that many readers ask
// for it and then stop reading.
fn stall_readers(count: Size, request: Str = "timeline\n") {
  lines = List.filled_by(4000, n => "sample {n} 0 {if n % 2 == 0 { "open" } else { "closed" }}\n")
  _ = tasks.map(["device a", "device b"], name => read_to_end(name, "{name}\n{lines.join("")}", 9s))
  for reader in 0..count { _ = write_bytes("reader-{reader}", request, 0s) }
  wait(1s)
}

test "three stalled readers hold up nobody" with scenarios {
  with_relay(long_script, () => {
    stall_readers(3)
    expect ask("timeline").ends_with(long_total)
  })
}

test "a fifth reader is told after 30 s that the relay is full" with scenarios {
  with_relay(long_script, () => {
    stall_readers(4)
    expect read_to_end("fifth", "timeline\n", 29s) == ""
    expect read_to_end("fifth", "", 2s) == "error the relay is full\n"
    expect read_to_end("reader-0", "", 1s).ends_with(long_total)
  })
}

test "brief and plain readers share the four places" with scenarios {
  with_relay(long_script, () => {
    (four, fifth) = each(("timeline\n", "timeline brief\n"), ("timeline brief\n", "timeline\n"))
    stall_readers(4, four)
    expect read_to_end("fifth", fifth, 29s) == ""
    expect read_to_end("fifth", "", 2s) == "error the relay is full\n"
    expect read_to_end("reader-0", "", 1s).ends_with(long_total)
  })
}

test "a fifth reader is served once another finishes or hangs up" with scenarios {
  with_relay(long_script, () => {
    stall_readers(4)
    expect read_to_end("fifth", "timeline\n", 20s) == ""
    if each(true, false) { close("reader-0") } else { _ = read_to_end("reader-0", "", 1s) }
    expect read_to_end("fifth", "", 1s).ends_with(long_total)
  })
}

test "stalled readers don't hold up a reset, and still get the run that they asked for"
    with scenarios {
  with_relay(long_script, () => {
    stall_readers(4)
    expect ask("reset") == "ok\n"
    expect send("a", "device a\n").starts_with("welcome ")
    expect read_to_end("reader-0", "", 1s).ends_with(long_total)
  })
}

const shutting_down = "error the relay is shutting down\n"

test "a shutdown doesn't tell a waiting reader that the relay is full" with scenarios {
  with_relay(long_script, () => {
    stall_readers(4)
    expect read_to_end("fifth", "timeline\n", 1s) == ""
    send_sigterm()
    expect read_to_end("fifth", "", 5s) == shutting_down
  })
}

test "a shutdown leaves a reader two seconds to finish, and then says why it can't" with scenarios {
  with_relay(long_script, () => {
    (pause, last_line) = each((1900ms, long_total), (2100ms, shutting_down))
    stall_readers(1, each("timeline\n", "timeline brief\n"))
    (_, reply) = tasks.all(send_sigterm, () => {
      wait(pause)
      read_to_end("reader-0", "", 1s)
    })

    expect reply.ends_with("\n{last_line}")
  })
}

test "a shutdown doesn't tell a device that the other one left" with scenarios {
  with_relay(short_script, () => {
    _ = send("a", from_a)
    _ = send("b", "device b\nsample 0 -10 closed\n")
    simulate(only: [], () => tasks.all(send_sigterm, () => {
      _ = write_bytes("b", "sample 1 -11 closed\n", 0s)
    }))

    expect read_to_end("a", "", 1s).last_bytes(shutting_down.size) == shutting_down
  })
}

test "however far either device has got, a shutdown is the reason that both are given"
    with scenarios {
  with_relay(short_script, () => {
    sender = each(End.all)
    (sent, others) = (each(0..3), each(0..=4))
    for (end, count) in [(sender.other(), others), (sender, sent)] {
      lines = List.filled_by(count, n => "sample {n} 0 closed\n")
      _ = send(end.name, "device {end}\n{lines.join("")}")
    }

    var replies: Both<Text> = Both { a: "", b: "" }
    replies.at(sender) = simulate(only: [], () => {
      tasks.all(send_sigterm, () => read_to_end(sender.name, "sample {sent} 0 closed\n", 5s)).1
    })

    replies.at(sender.other()) = read_to_end(sender.other().name, "", 1s)
    for end in End.all {
      expect replies.at(end).last_bytes(shutting_down.size) == shutting_down
    }
  })
}
