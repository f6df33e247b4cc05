// Runs the commands against the real relay, and against one that misbehaves.
import server/scenarios {
  CommandResult, becomes_true, close, listen_at, run_command, start_command, write_bytes, wait,
  write_file,
}
import ./fixtures { script_with }
import ./line { End }
import ./main
import ./reading { disconnections_in, lines_with }
import ./scenes { with_relay }

const ring = """
  frequency 60
  duration 50ms
  interval 1ms
  threshold 300
  main a 500us b
  backup a 6500us b
  at 10ms reroute b backup
  """

const relay = "--relay 127.0.0.1:8090"

// Plays both devices to the end of the run, and returns its timeline.
fn timeline_after(options: Str) -> Text {
  a = start_command("device a {relay} {options}")
  expect run_command("device b {relay} {options}") == CommandResult {}
  expect a.wait_for_exit(1s) == 0
  printed = run_command("timeline {relay}")
  expect printed.exit_code == 0
  printed.stdout
}

test "the devices play the load that they're given, at the script's frequency" with scenarios {
  with_relay(ring, () => {
    // 2 × 2000 A × sin(π × 60 Hz × 3 ms) is 2143 A, whose crest falls between two samples.
    expect timeline_after("--load 2000")
      .contains("at a: 6.500ms in, 0.500ms out, until 46.000ms; false difference 2140 A")
    expect run_command("reset {relay}") == CommandResult {}
    expect timeline_after("--load 2000 --timing gps")
      .ends_with("total justified=0 link=0 missed=0 unexplained=0 undecided=0\n")
  })
}

test "the devices and the timeline use the script's threshold" with scenarios {
  // The usual load of 1000 A makes a false difference of 1070 A.
  (threshold, false_alarms) = each((1000, "link=2"), (1100, "link=0"))
  with_relay(ring.replace("threshold 300", "threshold {threshold}"), () => {
    text = timeline_after("")
    expect text.starts_with("run finished: 50 of 50 samples, threshold {threshold} A\n")
    expect text.ends_with("total justified=0 {false_alarms} missed=0 unexplained=0 undecided=0\n")
  })
}

test "the timeline is printed whole, however long a site's name is" with scenarios {
  site = "x".repeat(100_000)
  with_relay(
    ring.replace("500us b\nb", "0us {site} 500us b\nb") + "\nat 0s cut main a {site}",
    () => {
      expect timeline_after("").contains("50 samples lost on main, cut from a to {site}\n")
    },
  )
}

// Plays 300 ms of a line whose script has those events, and returns its plain and brief timelines.
fn both_timelines(
  events: Str,
  a_options: Str = "",
  b_options: Str = "",
  backup: Str = "6500us",
) -> (Text, Text) {
  var plain = "", brief = ""
  with_relay(script_with(events, backup: backup), () => {
    a = start_command("device a {relay} {a_options}")
    expect run_command("device b {relay} {b_options}") == CommandResult {}
    expect a.wait_for_exit(1s) == 0
    plain = run_command("timeline {relay}").stdout
    printed = run_command("timeline --brief {relay}")
    expect printed.exit_code == 0
    brief = printed.stdout
  })

  (plain, brief)
}

test "a ring that jitters has a brief timeline of six lines" with scenarios {
  jitter =
    List.filled_by(299, i => "at {i + 1}ms delay main b a {if i % 2 == 0 { 520 } else { 480 }}us")
  (plain, brief) = both_timelines(jitter.join("\n"))
  expect plain.count("\n") == 901
  expect brief == """
    run finished: 1200 of 1200 samples, threshold 300 A
         0.000ms  route        a to b: 1,200 samples by main, delay 0.500ms
         0.000ms  route        b to a: 1,200 samples by main, delay 0.480ms to 0.520ms
         1.000ms  imbalance    at a: 0.480ms to 0.520ms in, 0.500ms out, until 299.500ms; false difference 4 A
         1.750ms  imbalance    at b: 0.500ms in, 0.480ms to 0.520ms out, until 299.750ms; false difference 4 A
    total justified=0 link=0 missed=0 unexplained=0 undecided=0

    """
}

const first_imbalance = "at 50ms delay main b a 900us\nat 100ms delay main b a 500us"

test "imbalances join if exactly a cycle of samples lies between them" with scenarios {
  (_, brief) = both_timelines("{first_imbalance}\nat 120ms delay main b a 700us")
  expect lines_with("at a:", brief) == [
    "50.000ms  imbalance    at a: 0.700ms to 0.900ms in, 0.500ms out, until 299.500ms; false difference 62 A",
  ]
}

test "one more sample between them parts a's imbalances, but not b's" with scenarios {
  (plain, brief) = both_timelines("{first_imbalance}\nat 120250us delay main b a 700us")
  expect lines_with("at a:", plain).size == 2
  expect lines_with("at a:", brief) == lines_with("at a:", plain)
  expect lines_with("at b:", brief) == [
    "51.000ms  imbalance    at b: 0.500ms in, 0.700ms to 0.900ms out, until 299.750ms; false difference 63 A",
  ]
}

test "the brief timeline is the plain one if nothing joins" with scenarios {
  events = "at 100ms reroute b backup\nat 200ms drop b\nat 201ms resume b"
  (plain, brief) = both_timelines(events, backup: "500us")
  expect brief == plain
  expect lines_with("route        b to a", brief) == [
    "0.000ms  route        b to a: 400 samples by main, delay 0.500ms",
    "100.000ms  route        b to a: 400 samples by backup, delay 0.500ms",
    "201.000ms  route        b to a: 396 samples by backup, delay 0.500ms",
  ]
}

const during_a_fault = "at 100ms delay main b a 900us\nat 120ms delay main b a 700us"
const fault = "--fault 100ms 60ms 4000"

test "a joined imbalance has the place of its first, and the figure of a later one" with scenarios {
  (plain, brief) = both_timelines(during_a_fault, fault)
  expect lines_with("imbalance", plain).map(line => line.contains("unknown"))
    == [true, true, false, false]
  expect lines_with("at a:", brief) == [
    "100.000ms  imbalance    at a: 0.700ms to 0.900ms in, 0.500ms out, until 299.500ms; false difference 31 A",
  ]
  expect lines_with("101.000ms  ", brief) == [
    "101.000ms  imbalance    at b: 0.500ms in, 0.700ms to 0.900ms out, until 299.750ms; false difference 32 A",
    "101.000ms  JUSTIFIED    a disconnects: aligned samples differed by 1236 A at 101.000ms",
    "101.000ms  JUSTIFIED    b disconnects: aligned samples differed by 1236 A at 101.000ms",
  ]
}

test "a joined imbalance is unknown if all of its lines are" with scenarios {
  (_, brief) = both_timelines("{during_a_fault}\nat 140ms delay main b a 500us", fault)
  expect lines_with("imbalance", brief) == [
    "100.000ms  imbalance    at a: 0.700ms to 0.900ms in, 0.500ms out, until 139.750ms; false difference unknown, too near a fault",
    "101.000ms  imbalance    at b: 0.500ms in, 0.700ms to 0.900ms out, until 140.500ms; false difference unknown, too near a fault",
  ]
}

const tapped = "--load 750"

test "with a tapped load, an imbalance needs the slope that keeps its device closed"
    with scenarios {
  (slope, effect, false_alarms) = each(
    (50, "enough to disconnect", "4.500ms  LINK         b"),
    (63, "enough to disconnect", "13.000ms  LINK         b"),
    (64, "restrained", ""),
  )
  (plain, _) = both_timelines("at 0ms delay main b a 3500us\nslope {slope}", b_options: tapped)
  expect lines_with("imbalance", plain) == [
    "0.750ms  imbalance    at a: 3.500ms in, 0.500ms out, until 298.250ms; false difference 466 A, restrained; needs a slope of 49%",
    "3.750ms  imbalance    at b: 0.500ms in, 3.500ms out, until 299.750ms; false difference 350 A, {effect}; needs a slope of 64%",
  ]
  expect disconnections_in(plain).join("\n") == false_alarms
}

test "with a tapped load, a false difference below the threshold can be enough to disconnect"
    with scenarios {
  (plain, _) = both_timelines("at 0ms delay main b a 2ms", b_options: tapped)
  expect lines_with("imbalance", plain) == [
    "0.750ms  imbalance    at a: 2.000ms in, 0.500ms out, until 299.000ms; false difference 234 A, enough to disconnect; needs a slope of 36%",
    "2.250ms  imbalance    at b: 0.500ms in, 2.000ms out, until 299.750ms; false difference 176 A, enough to disconnect; needs a slope of 55%",
  ]
  expect End.all.all(end => plain.contains("LINK         {end} disconnects"))
}

test "a brief line names the slope that keeps both devices closed" with scenarios {
  (slope_line, effect, false_alarms) = each(
    ("", "enough to disconnect", 4),
    ("slope 27", "enough to disconnect", 2),
    ("slope 47", "restrained", 0),
  )

  // The outside fault makes the largest false difference, but the later delay needs more slope.
  (_, brief) = both_timelines(
    "at 0ms delay main b a 900us\nat 200ms delay main b a 3500us\n{slope_line}",
    "--fault 100ms 60ms 10000",
    "--fault 100ms 60ms -10000",
  )
  expect lines_with("imbalance", brief) == [
    "0.750ms  imbalance    at a: 0.900ms to 3.500ms in, 0.500ms out, until 298.250ms; false difference 690 A, {effect}; needs a slope of 47%",
    "1.000ms  imbalance    at b: 0.500ms in, 0.900ms to 3.500ms out, until 299.750ms; false difference 691 A, {effect}; needs a slope of 47%",
  ]
  expect disconnections_in(brief).size == false_alarms
}

test "a fault that's over doesn't justify the next false alarm" with scenarios {
  events = "at 150ms reroute b backup\n{each("", "deadline 1s")}"
  (plain, _) = both_timelines(events, "--fault 100ms 20ms 4000")
  expect lines_with("disconnects", plain) == [
    "101.000ms  JUSTIFIED    a disconnects: aligned samples differed by 1236 A at 101.000ms",
    "101.000ms  JUSTIFIED    b disconnects: aligned samples differed by 1236 A at 101.000ms",
    "156.750ms  LINK         a disconnects: misaligned samples differed by 809 A at 150.000ms; aligned, they differ by 0 A",
    "158.500ms  LINK         b disconnects: misaligned samples differed by 348 A at 157.750ms; aligned, they differ by 0 A",
  ]
  expect plain.ends_with("total justified=2 link=2 missed=0 unexplained=0 undecided=0\n")
}

test "a device waits for the other for as long as the relay does" with scenarios {
  with_relay(ring, () => {
    a = start_command("device a {relay}")
    wait(9m + 55s)
    expect run_command("device b {relay}") == CommandResult {}
    expect a.wait_for_exit(1s) == 0
  })
}

test "a refusal is passed on, with exit code 1" with scenarios {
  with_relay(ring, () => {
    _ = write_bytes("a", "device a\n", 1s)
    (command, reason) = each(("device a", "already has a device"), ("reset", "still connected"))
    refused = run_command("{command} {relay}")
    expect refused.exit_code == 1 and refused.stderr.contains(reason)
  })
}

test "a bad option or script gives exit code 2" with scenarios {
  with_relay(ring, () => {
    write_file("bad.txt", "\nthreshold 0")
    (command, reason) = each(
      ("serve --listen 127.0.0.1:8091 --script bad.txt", "line 2: the threshold is from 1"),
      ("serve --listen 127.0.0.1:8091 --script missing.txt", "missing.txt"),
      ("device a {relay} --load 1000001", "--load"),
      ("device a {relay} --load 1000000 --fault 0ms 1ms 1", "more than 1000000 amps"),
    )
    refused = run_command(command)
    expect refused.exit_code == 2 and refused.stderr.contains(reason)
  })
}

test "a bad slope is refused with its line's number, and exit code 2" with scenarios {
  with_relay(ring, () => {
    write_file("bad.txt", "{ring}\n\nslope {each("101", "-1", "30%", "2.5")}")
    write_file("twice.txt", "{ring}\nslope 0\nslope 30")
    (file, reason) = each(
      ("bad.txt", "line 9: the slope is a whole number from 0 to 100"),
      ("twice.txt", "line 9: this was already given"),
    )
    refused = run_command("serve --listen 127.0.0.1:8091 --script {file}")
    expect refused.exit_code == 2 and refused.stderr.contains(reason)
  })
}

test "an event after the run's end is refused with its line's number, and exit code 2"
    with scenarios {
  with_relay(ring, () => {
    (event, is_late) = each(
      ("at 210m reroute b backup", true),
      ("at 300001us drop a", true),
      ("at 300ms reroute b backup", false),
    )
    duration_last = script_with("{event}\nduration 300ms").trim_prefix("duration 300ms\n")
    (script, line) = each((script_with(event), 5), (copy duration_last, 4))
    write_file("late.txt", script)

    // The port is taken, so a relay that accepts its script then fails to listen.
    ended = run_command("serve --listen 127.0.0.1:8090 --script late.txt")
    expect ended.exit_code == if is_late { 2 } else { 1 }
    expect ended.stderr.contains("line {line}: this event is later than the duration") == is_late
  })
}

test "a device refuses a fault that starts after the last sample, and the run still waits"
    with scenarios {
  with_relay(script_with(""), () => {
    // b is already waiting, so one sample from a would start the run.
    b = start_command("device b {relay}")
    wait(1s)
    refused = run_command("device a {relay} --fault {each("100m", "300ms")} 60ms 4000")
    expect refused.exit_code == 2
    expect refused.stderr.contains("starts after the run's last sample, at 299.75ms")
    expect run_command("timeline {relay}").stdout.starts_with("run waiting: 0 of 1200 samples")

    expect run_command("device a {relay} --fault 290ms 60ms 4000") == CommandResult {}
    expect b.wait_for_exit(1s) == 0
    expect disconnections_in(run_command("timeline {relay}").stdout)
      == ["291.000ms  JUSTIFIED    a", "291.000ms  JUSTIFIED    b"]
  })
}

test "a script may be 1 MiB, and no more" with scenarios {
  with_relay(ring, () => {
    (size, exit_code) = each((1 << 20, 1), ((1 << 20) + 1, 2))
    write_file("large.txt", "{ring}#".pad_end(size))

    // The port is taken, so a relay that accepts its script then fails to listen.
    expect run_command("serve --listen 127.0.0.1:8090 --script large.txt").exit_code == exit_code
  })
}

test "a reply that's cut short or out of place is a failure" with scenarios {
  scenarios.run(main.main, autostart: false, () => {
    welcome = "welcome 50 1000 1 300 40000\n"
    (command, reply) = each(
      ("timeline", "run finished: 1 of 1 samples, threshold 300 A\n"),
      ("reset", "done\n"),
      ("device a", "welcome 50\nok 0\ndone\n"),
      ("device a", "welcome 50 1000 1 300 40000 101\nok 0\ndone\n"),
      ("device a", "welcome 50 1000 1 300 40000 30 30\nok 0\ndone\n"),
      ("device a", "{welcome}remote 0 1000001 500 -\nok 0\ndone\n"),
      ("device a", "{welcome}ok 1\ndone\n"),
      ("device a", "{welcome}ok 0\n"),
    )
    listen_at("relay", 8090)
    client = start_command("{command} {relay}")
    _ = write_bytes("relay", reply, 1s)
    close("relay")
    expect client.wait_for_exit(5s) == 1
  })
}
