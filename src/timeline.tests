import ./fixtures {
  healthy, link_of, link_with, script_with, slow_ring, steady, through_at, with_fault, with_open,
}
import ./line { Amps, Both, Sample }
import ./reading { lines_with, plain_timeline }

test "every kind of event is worded, in order of time" {
  link = link_with("""
    at 10ms reroute b backup
    at 30ms cut backup hill a
    at 30ms reroute b main
    at 150ms drop a
    """)
  var recording = with_fault(with_fault(healthy(1000), 480, 490, 5000), 790, 799, -400)
  recording = with_open(with_open(recording, :a, 70, 80), :a, 484, 500)
  recording = with_open(with_open(recording, :a, 400, 410), :b, 700, 799)
  expect plain_timeline(link, recording) == """
         0.000ms  route        a to b: 600 samples by main, delay 0.500ms
         0.000ms  route        b to a: 40 samples by main, delay 0.500ms
        10.000ms  route        b to a: 62 samples by backup, delay 6.500ms
        10.000ms  imbalance    at a: 6.500ms in, 0.500ms out, until 25.250ms; false difference 908 A, enough to disconnect; needs a slope of 91%
        16.750ms  imbalance    at b: 0.500ms in, 6.500ms out, until 30.500ms; false difference 908 A, enough to disconnect; needs a slope of 91%
        17.500ms  LINK         a disconnects: misaligned samples differed by 691 A at 10.750ms; aligned, they differ by 0 A
        25.500ms  loss         b to a: 18 samples lost on backup, cut from hill to a
        30.000ms  route        b to a: 680 samples by main, delay 0.500ms
       100.000ms  UNEXPLAINED  a disconnects: neither the line nor the link gave it a reason
       120.000ms  fault        aligned samples differ by up to 5000 A, until 122.500ms
       120.000ms  MISSED       b stays closed for the whole deadline of 40.000ms; suspect the device
       121.000ms  JUSTIFIED    a disconnects: aligned samples differed by 5000 A at 121.000ms
       150.000ms  loss         a to b: 200 samples dropped
       175.000ms  LINK         b disconnects: the line was healthy, but the remote sample of 174.250ms was lost
       197.500ms  fault        aligned samples differ by up to 400 A, until 199.750ms
       197.500ms  UNDECIDED    a is still closed, but the samples end before the deadline
    total justified=1 link=2 missed=1 unexplained=1 undecided=1

    """
}

test "the lines give the script's own threshold, deadline and fibers" {
  link = link_of("""
    duration 8ms
    interval 1ms
    threshold 50
    deadline 1500us
    main a 0us ford 0us b
    backup a 2ms b
    at 0ms cut main a ford
    at 1ms repair main a ford
    at 2ms reroute b backup
    at 3ms reroute b main
    """)
  var from = Both {
    a: List.filled(8, Sample { amps: 0, breaker: :closed }),
    b: List.filled(8, Sample { amps: 0, breaker: :closed }),
  }

  from.b[2].amps = 7
  from.a[3].amps = 50
  from.b[3].amps = -50
  recording = with_open(with_fault(Recording { from }, 6, 6, 50), :a, 5, 7)
  expect plain_timeline(link, recording) == """
         0.000ms  loss         a to b: 1 sample lost on main, cut from a to ford
         0.000ms  route        b to a: 2 samples by main, delay 0.000ms
         1.000ms  route        a to b: 7 samples by main, delay 0.000ms
         2.000ms  route        b to a: 1 sample by backup, delay 2.000ms
         2.000ms  imbalance    at a: 2.000ms in, 0.000ms out, until 2.000ms; false difference unknown, too near a fault
         3.000ms  route        b to a: 5 samples by main, delay 0.000ms
         5.000ms  JUSTIFIED    a disconnects: aligned samples differed by 50 A at 6.000ms
         6.000ms  fault        aligned samples differ by up to 50 A, until 6.000ms
         6.000ms  MISSED       b stays closed for the whole deadline of 1.500ms; suspect the device
    total justified=1 link=0 missed=1 unexplained=0 undecided=0

    """
  without_fault = plain_timeline(link, with_open(Recording { from }, :a, 5, 7))
  expect without_fault.contains(
    "until 2.000ms; false difference 50 A, enough to disconnect; no slope restrains it\n"
  )
  expect without_fault.contains(
    "misaligned samples differed by 57 A at 2.000ms; aligned, they differ by 7 A\n"
  )
}

test "a false difference that equals the threshold is enough to disconnect" {
  (amps, ending) = each((300, "300 A, enough to disconnect; needs a slope of 24%"), (299, "299 A"))
  surge = steady([(:a, 100, 1000 + amps), (:b, 100, -1000 - amps)])
  expect plain_timeline(slow_ring("at 0ms delay main b a 12ms"), surge)
    .contains("false difference {ending}\n")
}

test "a run with no samples has an empty timeline" {
  expect build(link_with(""), Recording { from: Both { a: [], b: [] } }) == []
}

// The timeline of a steady 100 ms, in which b opens at 30 ms.
fn with_b_opening(lines: Str, changes: [(End, Size, Amps)]) -> Text {
  script = script_with("interval 1ms\n{lines}", duration: "100ms", main: "1ms", backup: "2ms")
  plain_timeline(link_of(script), with_open(steady(changes, samples: 100), :b, 30, 99))
}

fn justified_by(evidence: Str) -> Text {
  "30.000ms  JUSTIFIED    b disconnects: aligned samples differed by {evidence}\n"
}

const drop = "at 20ms drop a"
const blames_the_loss = "30.000ms  LINK         b disconnects: the line was healthy, but the remote sample of 28.000ms was lost\n"

test "a fault up to half a cycle after a disconnection outranks the link" {
  text = with_b_opening(drop, [(:b, 40, -700)])
  expect text.contains(justified_by("300 A at 40.000ms"))
  expect text.ends_with("total justified=1 link=0 missed=1 unexplained=0 undecided=0\n")
  expect with_b_opening(drop, [(:b, 40, -701)]).contains(blames_the_loss)
  expect with_b_opening(drop, [(:b, 41, -700)]).contains(blames_the_loss)
}

test "the half cycle is that of the script's frequency" {
  lines = "{drop}\nfrequency 60"
  expect with_b_opening(lines, [(:b, 38, -700)]).contains(justified_by("300 A at 38.000ms"))
  expect with_b_opening(lines, [(:b, 39, -700)]).contains(blames_the_loss)
}

test "a fault up to half a cycle later justifies what nothing else explains" {
  expect with_b_opening("", [(:b, 40, -700)]).contains(justified_by("300 A at 40.000ms"))
  expect with_b_opening("", [(:b, 41, -700)]).contains("30.000ms  UNEXPLAINED  b disconnects")
}

test "a verdict names the first faulty sample after it, unless one before it counts" {
  expect with_b_opening(drop, [(:b, 33, -600), (:b, 35, -500)])
    .contains(justified_by("400 A at 33.000ms"))
  expect with_b_opening(drop, [(:b, 25, -650), (:b, 33, -600), (:b, 35, -500)])
    .contains(justified_by("350 A at 25.000ms"))
}

// The verdict on a's opening at that sample, on the slow ring, without its time.
fn verdict_line(events: Str, recording: Recording, opening: Size) -> Text {
  text = plain_timeline(slow_ring(events), with_open(recording, :a, opening, 299))
  lines_with("disconnects", text).join("\n").replace("{opening}.000ms  ", "")
}

fn blames_loss_of(taken: Str) -> Text {
  "LINK         a disconnects: the line was healthy, but the remote sample of {taken} was lost"
}

const unexplained = "UNEXPLAINED  a disconnects: neither the line nor the link gave it a reason"
const one_dropped = "at 100ms drop b\nat 101ms resume b"
const on_backup = "at 0ms reroute a backup\nat 0ms reroute b backup"

test "a lost sample explains a disconnection from when it's due until the deadline after" {
  expect verdict_line(one_dropped, steady([]), each(101, 106, 147)) == unexplained
  expect verdict_line(one_dropped, steady([]), each(107, 146)) == blames_loss_of("100.000ms")
}

test "of many lost samples, the last that was due is named" {
  expect verdict_line("at 100ms drop b", steady([]), 110) == blames_loss_of("103.000ms")
}

test "a lost sample is due later on a slower way" {
  events = "{on_backup}\n{one_dropped}"
  expect verdict_line(events, steady([]), each(101, 150, 191)) == unexplained
  expect verdict_line(events, steady([]), each(151, 190)) == blames_loss_of("100.000ms")
}

test "a sample that meets a cut is due by the delays that it would have met beyond it" {
  events = """
    {on_backup}
    at 100ms cut backup b hill
    at 101ms repair backup b hill
    at 130ms delay backup hill a 25ms
    """
  expect verdict_line(events, steady([]), 155) == unexplained
  expect verdict_line(events, steady([]), 156) == blames_loss_of("100.000ms")
  expect plain_timeline(slow_ring(events), steady([]))
    .contains("100.000ms  loss         b to a: 1 sample lost on backup, cut from b to hill\n")
}

test "a faulty sample that's lost both ways is on the ring until it's due" {
  events = "{on_backup}\n{one_dropped}\nat 100ms drop a\nat 101ms resume a"
  faulty = steady([(:b, 100, -500)])
  expect verdict_line(events, faulty, each(151, 190))
    == "JUSTIFIED    a disconnects: aligned samples differed by 500 A at 100.000ms"
  expect verdict_line(events, faulty, 191) == unexplained
}

test "a lost sample keeps to the way that it set out on, and later ones can be due before it" {
  // Sample 100 is due at 150 ms, and samples 101 to 119 are due by 125 ms.
  events = "at 100ms reroute b backup\nat 101ms reroute b main\nat 100ms drop b\nat 120ms resume b"
  expect verdict_line(events, steady([]), 150) == blames_loss_of("119.000ms")
  expect verdict_line(events, steady([]), 151) == blames_loss_of("100.000ms")
}

test "of two lost samples that are due at once, the later is named" {
  // Sample 100 takes that long, and sample 101 takes 6 ms.
  (delay, named) = each((6999, "101.000ms"), (7000, "101.000ms"), (7001, "100.000ms"))
  events = """
    at 100ms drop b
    at 102ms resume b
    at 100ms delay main b a {delay}us
    at 101ms delay main b a 6ms
    """
  expect verdict_line(events, steady([]), 110) == blames_loss_of(named)
}

test "a tie between a lost sample and a misaligned one goes to the later, whichever was lost" {
  // Samples 100 and 101 are both due at 111 ms. If it arrives, a takes 100 for 102.5 ms, and 101
  // for 103 ms, when the load is briefly much higher.
  tied = "at 100ms delay main b a 11ms\nat 101ms delay main b a 10ms\nat 102ms delay main b a 6ms"
  surge = steady([(:a, 103, 2000), (:b, 103, -2000)])
  expect verdict_line("{tied}\n{one_dropped}", surge, 112)
    .contains("misaligned samples differed by 1000 A at 101.000ms")
  expect verdict_line("{tied}\nat 101ms drop b\nat 102ms resume b", surge, 112)
    == blames_loss_of("101.000ms")
}

test "samples that are lost alike share a line, however their due times differ" {
  (loss, wording) = each(("drop b", "dropped"), ("cut main b a", "lost on main, cut from b to a"))
  link = slow_ring("at 100ms {loss}\nat 150ms delay main b a 9ms")
  expect lines_with("loss", plain_timeline(link, steady([])))
    == ["100.000ms  loss         b to a: 200 samples {wording}"]
}

// What the imbalance lines on the slow ring say after their delays.
fn false_differences(events: Str, recording: Recording) -> List<Text> {
  lines_with("imbalance", plain_timeline(slow_ring(events), recording))
    .map(line => copy (line.cut(';').1 else panic("it has a second part")).trim())
}

const counted = "false difference 400 A, enough to disconnect; needs a slope of 29%"
const left_out = "false difference 0 A"
const unknown = "false difference unknown, too near a fault"

test "samples within half a cycle of a faulty one make no false difference" {
  (surge, ending) = each((89, counted), (90, left_out), (110, left_out), (111, counted))
  recording = steady(through_at(surge, 1400) + [(:b, 100, -500)])
  expect false_differences("at 0ms delay main b a 12ms", recording) == [ending, ending]
}

test "a sample counts if a fault lies between its two instants, but is far from both" {
  // a takes sample 85 for 115, and b takes 115 for 85. Each also sets the surge against 55 ms, but
  // the fault there leaves that out.
  recording = steady(through_at(85, 1400) + [(:b, 55, -500), (:b, 100, -500)])

  // The surge is over a cycle old when either sample is due, so their limits go by 1000 A.
  ending = "false difference 400 A, enough to disconnect; needs a slope of 41%"
  expect false_differences("at 0ms delay main b a 66ms", recording) == [ending, ending]
}

test "a sample in the middle of a fault counts if no faulty one is within half a cycle" {
  // At 40 Hz, samples 100 and 126 are one fault, and each is just over half a cycle from 113 ms.
  // a takes sample 113 for 0.4 ms later. b's imbalance is the echo of that, in sample 120.
  events = "frequency 40\nat 113ms delay main b a 6800us\nat 114ms delay main b a 6ms"
  recording = steady(through_at(113, 1400) + [(:b, 100, -500), (:b, 126, -500)])
  expect lines_with("  fault  ", plain_timeline(slow_ring(events), recording)).size == 1
  expect false_differences(events, recording) == ["false difference 160 A", unknown]
}

test "the instant that a sample is taken for counts to the microsecond" {
  // Half a cycle is 8333.3 us at 60 Hz. a takes sample 91 for 666 or 667 us later.
  (delay, ending) = each((7332, left_out), (7334, unknown))
  events = "frequency 60\nat 91ms delay main b a {delay}us\nat 92ms drop b"
  expect false_differences(events, steady([(:b, 100, -500)]))[0] == ending
}

test "a stretch's last half cycle is left out once a fault is recorded after it" {
  events = "at 0ms delay main b a 12ms"
  whole = steady(through_at(95, 1400) + [(:b, 100, -500)])
  (size, ending) = each((100, counted), (101, left_out))
  so_far = Recording { from: Both { a: whole.from.a[..size], b: whole.from.b[..size] } }
  expect false_differences(events, so_far) == [ending, ending]
}

test "with samples over half a cycle apart, one that counts can be read off a faulty neighbor" {
  // Half a cycle is 0.5 ms. a takes sample 99 for 0.25 ms later, a quarter of the way to the fault.
  events = "frequency 1000\nat 99ms delay main b a 6500us\nat 100ms drop b"
  expect false_differences(events, steady([(:a, 100, 2000)]))[0] == "false difference 250 A"
}

test "a lost sample only explains a disconnection if the device's own reaches its limit" {
  // Sample 100 is due at 106 ms, so its limit goes by samples 86 to 106.
  events = "slope 50\n{one_dropped}"
  expect verdict_line(events, steady(through_at(each(86, 106), -2001)), 107) == unexplained
  (number, amps) = each((85, -2001), (107, -2001), (86, -2000), (106, -2000))
  expect verdict_line(events, steady(through_at(number, amps)), 107) == blames_loss_of("100.000ms")
}

test "a misaligned sample only explains a disconnection if its difference reaches the limit" {
  // a takes sample 100 for 103 ms, when the load is 2000 A, and so sees a difference of 1000 A.
  events = "at 100ms delay main b a 12ms\nat 101ms delay main b a 6ms"
  surge = steady(through_at(103, 2000))
  expect verdict_line("slope 50\n{events}", surge, 113)
    .contains("misaligned samples differed by 1000 A at 100.000ms")
  expect verdict_line("slope 51\n{events}", surge, 113) == unexplained
}

test "a fault that's below the limit still justifies a disconnection" {
  expect verdict_line("slope 50\n{each("", one_dropped)}", steady([(:b, 100, -501)]), 107)
    == "JUSTIFIED    a disconnects: aligned samples differed by 499 A at 100.000ms"
}

// a takes only sample 100 for another instant, 103 ms. It's due at 112 ms, and is the last to
// arrive.
const one_misaligned = "at 100ms delay main b a 12ms\nat 101ms drop b"

test "the needed slope goes up to 100, and a limit that's just reached isn't enough" {
  (amps, slope, ending) = each(
    (1, 100, "999 A, restrained; needs a slope of 100%"),
    (1, 99, "999 A, enough to disconnect; needs a slope of 100%"),
    (0, 100, "1000 A, enough to disconnect; no slope restrains it"),
    (700, 30, "300 A, enough to disconnect; needs a slope of 31%"),
    (701, 30, "299 A"),
  )
  expect false_differences("slope {slope}\n{one_misaligned}", steady(through_at(103, amps)))[0]
    == "false difference {ending}"
}

test "no slope restrains a sample that's due after a cycle with no current" {
  var from = steady([]).from
  for number in 101..300 { (from.a[number].amps, from.b[number].amps) = (0, 0) }
  events = "slope 100\nat 100ms delay main b a 21ms\nat 101ms drop b"
  expect false_differences(events, Recording { from })[0]
    == "false difference 1000 A, enough to disconnect; no slope restrains it"
}

test "each sample goes by its own limit, so the largest false difference needn't set the slope" {
  recording = steady(through_at(100, 500) + through_at(200, 1800))
  expect false_differences("slope 50\nat 0ms delay main b a 12ms", recording)[0]
    == "false difference 800 A, enough to disconnect; needs a slope of 51%"
}

test "a sample that's due after the last recorded one has that one's limit, until more come" {
  whole = steady(through_at(103, 500) + through_at(112, 2000))
  (size, needed) = each((112, 51), (113, 26))
  so_far = Recording { from: Both { a: whole.from.a[..size], b: whole.from.b[..size] } }
  expect false_differences(one_misaligned, so_far)[0].ends_with("needs a slope of {needed}%")
}

// The time, the device and the reason of each MISSED line, on the slow ring with a slope of 50.
fn misses_with(events: Str, recording: Recording) -> List<Text> {
  lines_with("MISSED", plain_timeline(slow_ring("slope 50\n{events}"), recording)).map(
    line => line
      .replace("  MISSED      ", "")
      .replace(" stays closed for the whole deadline of 40.000ms", "")
  )
}

fn both_missed(a_reason: Str, b_reason: Str) -> List<Text> {
  ["100.000ms a; {a_reason}", "100.000ms b; {b_reason}"]
}

const restrained = "the slope restrained it"
const late = "the samples were lost or late"
const hidden = "the link's timing hid the fault"
const suspect = "suspect the device"

test "a fault below the limit is missed for the slope, whether or not its samples arrive" {
  (events, weak) = (each("", one_dropped), steady([(:b, 100, -501)]))
  expect misses_with(events, weak) == both_missed(restrained, restrained)
  expect misses_with(events, with_open(weak, :a, 107, 299)) == ["100.000ms b; {restrained}"]
}

test "a fault that reaches the limit is the device's miss, unless its samples are lost or late" {
  (events, a_reason) = each(
    ("", suspect),
    (one_dropped, late),
    ("at 0ms delay main b a 39ms", suspect),
    ("at 0ms delay main b a 39999us", suspect),
    ("at 0ms delay main b a 40ms", late),
    ("at 0ms delay main b a 1s", late),
  )
  expect misses_with(events, steady([(:b, 100, -500)]))[0] == "100.000ms a; {a_reason}"
  expect misses_with(each("", one_dropped), steady([(:b, 100, -500)]))[1]
    == "100.000ms b; {suspect}"
}

test "the link's timing hides a fault from a device that's misaligned, or has no round trip" {
  faulty = steady([(:b, 100, -500)])
  expect misses_with("at 0ms delay main b a 12ms", faulty) == both_missed(suspect, hidden)
  expect misses_with("at 0ms drop a", faulty) == both_missed(hidden, late)
}

test "a sample is late if it arrives after the last one within the deadline is taken" {
  events = "deadline 40900us\nat 0ms delay main b a 40500us"
  expect misses_with(events, steady([(:b, 100, -500)]))[0].ends_with(late)
}

test "the sample that gets furthest gives the reason, but no two share the steps" {
  weak = (End.b, Size(100), Amps(-501))
  expect misses_with("", steady([weak, (:b, 110, -500), (:b, 120, -501)]))
    == both_missed(suspect, suspect)

  // One arrives but is below the limit, and the other reaches it but is lost.
  expect misses_with("at 110ms drop b", steady([weak, (:b, 110, -500)]))
    == both_missed(late, suspect)
}

test "a reason goes by the samples up to a deadline after the line's time" {
  (strong, reason) = each((140, late), (141, restrained))
  recording = steady([(:b, 100, -501), (:b, 120, -501), (:b, strong, -500)])
  expect misses_with("", recording) == both_missed(reason, reason)
}

test "a reason leaves out the fault's samples from before the line's time" {
  recording = with_open(steady([(:b, 90, -500), (:b, 100, -501)]), :a, 97, 99)
  expect misses_with("", recording) == ["90.000ms b; {suspect}", "100.000ms a; {restrained}"]
}

test "a reason leaves out the next fault's samples, though they're within the deadline" {
  expect misses_with("", steady([(:b, 100, -501), (:b, 121, -500)]))
    == both_missed(suspect, suspect)
  expect misses_with("", steady([(:b, 100, -501), (:b, 122, -500)]))
    == both_missed(restrained, restrained) + ["122.000ms a; {suspect}", "122.000ms b; {suspect}"]
}
