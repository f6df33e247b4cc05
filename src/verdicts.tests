import ./fixtures {
  healthy, link_of, link_with, one_dropped, script_with, slow_ring, steady, through_at, with_fault,
  with_open,
}
import ./line { Amps }
import ./playing { infeed, play }
import ./reading { lines_with, outcomes_in, plain_timeline }

// The verdict on a's opening at that sample.
fn verdict(events: Str, recording: Recording, opening: Size) -> Verdict {
  [only] = disconnections(link_with(events), with_open(recording, :a, opening, 799), :a)
    else panic("expected one disconnection")
  only.verdict
}

const unbalanced = "at 0ms reroute b backup"

test "the link is blamed when its imbalance reaches the threshold on a healthy line" {
  expect verdict(unbalanced, healthy(1000), 400)
    is :link(_, :misaligned(Comparison { delay: 6500, echo: 500, .. }))
  expect verdict(unbalanced, healthy(300), 400) == :unexplained
  expect verdict("", healthy(1000), 400) == :unexplained
}

test "a real fault justifies a disconnection, however bad the link is" {
  expect verdict(
    each("", unbalanced, "at 0ms drop b"),
    with_fault(healthy(1000), 390, 390, each(300, -300)),
    400,
  ) == :justified(390)
  expect verdict(unbalanced, with_fault(healthy(1000), 390, 390, 299), 400) is :link(_, _)
}

test "a fault counts from half a cycle before it until the deadline after its samples arrive" {
  faulty = with_fault(healthy(1000), 100, 100, 5000)
  expect verdict("", faulty, 59) == :unexplained
  expect verdict("", faulty, each(60, 99)) == :justified(100)
  expect verdict("", faulty, 100) == :justified(100)
  expect verdict("", faulty, 262) == :justified(100)
  expect verdict("", faulty, 263) == :unexplained
  expect verdict("at 0ms delay main b a 100ms", faulty, 660) == :justified(100)
  expect verdict("at 0ms delay main b a 100ms", faulty, 661) is not :justified(_)
}

test "a verdict names the faulty sample that left the ring last, or the later of two that tie" {
  faulty = with_fault(healthy(1000), 100, 101, 5000)

  // Sample 100 takes that long, and sample 101 is taken 250 us later and takes 500 us.
  (delay, named) = each((749, 101), (750, 101), (751, 100))
  events = "at 25ms delay main b a {delay}us\nat 25.25ms delay main b a 500us"
  expect verdict(events, faulty, 110) == :justified(named)
}

test "each disconnection looks ahead to its own next fault" {
  var recording = with_fault(with_fault(healthy(1000), 100, 100, 5000), 500, 510, 5000)
  for opening in [70, 90, 400, 480] { recording = with_open(recording, :a, opening, opening) }
  expect disconnections(link_with(""), recording, :a).map(each => each.verdict)
    == [:justified(100), :justified(100), :unexplained, :justified(500)]
}

test "an imbalance explains nothing before its samples arrive, or long after it's gone" {
  events = "at 50ms reroute b backup\nat 50.25ms reroute b main"
  expect verdict(events, healthy(1000), 226) == :unexplained
  expect verdict(events, healthy(1000), each(227, 386)) is :link(200, :misaligned(_))
  expect verdict(events, healthy(1000), 500) == :unexplained
}

test "lost samples explain a disconnection if the load reaches the threshold" {
  expect verdict("at 50ms drop b", healthy(1000), 221) == :link(218, :lost)
  expect verdict("at 50ms drop b", healthy(299), 221) == :unexplained
  expect verdict("at 50ms drop a", healthy(1000), 221) == :unexplained
}

test "a lost sample counts from when it's due, however far it got" {
  // b's sample 100 is taken at 25 ms, meets the cut at 29.5 ms, and is due at 31.5 ms.
  events = """
    at 25ms reroute b backup
    at 25.25ms reroute b main
    at 0ms cut backup hill a
    """
  expect verdict(events, healthy(1000), each(127, 286)) == :link(100, :lost)
  expect verdict(events, healthy(1000), each(101, 126, 287)) == :unexplained

  // If it's faulty, it's on the ring until then, though a's sample of that instant takes 500 us.
  faulty = with_fault(healthy(1000), 100, 100, 5000)
  expect verdict(events, faulty, 286) == :justified(100)
  expect verdict(events, faulty, 287) == :unexplained
}

test "a lost sample doesn't explain an opening after the breaker has long since closed again" {
  // Sample 100 is due when sample 102 is taken, and half a cycle is 40 samples.
  link = link_with("at 25ms drop b\nat 25.25ms resume b")
  (closed_at, second) = each((142, Verdict.link(100, :lost)), (143, Verdict.unexplained))
  recording = with_open(with_open(healthy(1000), :a, 103, closed_at - 1), :a, 200, 799)

  // The other breaker has no part in it.
  expect disconnections(link, with_open(recording, :b, 103, 190), :a).map(each => each.verdict)
    == [:link(100, :lost), second]
}

test "each opening is a disconnection, even at the first sample" {
  recording = with_open(with_open(healthy(0), :b, 0, 5), :b, 7, 7)
  expect disconnections(link_with(""), recording, :b).map(each => each.number) == [0, 7]
  expect disconnections(link_with(""), recording, :a) == []
}

// The timeline of a steady 100 ms, in which b opens at 30 ms.
fn with_b_opening(lines: Str, changes: [(End, Size, Amps)]) -> Text {
  script = script_with("interval 1ms\n{lines}", duration: "100ms", main: "1ms", backup: "2ms")
  plain_timeline(link_of(script), with_open(steady(changes, samples: 100), :b, 30, 99))
}

fn justified_by(evidence: Str) -> Text {
  "30.000ms  JUSTIFIED    b disconnects: aligned samples differed by {evidence}\n"
}

const drop = "at 20ms drop a"
const blames_the_loss = "30.000ms  LINK         b disconnects: the line was healthy, but the remote sample of 28.000ms was lost\n"

test "a fault up to half a cycle after a disconnection outranks the link" {
  text = with_b_opening(drop, [(:b, 40, -700)])
  expect text.contains(justified_by("300 A at 40.000ms"))
  expect text.ends_with("total justified=1 link=0 missed=1 unexplained=0 undecided=0\n")
  expect with_b_opening(drop, [(:b, 40, -701)]).contains(blames_the_loss)
  expect with_b_opening(drop, [(:b, 41, -700)]).contains(blames_the_loss)
}

test "the half cycle is that of the script's frequency" {
  lines = "{drop}\nfrequency 60"
  expect with_b_opening(lines, [(:b, 38, -700)]).contains(justified_by("300 A at 38.000ms"))
  expect with_b_opening(lines, [(:b, 39, -700)]).contains(blames_the_loss)
}

test "a fault up to half a cycle later justifies what nothing else explains" {
  expect with_b_opening("", [(:b, 40, -700)]).contains(justified_by("300 A at 40.000ms"))
  expect with_b_opening("", [(:b, 41, -700)]).contains("30.000ms  UNEXPLAINED  b disconnects")
}

test "a verdict names the first faulty sample after it, unless one before it counts" {
  expect with_b_opening(drop, [(:b, 33, -600), (:b, 35, -500)])
    .contains(justified_by("400 A at 33.000ms"))
  expect with_b_opening(drop, [(:b, 25, -650), (:b, 33, -600), (:b, 35, -500)])
    .contains(justified_by("350 A at 25.000ms"))
}

// The verdict on a's opening at that sample, on the slow ring, without its time.
fn verdict_line(events: Str, recording: Recording, opening: Size) -> Text {
  text = plain_timeline(slow_ring(events), with_open(recording, :a, opening, 299))
  lines_with("disconnects", text).join("\n").replace("{opening}.000ms  ", "")
}

fn blames_loss_of(taken: Str) -> Text {
  "LINK         a disconnects: the line was healthy, but the remote sample of {taken} was lost"
}

const unexplained = "UNEXPLAINED  a disconnects: neither the line nor the link gave it a reason"
const on_backup = "at 0ms reroute a backup\nat 0ms reroute b backup"

test "a lost sample explains a disconnection from when it's due until the deadline after" {
  expect verdict_line(one_dropped, steady([]), each(101, 106, 147)) == unexplained
  expect verdict_line(one_dropped, steady([]), each(107, 146)) == blames_loss_of("100.000ms")
}

test "of many lost samples, the last that was due is named" {
  expect verdict_line("at 100ms drop b", steady([]), 110) == blames_loss_of("103.000ms")
}

test "a lost sample is due later on a slower way" {
  events = "{on_backup}\n{one_dropped}"
  expect verdict_line(events, steady([]), each(101, 150, 191)) == unexplained
  expect verdict_line(events, steady([]), each(151, 190)) == blames_loss_of("100.000ms")
}

test "a sample that meets a cut is due by the delays that it would have met beyond it" {
  events = """
    {on_backup}
    at 100ms cut backup b hill
    at 101ms repair backup b hill
    at 130ms delay backup hill a 25ms
    """
  expect verdict_line(events, steady([]), 155) == unexplained
  expect verdict_line(events, steady([]), 156) == blames_loss_of("100.000ms")
  expect plain_timeline(slow_ring(events), steady([]))
    .contains("100.000ms  loss         b to a: 1 sample lost on backup, cut from b to hill\n")
}

test "a faulty sample that's lost both ways is on the ring until it's due" {
  events = "{on_backup}\n{one_dropped}\nat 100ms drop a\nat 101ms resume a"
  faulty = steady([(:b, 100, -500)])
  expect verdict_line(events, faulty, each(151, 190))
    == "JUSTIFIED    a disconnects: aligned samples differed by 500 A at 100.000ms"
  expect verdict_line(events, faulty, 191) == unexplained
}

test "a lost sample keeps to the way that it set out on, and later ones can be due before it" {
  // Sample 100 is due at 150 ms, and samples 101 to 119 are due by 125 ms.
  events = "at 100ms reroute b backup\nat 101ms reroute b main\nat 100ms drop b\nat 120ms resume b"
  expect verdict_line(events, steady([]), 150) == blames_loss_of("119.000ms")
  expect verdict_line(events, steady([]), 151) == blames_loss_of("100.000ms")
}

test "of two lost samples that are due at once, the later is named" {
  // Sample 100 takes that long, and sample 101 takes 6 ms.
  (delay, named) = each((6999, "101.000ms"), (7000, "101.000ms"), (7001, "100.000ms"))
  events = """
    at 100ms drop b
    at 102ms resume b
    at 100ms delay main b a {delay}us
    at 101ms delay main b a 6ms
    """
  expect verdict_line(events, steady([]), 110) == blames_loss_of(named)
}

test "a tie between a lost sample and a misaligned one goes to the later, whichever was lost" {
  // Samples 100 and 101 are both due at 111 ms. If it arrives, a takes 100 for 102.5 ms, and 101
  // for 103 ms, when the load is briefly much higher.
  tied = "at 100ms delay main b a 11ms\nat 101ms delay main b a 10ms\nat 102ms delay main b a 6ms"
  surge = steady([(:a, 103, 2000), (:b, 103, -2000)])
  expect verdict_line("{tied}\n{one_dropped}", surge, 112)
    .contains("misaligned samples differed by 1000 A at 101.000ms")
  expect verdict_line("{tied}\nat 101ms drop b\nat 102ms resume b", surge, 112)
    == blames_loss_of("101.000ms")
}

test "a lost sample only explains a disconnection if the device's own reaches its limit" {
  // Sample 100 is due at 106 ms, so its limit goes by samples 86 to 106.
  events = "slope 50\n{one_dropped}"
  expect verdict_line(events, steady(through_at(each(86, 106), -2001)), 107) == unexplained
  (number, amps) = each((85, -2001), (107, -2001), (86, -2000), (106, -2000))
  expect verdict_line(events, steady(through_at(number, amps)), 107) == blames_loss_of("100.000ms")
}

test "a misaligned sample only explains a disconnection if its difference reaches the limit" {
  // a takes sample 100 for 103 ms, when the load is 2000 A, and so sees a difference of 1000 A.
  events = "at 100ms delay main b a 12ms\nat 101ms delay main b a 6ms"
  surge = steady(through_at(103, 2000))
  expect verdict_line("slope 50\n{events}", surge, 113)
    .contains("misaligned samples differed by 1000 A at 100.000ms")
  expect verdict_line("slope 51\n{events}", surge, 113) == unexplained
}

test "a fault that's below the limit still justifies a disconnection" {
  expect verdict_line("slope 50\n{each("", one_dropped)}", steady([(:b, 100, -501)]), 107)
    == "JUSTIFIED    a disconnects: aligned samples differed by 499 A at 100.000ms"
}

// This imbalance is too small to disconnect a healthy line, but lets a device see a fault early.
fn slightly_unbalanced() -> Link {
  link_of(script_with("at 0ms delay main b a 2ms", duration: "200ms", backup: "2ms"))
}

test "a fault justifies the disconnections that come before its samples reach the threshold" {
  link = slightly_unbalanced()
  text = plain_timeline(link, play(link, [infeed(100ms, 60ms, 400)]))
  expect lines_with("disconnects", text) == [
    "101.500ms  JUSTIFIED    b disconnects: aligned samples differed by 305 A at 102.750ms",
    "102.250ms  JUSTIFIED    a disconnects: aligned samples differed by 305 A at 102.750ms",
  ]
  expect text.ends_with("\ntotal justified=2 link=0 missed=0 unexplained=0 undecided=0\n")
}

test "the link isn't blamed for a fault, wherever in the cycle it begins" {
  link = slightly_unbalanced()
  expect outcomes_in(plain_timeline(link, play(link))) == []
  recording = play(link, [infeed(each(100..120) * 1ms, 60ms, 400)])
  expect outcomes_in(plain_timeline(link, recording)) == ["JUSTIFIED", "JUSTIFIED"]
}

// a's misses and verdicts when a fault's last sample leaves the ring at 120.250ms. It's open from
// 101.000ms until the sample before `closed_at`, if that's given, and from 150.000ms on.
fn outcomes_at_a(closed_at: Int?) -> List<Text> {
  link = link_of(script_with(""))
  var from = play(link, [infeed(100ms, 20ms, 4000)]).from
  for number in 0..from.a.size {
    time = number * 250
    is_open = time >= 150_000 or (closed_at is some(closing) and 101_000 <= time < closing)
    from.a[number].breaker = if is_open { :open } else { :closed }
  }

  text = plain_timeline(link, Recording { from })
  lines_with("MISSED       a", text) + lines_with("a disconnects", text)
}

test "a verdict looks back exactly half a cycle before its breaker closed again" {
  first = "101.000ms  JUSTIFIED    a disconnects: aligned samples differed by 1236 A at 101.000ms"
  late = "150.000ms  JUSTIFIED    a disconnects: aligned samples differed by 314 A at 119.750ms"
  expect outcomes_at_a(130_250) == [first, late]
  expect outcomes_at_a(130_500) == [
    first,
    "150.000ms  UNEXPLAINED  a disconnects: neither the line nor the link gave it a reason",
  ]
  expect outcomes_at_a(none) == [
    "100.250ms  MISSED       a stays closed for the whole deadline of 40.000ms; suspect the device",
    late,
  ]
}

test "a breaker that really stops the current clears the link" {
  link = link_of(script_with("at 100ms reroute b backup"))

  // The link opens a at 106.750ms, and b at 108.500ms.
  var from = healthy(1000, samples: 1200).from
  for number in 427..1200 { from.a[number] = Sample { amps: 0, breaker: :open } }
  for number in 434..1200 { from.b[number] = Sample { amps: 0, breaker: :open } }
  text = plain_timeline(link, Recording { from })
  expect lines_with("aligned samples differ", text) == [
    "106.750ms  fault        aligned samples differ by up to 853 A, until 108.250ms",
    "106.750ms  JUSTIFIED    a disconnects: aligned samples differed by 853 A at 106.750ms",
    "108.500ms  JUSTIFIED    b disconnects: aligned samples differed by 522 A at 108.250ms",
  ]
  expect lines_with("imbalance", text).map(line => line.ends_with("false difference 0 A"))
    == [true, true]
  expect text.contains("total justified=2 link=0 ")
}

test "one lost sample explains any disconnection for a deadline" {
  link = link_of(script_with("at 105ms drop b\nat 105250us resume b"))
  recording = with_open(healthy(1000, samples: 1200), :a, 580, 1199)
  expect lines_with("disconnects", plain_timeline(link, recording)) == [
    "145.000ms  LINK         a disconnects: the line was healthy, but the remote sample of 105.000ms was lost",
  ]
}

test "with a deadline under half a cycle, a LINK can come from a sample that no imbalance counts" {
  events = "at 0ms reroute b backup\ndeadline 5ms\nat 90ms drop b\nat 95ms resume b"
  link = link_of(script_with(events, backup: "900us"))
  recording = play(link, [infeed(92ms, 2ms, 4000)], outside: [infeed(100ms, 3ms, 10_000)])
  text = plain_timeline(link, recording)
  expect lines_with("at a:", text).map(line => line.ends_with("false difference 62 A"))
    == [true, true]
  expect lines_with("a disconnects", text) == [
    "101.000ms  LINK         a disconnects: misaligned samples differed by 690 A at 100.000ms; aligned, they differ by 0 A",
  ]
}
