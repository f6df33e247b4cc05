import ./fixtures { healthy, link_with, with_fault, with_open }

// The verdict on a's opening at that sample.
fn verdict(events: Str, recording: Recording, opening: Size) -> Verdict {
  [only] = disconnections(link_with(events), with_open(recording, :a, opening, 799), :a)
    else panic("expected one disconnection")
  only.verdict
}

const unbalanced = "at 0ms reroute b backup"

test "the link is blamed when its imbalance reaches the threshold on a healthy line" {
  expect verdict(unbalanced, healthy(1000), 400)
    is :link(:misaligned(_, Comparison { delay: 6500, echo: 500, .. }))
  expect verdict(unbalanced, healthy(300), 400) == :unexplained
  expect verdict("", healthy(1000), 400) == :unexplained
}

test "a real fault justifies a disconnection, however bad the link is" {
  expect verdict(
    each("", unbalanced, "at 0ms drop b"),
    with_fault(healthy(1000), 390, 390, each(300, -300)),
    400,
  ) == :justified(390)
  expect verdict(unbalanced, with_fault(healthy(1000), 390, 390, 299), 400) is :link(_)
}

test "a fault counts from half a cycle before it until the deadline after its samples arrive" {
  faulty = with_fault(healthy(1000), 100, 100, 5000)
  expect verdict("", faulty, 59) == :unexplained
  expect verdict("", faulty, each(60, 99)) == :justified(100)
  expect verdict("", faulty, 100) == :justified(100)
  expect verdict("", faulty, 262) == :justified(100)
  expect verdict("", faulty, 263) == :unexplained
  expect verdict("at 0ms delay main b a 100ms", faulty, 660) == :justified(100)
  expect verdict("at 0ms delay main b a 100ms", faulty, 661) is not :justified(_)
}

test "a verdict names the faulty sample that left the ring last, or the later of two that tie" {
  faulty = with_fault(healthy(1000), 100, 101, 5000)

  // Sample 100 takes that long, and sample 101 is taken 250 us later and takes 500 us.
  (delay, named) = each((749, 101), (750, 101), (751, 100))
  events = "at 25ms delay main b a {delay}us\nat 25.25ms delay main b a 500us"
  expect verdict(events, faulty, 110) == :justified(named)
}

test "each disconnection looks ahead to its own next fault" {
  var recording = with_fault(with_fault(healthy(1000), 100, 100, 5000), 500, 510, 5000)
  for opening in [70, 90, 400, 480] { recording = with_open(recording, :a, opening, opening) }
  expect disconnections(link_with(""), recording, :a).map(each => each.verdict)
    == [:justified(100), :justified(100), :unexplained, :justified(500)]
}

test "an imbalance explains nothing before its samples arrive, or long after it's gone" {
  events = "at 50ms reroute b backup\nat 50.25ms reroute b main"
  expect verdict(events, healthy(1000), 226) == :unexplained
  expect verdict(events, healthy(1000), each(227, 386)) is :link(:misaligned(200, _))
  expect verdict(events, healthy(1000), 500) == :unexplained
}

test "lost samples explain a disconnection if the load reaches the threshold" {
  expect verdict("at 50ms drop b", healthy(1000), 221) == :link(:lost(218))
  expect verdict("at 50ms drop b", healthy(299), 221) == :unexplained
  expect verdict("at 50ms drop a", healthy(1000), 221) == :unexplained
}

test "a lost sample counts from when it's due, however far it got" {
  // b's sample 100 is taken at 25 ms, meets the cut at 29.5 ms, and is due at 31.5 ms.
  events = """
    at 25ms reroute b backup
    at 25.25ms reroute b main
    at 0ms cut backup hill a
    """
  expect verdict(events, healthy(1000), each(127, 286)) == :link(:lost(100))
  expect verdict(events, healthy(1000), each(101, 126, 287)) == :unexplained

  // If it's faulty, it's on the ring until then, though a's sample of that instant takes 500 us.
  faulty = with_fault(healthy(1000), 100, 100, 5000)
  expect verdict(events, faulty, 286) == :justified(100)
  expect verdict(events, faulty, 287) == :unexplained
}

test "a lost sample doesn't explain an opening after the breaker has long since closed again" {
  // Sample 100 is due when sample 102 is taken, and half a cycle is 40 samples.
  link = link_with("at 25ms drop b\nat 25.25ms resume b")
  (closed_at, second) = each((142, Verdict.link(:lost(100))), (143, Verdict.unexplained))
  recording = with_open(with_open(healthy(1000), :a, 103, closed_at - 1), :a, 200, 799)

  // The other breaker has no part in it.
  expect disconnections(link, with_open(recording, :b, 103, 190), :a).map(each => each.verdict)
    == [:link(:lost(100)), second]
}

test "each opening is a disconnection, even at the first sample" {
  recording = with_open(with_open(healthy(0), :b, 0, 5), :b, 7, 7)
  expect disconnections(link_with(""), recording, :b).map(each => each.number) == [0, 7]
  expect disconnections(link_with(""), recording, :a) == []
}
