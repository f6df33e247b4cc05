import ./fixtures { healthy, link_with }

// The brief timeline's lines that have that word, without their margins.
fn lines_with(word: Str, link: Link, recording: Recording) -> List<Text> {
  plain = timeline.build(link, recording)
  lines(plain)
    .map(line => copy line.text(plain, link, recording).trim())
    .filter(text => text.contains(word))
}

fn b_to_a(events: Str) -> List<Text> { lines_with("b to a", link_with(events), healthy(1000)) }

test "a direction's route lines join, with the least and the greatest of their delays" {
  link = link_with("""
    at 10ms delay main b a 520us
    at 15ms delay main a b 700us
    at 20ms delay main b a 480us
    at 30ms delay main b a 510us
    """)
  expect lines_with("route", link, healthy(1000)) == [
    "0.000ms  route        a to b: 800 samples by main, delay 0.500ms to 0.700ms",
    "0.000ms  route        b to a: 800 samples by main, delay 0.480ms to 0.520ms",
  ]
}

test "a reroute parts two route lines, even if the delay stays the same" {
  expect b_to_a("""
    at 10ms delay main b a 6500us
    at 50ms reroute b backup
    at 100ms reroute b main
    at 150ms delay main b a 1ms
    """)
    == [
      "0.000ms  route        b to a: 200 samples by main, delay 0.500ms to 6.500ms",
      "50.000ms  route        b to a: 200 samples by backup, delay 6.500ms",
      "100.000ms  route        b to a: 400 samples by main, delay 1.000ms to 6.500ms",
    ]
}

test "one lost sample parts two route lines, but only in its own direction" {
  (start, stop, wording) = each(
    ("drop b", "resume b", "dropped"),
    ("cut main b a", "repair main b a", "lost on main, cut from b to a"),
  )
  expect b_to_a("""
    at 10ms drop a
    at 20ms delay main b a 600us
    at 50ms {start}
    at 50.25ms {stop}
    """)
    == [
      "0.000ms  route        b to a: 200 samples by main, delay 0.500ms to 0.600ms",
      "50.000ms  loss         b to a: 1 sample {wording}",
      "50.250ms  route        b to a: 599 samples by main, delay 0.600ms",
    ]
}
