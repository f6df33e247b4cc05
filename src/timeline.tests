import ./fixtures { healthy, link_with, with_fault, with_open }

fn text_of(link: Link, recording: Recording) -> Text {
  entries = build(link, recording)
  entries.map(entry => entry.line(link, recording)).join("") + totals_line(entries)
}

test "every kind of event is worded, in order of time" {
  link = link_with("""
    at 10ms reroute b backup
    at 30ms cut backup hill a
    at 30ms reroute b main
    at 150ms drop a
    """)
  var recording = with_fault(with_fault(healthy(1000), 480, 490, 5000), 790, 799, -400)
  recording = with_open(with_open(recording, :a, 70, 80), :a, 484, 500)
  recording = with_open(with_open(recording, :a, 400, 410), :b, 700, 799)
  expect text_of(link, recording) == """
         0.000ms  route        a to b: 600 samples by main, delay 0.500ms
         0.000ms  route        b to a: 40 samples by main, delay 0.500ms
        10.000ms  route        b to a: 62 samples by backup, delay 6.500ms
        10.000ms  imbalance    at a: 6.500ms in, 0.500ms out, until 25.250ms; false difference 908 A, enough to disconnect
        16.750ms  imbalance    at b: 0.500ms in, 6.500ms out, until 30.500ms; false difference 908 A, enough to disconnect
        17.500ms  LINK         a disconnects: misaligned samples differed by 691 A at 10.750ms; aligned, they differ by 0 A
        25.500ms  loss         b to a: 18 samples lost on backup, cut from hill to a
        30.000ms  route        b to a: 680 samples by main, delay 0.500ms
       100.000ms  UNEXPLAINED  a disconnects: neither the line nor the link gave it a reason
       120.000ms  fault        aligned samples differ by up to 5000 A, until 122.500ms
       120.000ms  MISSED       b stays closed for the whole deadline of 40.000ms
       121.000ms  JUSTIFIED    a disconnects: aligned samples differed by 5000 A at 121.000ms
       150.000ms  loss         a to b: 200 samples dropped
       175.000ms  LINK         b disconnects: the line was healthy, but the remote sample of 174.750ms was lost
       197.500ms  fault        aligned samples differ by up to 400 A, until 199.750ms
       197.500ms  UNDECIDED    a is still closed, but the samples end before the deadline
    total justified=1 link=2 missed=1 unexplained=1 undecided=1

    """
}

test "a run with no samples has an empty timeline" {
  expect build(link_with(""), Recording { from: line.Both { a: [], b: [] } }) == []
}
