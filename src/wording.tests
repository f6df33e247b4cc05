import ./fixtures { healthy, link_of, link_with, with_fault, with_open }
import ./line { Both, Sample }
import ./reading { plain_timeline }

test "every kind of event is worded, in order of time" {
  link = link_with("""
    at 10ms reroute b backup
    at 30ms cut backup hill a
    at 30ms reroute b main
    at 150ms drop a
    """)
  var recording = with_fault(with_fault(healthy(1000), 480, 490, 5000), 790, 799, -400)
  recording = with_open(with_open(recording, :a, 70, 80), :a, 484, 500)
  recording = with_open(with_open(recording, :a, 400, 410), :b, 700, 799)
  expect plain_timeline(link, recording) == """
         0.000ms  route        a to b: 600 samples by main, delay 0.500ms
         0.000ms  route        b to a: 40 samples by main, delay 0.500ms
        10.000ms  route        b to a: 62 samples by backup, delay 6.500ms
        10.000ms  imbalance    at a: 6.500ms in, 0.500ms out, until 25.250ms; false difference 908 A, enough to disconnect; needs a slope of 91%
        16.750ms  imbalance    at b: 0.500ms in, 6.500ms out, until 30.500ms; false difference 908 A, enough to disconnect; needs a slope of 91%
        17.500ms  LINK         a disconnects: misaligned samples differed by 691 A at 10.750ms; aligned, they differ by 0 A
        25.500ms  loss         b to a: 18 samples lost on backup, cut from hill to a
        30.000ms  route        b to a: 680 samples by main, delay 0.500ms
       100.000ms  UNEXPLAINED  a disconnects: neither the line nor the link gave it a reason
       120.000ms  fault        aligned samples differ by up to 5000 A, until 122.500ms
       120.000ms  MISSED       b stays closed for the whole deadline of 40.000ms; suspect the device
       121.000ms  JUSTIFIED    a disconnects: aligned samples differed by 5000 A at 121.000ms
       150.000ms  loss         a to b: 200 samples dropped
       175.000ms  LINK         b disconnects: the line was healthy, but the remote sample of 174.250ms was lost
       197.500ms  fault        aligned samples differ by up to 400 A, until 199.750ms
       197.500ms  UNDECIDED    a is still closed, but the samples end before the deadline
    total justified=1 link=2 missed=1 unexplained=1 undecided=1

    """
}

test "the lines give the script's own threshold, deadline and fibers" {
  link = link_of("""
    duration 8ms
    interval 1ms
    threshold 50
    deadline 1500us
    main a 0us ford 0us b
    backup a 2ms b
    at 0ms cut main a ford
    at 1ms repair main a ford
    at 2ms reroute b backup
    at 3ms reroute b main
    """)
  var from = Both {
    a: List.filled(8, Sample { amps: 0, breaker: :closed }),
    b: List.filled(8, Sample { amps: 0, breaker: :closed }),
  }

  from.b[2].amps = 7
  from.a[3].amps = 50
  from.b[3].amps = -50
  recording = with_open(with_fault(Recording { from }, 6, 6, 50), :a, 5, 7)
  expect plain_timeline(link, recording) == """
         0.000ms  loss         a to b: 1 sample lost on main, cut from a to ford
         0.000ms  route        b to a: 2 samples by main, delay 0.000ms
         1.000ms  route        a to b: 7 samples by main, delay 0.000ms
         2.000ms  route        b to a: 1 sample by backup, delay 2.000ms
         2.000ms  imbalance    at a: 2.000ms in, 0.000ms out, until 2.000ms; false difference unknown, too near a fault
         3.000ms  route        b to a: 5 samples by main, delay 0.000ms
         5.000ms  JUSTIFIED    a disconnects: aligned samples differed by 50 A at 6.000ms
         6.000ms  fault        aligned samples differ by up to 50 A, until 6.000ms
         6.000ms  MISSED       b stays closed for the whole deadline of 1.500ms; suspect the device
    total justified=1 link=0 missed=1 unexplained=0 undecided=0

    """
  without_fault = plain_timeline(link, with_open(Recording { from }, :a, 5, 7))
  expect without_fault.contains(
    "until 2.000ms; false difference 50 A, enough to disconnect; no slope restrains it\n"
  )
  expect without_fault.contains(
    "misaligned samples differed by 57 A at 2.000ms; aligned, they differ by 7 A\n"
  )
}
