import ./fixtures { healthy, link_of, link_with, script_with, with_fault, with_open }
import ./playing { infeed, play }
import ./reading { disconnections_in, plain_timeline }

fn usual_terms() -> Terms { link_with("").terms }

fn responses_at_a(recording: Recording) -> List<Response> {
  responses(usual_terms(), recording, :a, find(usual_terms(), recording))
}

test "a fault starts at the threshold, and ends after more than a quiet cycle" {
  expect find(usual_terms(), with_fault(healthy(1000), 0, 799, 299)) == []
  first = with_fault(healthy(1000), 100, 110, 300)
  expect find(usual_terms(), with_fault(first, 191, 195, -900))
    == [Fault { first: 100, last: 195, peak: 900 }]
  expect find(usual_terms(), with_fault(first, 192, 195, -900))
    == [Fault { first: 100, last: 110, peak: 300 }, Fault { first: 192, last: 195, peak: 900 }]
}

test "the quiet cycle is that of the script's frequency" {
  (hertz, quiet_samples) = each((25, 160), (60, 66), (1000, 4))
  terms = link_with("frequency {hertz}").terms
  first = with_fault(healthy(0), 100, 100, 300)
  next = 101 + quiet_samples
  expect find(terms, with_fault(first, next, next, 300)).size == 1
  expect find(terms, with_fault(first, next + 1, next + 1, 300)).size == 2
}

test "a breaker has to be open at some time from the fault to the deadline" {
  faulty = with_fault(healthy(1000), 100, 110, 5000)
  expect responses_at_a(with_open(faulty, :a, each(0, 110, 260), 799)) == [:opened]
  expect responses_at_a(with_open(faulty, :a, 261, 799)) == [:missed(100)]
  expect responses_at_a(with_open(faulty, :a, 0, 99)) == [:missed(100)]
  expect responses_at_a(with_open(faulty, :b, 100, 799)) == [:missed(100)]
}

test "a device that closes onto a lasting fault misses it" {
  faulty = with_fault(healthy(1000), 100, 500, 5000)
  expect responses_at_a(with_open(faulty, :a, 105, 200)) == [:missed(201)]
}

test "each of two faults is missed by itself" {
  faulty = with_fault(with_fault(healthy(1000), 100, 110, 5000), 192, 200, 5000)
  expect responses_at_a(faulty) == [:missed(100), :missed(192)]
  expect responses_at_a(with_open(faulty, :a, 110, 191)) == [:opened, :missed(192)]
}

test "a fault isn't called missed if the recording ends before its deadline" {
  expect responses_at_a(with_fault(healthy(1000), 639, 700, 5000)) == [:missed(639)]
  expect responses_at_a(with_fault(healthy(1000), 640, 700, 5000)) == [:undecided]
}

test "a breaker that's open from a false alarm hasn't missed a fault" {
  link = link_of(script_with("at 0ms reroute b backup\nat 100ms drop b"))
  text = plain_timeline(link, play(link, [infeed(105ms, 10ms, 4000)]))
  expect disconnections_in(text) == ["7.500ms  LINK         a", "8.500ms  LINK         b"]
  expect text.ends_with("""
       105.000ms  fault        aligned samples differ by up to 4000 A, until 114.750ms
    total justified=0 link=2 missed=0 unexplained=0 undecided=0

    """)
}

test "a fault between two samples doesn't show" {
  link = link_of(script_with(""))
  expect plain_timeline(link, play(link, [infeed(105_100us, 60us, 4000)])) == """
         0.000ms  route        a to b: 1,200 samples by main, delay 0.500ms
         0.000ms  route        b to a: 1,200 samples by main, delay 0.500ms
    total justified=0 link=0 missed=0 unexplained=0 undecided=0

    """
}
