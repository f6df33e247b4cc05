import math { pi }
import ./fixtures { EventTime, healthy, link_with, with_fault }

test "the current between two samples is interpolated" {
  samples: List<Sample> = [
    Sample { amps: 100, breaker: :closed },
    Sample { amps: -100, breaker: :closed },
  ]
  expect [-1, 0, 50, 200, 201].map(time => current_at(samples, 200, time))
    == [none, 100, 50, -100, none]
}

test "the false difference is the textbook's 2 I sin(pi f imbalance / 2)" {
  imbalance = each(2, 100, 956, 3000, 6000, 10_000, 15_500, 20_000)
  link = link_with("at 0ms delay main b a {500 + imbalance}us")
  expected = (2.0 * 10_000.0 * (pi * 50.0 * F64(imbalance) / 2.0e6).sin()).abs()
  [found] = imbalances(link, healthy(10_000), each(End.all)) else panic("expected one imbalance")
  expect (found.delay - found.echo).abs() == imbalance

  // Sampling 80 times a cycle can miss the crest, and interpolation cuts it, by 0.08% each.
  measured = found.false_difference else panic("there's no fault")
  expect (F64(measured) - expected).abs() <= 0.002 * expected + 2.0
}

test "long but equal delays make no imbalance" {
  link = link_with("at 0ms reroute a backup\nat 0ms reroute b backup")
  expect imbalances(link, healthy(1000), each(End.all)) == []
}

test "rerouting both directions at once is unbalanced until the echo catches up" {
  link = link_with("at 100ms reroute a backup\nat 100ms reroute b backup")

  // The stretch begins 27 degrees past the crest of 908 A, and ends before the next one.
  expect imbalances(link, healthy(1000), each(End.all)) == [
    Imbalance {
      first: 400,
      last: 426,
      delay: 6500,
      echo: 500,
      false_difference: 809,
      needed_slope: 81,
    },
  ]
}

test "a lost sample ends an imbalance, though the delays after it are the same" {
  link = link_with("at 0ms delay main b a 700us\nat 50ms drop b\nat 50.25ms resume b")
  expect imbalances(link, healthy(1000), :a).map(each => (each.first, each.last))
    == [(3, 199), (201, 798)]
}

test "a change in the outgoing delay alone ends an imbalance" {
  link = link_with("at 0ms reroute b backup\nat 50ms delay main a b 1ms")
  expect imbalances(link, healthy(1000), :a).map(each => (each.first, each.last, each.echo))
    == [(3, 204, 500), (205, 788, 1000)]
}

test "each imbalance is measured by itself" {
  link = link_with("at 50ms delay main b a 700us\nat 100ms reroute b backup\nat 150ms drop b")
  expect imbalances(link, healthy(1000), :a) == [
    Imbalance {
      first: 200,
      last: 399,
      delay: 700,
      echo: 500,
      false_difference: 31,
      needed_slope: 0,
    },
    Imbalance {
      first: 400,
      last: 599,
      delay: 6500,
      echo: 500,
      false_difference: 908,
      needed_slope: 91,
    },
  ]
}

type Number = Int where 0 <= it < 800

test "a real fault never moves an imbalance, or makes it look worse than on the healthy line" (
  delays: List<(EventTime, End, u16)>,
  load: i16,
  faulty: List<(Number, i16)>,
) {
  link = link_with(
    delays.map(((at, end, lag)) => "at {at}ms delay main {end} {end.other()} {lag}us").join("\n")
  )

  // Each of these samples reaches the threshold, since a weaker fault counts as load.
  var recording = healthy(load)
  for number, amps in Map.of_pairs(faulty) {
    recording = with_fault(recording, number, number, Int(amps) + if amps < 0 { -300 } else { 300 })
  }

  end = each(End.all)
  (before, after) = (imbalances(link, healthy(load), end), imbalances(link, recording, end))
  expect after.size == before.size
  for index, found in after {
    expect found == Imbalance {
      ..before[index],
      false_difference: found.false_difference,
      needed_slope: found.needed_slope,
    }

    if found.false_difference is some(amps) {
      expect before[index].false_difference is some(on_healthy) and amps <= on_healthy
    }
  }
}
