import ./fixtures { link_of, script_with }

// Ten samples, a millisecond apart.
fn short_link(events: Str) -> Link {
  link_of(script_with("interval 1ms\n{events}", duration: "10ms", backup: "2200us"))
}

const sent: List<Amps> = [0, 10, 20, 30, 40, 50, 60, 70, 80, 90]

// The numbers of a's samples that arrive in each step.
fn Link.numbers(self) -> List<List<Size>> {
  List.filled_by(10, step => @deliveries(:a, step, sent).map(delivery => delivery.number))
}

test "a sample on the short way overtakes those on the long way" {
  link = short_link("at 2ms reroute a backup\nat 5ms reroute a main")
  expect link.numbers() == [[0], [1], [], [], [2], [3, 5], [4, 6], [7], [8], [9]]
}

test "samples in one step come in the order that they arrive" {
  link = short_link("at 0ms reroute a backup\nat 1ms reroute a main\nat 2ms delay main a b 0us")
  expect link.numbers()[2] == [2, 0]
}

test "a lost sample is never delivered, and nor is one that outlasts the run" {
  link = short_link("at 1ms cut main a b\nat 4ms reroute a backup\nat 5ms drop a\nat 6ms resume a")
  expect link.numbers() == [[0], [], [], [], [], [], [4], [], [6], [7]]
}

test "the round trip shows a reroute in the other direction once that's been echoed" {
  link = short_link("at 2ms reroute b backup")
  expect link.deliveries(:a, 0, sent)
    == [Delivery { number: 0, amps: 0, arrived: 500, round_trip: none }]
  expect link.deliveries(:a, 4, sent)
    == [Delivery { number: 4, amps: 40, arrived: 4500, round_trip: 1000 }]
  expect link.deliveries(:a, 5, sent)
    == [Delivery { number: 5, amps: 50, arrived: 5500, round_trip: 2700 }]
}
