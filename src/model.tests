// Compares the whole analysis with a slow model, on small random runs. The model is written from
// README.md, and calls none of the program's rules.
import ./line { Both, Breaker, End, Recording, Sample }
import ./link { Link }
import ./script
import ./timeline

const frequency = 1000
const samples = 24
const threshold = 10

// A script's times are in ticks, each of which is `tick` microseconds.
const interval_ticks = 4
const deadline_ticks = 9
const usual_delays: [Int; 3] = [2, 5, 6]  // The span on main, and the two on backup.

type Span = Int where 0 <= it < 3
type When = Int where 0 <= it <= 100
type Lag = Int where 0 <= it <= 30
type Number = Int where 0 <= it < samples
type Current = Int where -15 <= it <= 15

// Each action is for the direction that its event's sender uses.
type Action = reroute(to_backup: Bool) | drop(Bool) | cut(Span, Bool) | delay(Span, Lag)
data Event { time: When, sender: End, action: Action }

fn Event.line(self, tick: Int) -> Text {
  "at {@time * tick}us " + match @action {
    :reroute(to_backup) => "reroute {@sender} {if to_backup { "backup" } else { "main" }}"
    :drop(starts) => "{if starts { "drop" } else { "resume" }} {@sender}"
    :cut(span, starts) => "{if starts { "cut" } else { "repair" }} {fiber_name(@sender, span)}"
    :delay(span, lag) => "delay {fiber_name(@sender, span)} {lag * tick}us"
  }
}

fn fiber_name(sender: End, span: Span) -> Str {
  if sender is :a {
    ["main a b", "backup a x", "backup x b"][span]
  } else {
    ["main b a", "backup x a", "backup b x"][span]
  }
}

fn actions_until(events: [Event], sender: End, time: Int) -> List<Action> {
  events
    .filter(event => event.sender == sender and event.time <= time)
    .sorted_by(event => event.time)
    .map(event => event.action)
}

// In ticks.
fn arrival(events: [Event], sender: End, number: Int) -> Int? {
  var time = number * interval_ticks, on_backup = false, is_dropped = false
  for action in actions_until(events, sender, time) {
    if action is :reroute(to_backup) { on_backup = to_backup }
    if action is :drop(starts) { is_dropped = starts }
  }

  if is_dropped { return none }
  route: List<Int> = if not on_backup { [0] } else if sender is :a { [1, 2] } else { [2, 1] }
  for span in route {
    var delay = usual_delays[span], is_cut = false
    for action in actions_until(events, sender, time) {
      if action is :delay(changed, lag) and changed == span { delay = lag }
      if action is :cut(changed, starts) and changed == span { is_cut = starts }
    }

    if is_cut { return none }
    time += delay
  }

  time
}

// Its times are in microseconds.
data Model { interval: Int, deadline: Int, arrivals: Both<List<Int?>>, sent: Both<List<Sample>> }

fn Model.round_trip(self, sender: End, number: Int) -> Int? {
  var heard_at = -1, echo: Int? = none
  for other, arrival in @arrivals.at(sender.other()) {
    if arrival is some(time) and heard_at <= time < number * @interval {
      heard_at = time
      echo = time - other * @interval
    }
  }

  (try @arrivals.at(sender)[number]) - number * @interval + (try echo)
}

fn Model.is_faulty(self, number: Int) -> Bool {
  (@sent.a[number].amps + @sent.b[number].amps).abs() >= threshold
}

fn Model.misleads(self, end: End, number: Int, now: Int) -> Bool {
  own = @sent.at(end)
  arrived = @arrivals.at(end.other())[number]
    else return now - @deadline <= number * @interval < now and own[number].amps.abs() >= threshold

  if not (now - @deadline <= arrived < now) { return false }
  time = arrived - (@round_trip(end.other(), number) else return false) / 2
  (before, after) = (own[time / @interval].amps, own[time / @interval + 1].amps)
  (
    before + (after - before) * (time % @interval) / @interval + @sent.at(end.other())[number].amps
  ).abs() >= threshold
}

fn Model.verdict(self, end: End, opening: Int) -> Str {
  now = opening * @interval
  for number in 0..=opening {
    times = [number * @interval, @arrivals.a[number] else 0, @arrivals.b[number] else 0]
    if @is_faulty(number) and times.any(time => time >= now - @deadline) { return "JUSTIFIED" }
  }

  for number in opening + 1..samples {
    cycles_later = F64((number * @interval - now) * frequency) / 1.0e6
    if @is_faulty(number) and cycles_later <= 0.5 { return "JUSTIFIED" }
  }

  for number in 0..opening {
    if @misleads(end, number, now) { return "LINK" }
  }

  "UNEXPLAINED"
}

// The run is shorter than a cycle, so it has one fault at most.
fn Model.first_miss(self, end: End) -> Int? {
  for number in 0..samples - @deadline / @interval {
    breakers = @sent.at(end)[number..number + @deadline / @interval + 1]
    if @is_faulty(number) and breakers.all(sample => sample.breaker is :closed) { return number }
  }

  none
}

fn Model.outcomes(self) -> List<(Int, End, Text)> {
  var found = List<(Int, End, Text)>()
  for end in End.all {
    var before = Breaker.closed
    for number, sample in @sent.at(end) {
      if before is :closed and sample.breaker is :open {
        found.push((number, end, @verdict(end, number)))
      }

      before = sample.breaker
    }

    if @first_miss(end) is some(number) { found.push((number, end, "MISSED")) }
  }

  found
}

test "deliveries, verdicts and missed faults agree with a slow model" (
  events: List<Event>,
  load: [Current; samples],
  faults: List<(Number, Current)>,
  open: [(Bool, Bool); samples],
) {
  // Short ticks show an error of one microsecond, and long ones let the run outlast half a cycle.
  tick = each(1, 10)
  (interval, deadline) = (interval_ticks * tick, deadline_ticks * tick)
  var sent = Both { a: List<Sample>(), b: List<Sample>() }
  for number, (at_a, at_b) in open {
    sent.a.push(Sample { amps: load[number], breaker: if at_a { :open } else { :closed } })
    sent.b.push(Sample { amps: -load[number], breaker: if at_b { :open } else { :closed } })
  }

  for (number, amps) in faults { sent.b[number].amps = amps }
  arrivals = Both {
    a: List.filled_by(samples, number => arrival(events, :a, number).map(time => time * tick)),
    b: List.filled_by(samples, number => arrival(events, :b, number).map(time => time * tick)),
  }

  model = Model { interval, deadline, arrivals, sent }
  link = Link(script.parse("""
    frequency {frequency}
    interval {interval}us
    duration {samples * interval}us
    threshold {threshold}
    deadline {deadline}us
    main a {2 * tick}us b
    backup a {5 * tick}us x {6 * tick}us b
    {events.map(event => event.line(tick)).join("\n")}
    """))

  for end in End.all {
    var delivered = List<(Int, Int, Int, Int?)>(), expected = List<(Int, Int, Int, Int?)>()
    for step in 0..samples {
      for each in link.deliveries(end, step, sent.at(end).map(sample => sample.amps)) {
        delivered.push((each.arrived, each.number, each.amps, each.round_trip))
      }

      if arrivals.at(end)[step] is some(time) and time < samples * interval {
        expected.push((time, step, sent.at(end)[step].amps, model.round_trip(end, step)))
      }
    }

    expect delivered == expected.sorted_by(each => each.0)
  }

  var outcomes = List<(Int, End, Text)>()
  for entry in timeline.build(link, Recording { from: sent }) {
    if entry.event is :disconnection(end, _) | :missed(end) {
      outcomes.push((entry.number, end, entry.event.label()))
    }
  }

  expect outcomes.sorted_by(each => (each.1 is :b, each.2 == "MISSED", each.0)) == model.outcomes()
}
