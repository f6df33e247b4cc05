// Compares the whole analysis with a slow model, on small random runs. The model is written from
// README.md, and calls none of the program's rules.
import ./alignment { Imbalance, Measure }
import ./faults { Fault }
import ./fixtures { link_of }
import ./line { Both, Breaker, End, Recording, Sample }
import ./misses { Reason }
import ./reading { brief_timeline, plain_timeline }
import ./ring { Fate, Way }
import ./terms { Slope }
import ./timeline { Entry }
import ./wording

const frequency = 1000
const samples = 24
const threshold = 10

// A script's times are in ticks, each of which is `tick` microseconds.
const interval_ticks = 4
const usual_delays: [Int; 3] = [2, 5, 6]  // The span on main, and the two on backup.

type Span = Int where 0 <= it < 3
type When = Int where 0 <= it <= samples * interval_ticks
type Lag = Int where 0 <= it <= 30
type Number = Int where 0 <= it < samples
type Current = Int where -15 <= it <= 15

// Each action is for the direction that its event's sender uses.
type Action = reroute(to_backup: Bool) | drop(Bool) | cut(Span, Bool) | delay(Span, Lag)
data Event { time: When, sender: End, action: Action }

fn Event.line(self, tick: Int) -> Text {
  "at {@time * tick}us " + match @action {
    :reroute(to_backup) => "reroute {@sender} {if to_backup { "backup" } else { "main" }}"
    :drop(starts) => "{if starts { "drop" } else { "resume" }} {@sender}"
    :cut(span, starts) => "{if starts { "cut" } else { "repair" }} {fiber_name(@sender, span)}"
    :delay(span, lag) => "delay {fiber_name(@sender, span)} {lag * tick}us"
  }
}

fn fiber_name(sender: End, span: Span) -> Str {
  if sender is :a {
    ["main a b", "backup a x", "backup x b"][span]
  } else {
    ["main b a", "backup x a", "backup b x"][span]
  }
}

fn actions_until(events: [Event], sender: End, time: Int) -> List<Action> {
  events
    .filter(event => event.sender == sender and event.time <= time)
    .sorted_by(event => event.time)
    .map(event => event.action)
}

fn fate(events: [Event], tick: Int, sender: End, number: Int) -> Fate {
  var time = number * interval_ticks, way = Way.main, is_dropped = false
  for action in actions_until(events, sender, time) {
    if action is :reroute(to_backup) {
      way = if to_backup { :backup } else { :main }
    }

    if action is :drop(starts) { is_dropped = starts }
  }

  if is_dropped { return :dropped }
  route: List<Int> = if way is :main { [0] } else if sender is :a { [1, 2] } else { [2, 1] }
  for crossed, span in route {
    var delay = usual_delays[span], is_cut = false
    for action in actions_until(events, sender, time) {
      if action is :delay(changed, lag) and changed == span { delay = lag }
      if action is :cut(changed, starts) and changed == span { is_cut = starts }
    }

    if is_cut { return :cut_off(way, crossed) }
    time += delay
  }

  :arrives(way, (time - number * interval_ticks) * tick)
}

// When the sample would have arrived, had the script dropped and cut nothing.
fn due(events: [Event], tick: Int, sender: End, number: Int) -> Int {
  lossless = events.filter(event => event.action is :reroute(_) | :delay(_, _))
  :arrives(_, delay) = fate(lossless, tick, sender, number) else panic("nothing loses it")
  number * interval_ticks * tick + delay
}

// Its times are in microseconds.
data Model {
  interval: Int,
  deadline: Int,
  slope: Int,
  fates: Both<List<Fate>>,
  due: Both<List<Int>>,
  sent: Both<List<Sample>>,
}

fn Model.delay(self, sender: End, number: Int) -> Int? {
  if @fates.at(sender)[number] is :arrives(_, delay) { delay } else { none }
}

fn Model.arrival(self, sender: End, number: Int) -> Int? {
  number * @interval + (try @delay(sender, number))
}

fn Model.echo(self, sender: End, number: Int) -> Int? {
  var heard_at = -1, echo: Int? = none
  for other in 0..samples {
    if @arrival(sender.other(), other) is some(time) and heard_at <= time < number * @interval {
      heard_at = time
      echo = time - other * @interval
    }
  }

  echo
}

fn Model.round_trip(self, sender: End, number: Int) -> Int? {
  (try @delay(sender, number)) + (try @echo(sender, number))
}

fn Model.difference(self, number: Int) -> Int {
  (@sent.a[number].amps + @sent.b[number].amps).abs()
}

fn Model.is_faulty(self, number: Int) -> Bool { @difference(number) >= threshold }

// The instant that the device takes the remote sample for.
fn Model.taken_for(self, end: End, number: Int) -> Int? {
  (try @arrival(end.other(), number)) - (try @round_trip(end.other(), number)) / 2
}

// The device's own current at that instant.
fn Model.misaligned(self, end: End, number: Int) -> Int? {
  time = try @taken_for(end, number)
  if not (0 <= time <= (samples - 1) * @interval) { return none }
  own = @sent.at(end)
  (before, after) = (own[time / @interval].amps, own[time.ceil_div(@interval)].amps)
  before + (after - before) * (time % @interval) / @interval
}

fn Model.seen(self, end: End, number: Int) -> Int? {
  ((try @misaligned(end, number)) + @sent.at(end.other())[number].amps).abs()
}

// The device's limit for that remote sample, if it had that slope.
fn Model.limit(self, end: End, number: Int, slope: Int) -> Int {
  last = numbers.last_where(own => own * @interval <= @due.at(end.other())[number])
    else panic("sample 0 is taken at 0")
  cycle = numbers.filter(own => 0 <= (last - own) * @interval * frequency <= 1_000_000)
  largest = cycle.map(own => @sent.at(end)[own].amps.abs()).max() else panic("it has the last")
  max((slope * largest + 99) / 100, threshold)
}

// Whether a verdict on that device's opening at `now` looks as far back as that time.
fn Model.looks_back_to(self, end: End, now: Int, time: Int) -> Bool {
  breakers = @sent.at(end).map(sample => sample.breaker)
  closed_again = numbers[1..].last_where(
    number => number * @interval < now and breakers[number - 1..=number] == [:open, :closed]
  )
  time >= now - @deadline
    and not (closed_again is some(number) and F64((number * @interval - time) * frequency) > 0.5e6)
}

fn Model.misleads(self, end: End, number: Int, now: Int) -> Bool {
  due_time = @due.at(end.other())[number]
  if not (due_time < now and @looks_back_to(end, now, due_time)) { return false }
  limit = @limit(end, number, @slope)
  if @arrival(end.other(), number) is none { return @sent.at(end)[number].amps.abs() >= limit }
  @seen(end, number) is some(amps) and amps >= limit
}

fn Model.verdict(self, end: End, opening: Int) -> Text {
  now = opening * @interval
  for number in 0..=opening {
    times = [number * @interval, @due.a[number], @due.b[number]]
    if @is_faulty(number) and times.any(time => @looks_back_to(end, now, time)) {
      return "JUSTIFIED"
    }
  }

  for number in opening + 1..samples {
    cycles_later = F64((number * @interval - now) * frequency) / 1.0e6
    if @is_faulty(number) and cycles_later <= 0.5 { return "JUSTIFIED" }
  }

  misleading = numbers.filter(number => @misleads(end, number, now))
  last =
    misleading.max_by(number => (@due.at(end.other())[number], number)) else return "UNEXPLAINED"
  "LINK for sample {last}"
}

const numbers: List<Int> = List.filled_by(samples, number => number)

// The faulty samples of each fault. A new one begins if there were none in the cycle before.
fn Model.faults(self) -> List<List<Int>> {
  var found = List<List<Int>>()
  faulty = numbers.filter(number => @is_faulty(number))
  for number in faulty {
    if not faulty.any(
      earlier => earlier < number and (number - earlier - 1) * @interval * frequency <= 1_000_000
    ) {
      found.push([])
    }

    found[found.size - 1].push(number)
  }

  found
}

// `in_time` has the samples from the miss to a deadline later.
fn Model.reason(self, end: End, fault: [Int], in_time: [Int]) -> Reason {
  var kept = fault.filter(number => in_time.has(number))
  kept.retain(number => @difference(number) >= @limit(end, number, @slope))
  if kept.is_empty() { return :slope }
  last_taken = in_time[in_time.size - 1] * @interval
  kept.retain(number => @arrival(end.other(), number) is some(time) and time < last_taken)
  if kept.is_empty() { return :lost_or_late }
  kept.retain(number => @seen(end, number) is some(amps) and amps >= @limit(end, number, @slope))
  if kept.is_empty() { :timing } else { :device }
}

fn Model.failure_to_open(self, end: End, fault: [Int]) -> (Int, End, Text)? {
  for number in fault {
    in_time = numbers.filter(later => 0 <= (later - number) * @interval <= @deadline)
    if in_time.all(later => @sent.at(end)[later].breaker is :closed) {
      has_run_out = (samples - number) * @interval > @deadline
      if not has_run_out { return (fault[0], end, "UNDECIDED") }
      return (number, end, "MISSED for {@reason(end, fault, in_time)}")
    }
  }

  none
}

fn Model.outcomes(self) -> List<(Int, End, Text)> {
  var found = List<(Int, End, Text)>()
  for end in End.all {
    var before = Breaker.closed
    for number, sample in @sent.at(end) {
      if before is :closed and sample.breaker is :open {
        found.push((number, end, @verdict(end, number)))
      }

      before = sample.breaker
    }

    found.append(@faults().filter_map(fault => @failure_to_open(end, fault)))
  }

  found
}

// The delays in and out, if the device can compare that sample and they're unequal.
fn Model.unequal_delays(self, end: End, number: Int) -> (Int, Int)? {
  _ = try @misaligned(end, number)
  delays = (try @delay(end.other(), number), try @echo(end.other(), number))
  if delays.0 == delays.1 { none } else { delays }
}

fn Model.is_left_out(self, end: End, number: Int) -> Bool {
  instants = [number * @interval, @taken_for(end, number) else panic("it was compared")]
  numbers
    .filter(other => @is_faulty(other))
    .any(
      faulty => instants.any(
        time => F64((faulty * @interval - time).abs() * frequency) / 1.0e6 <= 0.5
      )
    )
}

fn Model.shift(self, end: End, number: Int) -> Int {
  ((@misaligned(end, number) else panic("it was compared")) - @sent.at(end)[number].amps).abs()
}

const slopes: List<Slope> = List.filled_by(101, percent => Slope(percent))

fn Model.imbalance(self, end: End, stretch: [Int]) -> Imbalance? {
  (delay, echo) = try @unequal_delays(end, stretch[0])
  counted = stretch.filter(number => not @is_left_out(end, number))
  measure = Measure {
    last: try stretch.last(),
    false_difference: counted.map(number => @shift(end, number)).max(),
    needed_slope: slopes.first_where(
      slope => counted.all(
        number => @seen(end, number) is some(amps) and amps < @limit(end, number, slope)
      )
    ),
  }

  Imbalance { first: stretch[0], delay, echo, measure }
}

// The timeline's route, loss, imbalance and fault lines.
fn Model.causes(self) -> List<Entry> {
  var found = List<Entry>()
  for end in End.all {
    for stretch in numbers.chunks_by(number => @fates.at(end)[number]) {
      first = stretch[0]
      found.push(Entry { number: first, event: :samples(end, @fates.at(end)[first], stretch.size) })
    }
  }

  for end in End.all {
    for stretch in numbers.chunks_by(number => @unequal_delays(end, number)) {
      imbalance = @imbalance(end, stretch) else continue
      found.push(Entry { number: stretch[0], event: :imbalance(end, imbalance) })
    }
  }

  for faulty in @faults() {
    peak = faulty.map(number => @difference(number)).max() else panic("a fault has a sample")
    fault = Fault { first: faulty[0], last: faulty[faulty.size - 1], peak }
    found.push(Entry { number: fault.first, event: :fault(fault) })
  }

  found.sorted_by(entry => entry.number)
}

// The words of a line. A route's are `TIME route a to b: COUNT samples by WAY, delay DELAY`, and an
// imbalance's are `TIME imbalance at a: IN in, OUT out, until TIME; false difference …`.
type Words = List<Text>

fn words_of(line: Str) -> Words { line.words().map(word => copy word) }

fn micros(word: Str) -> Int {
  word.cut('m').0.replace(".", "").to_int() else panic("it's a time")
}

// Whether both are about one direction's samples, lost or not, or about one device's imbalances.
fn are_related(one: Words, other: Words) -> Bool {
  if one[1] == "imbalance" { one[1..4] == other[1..4] } else { one[2..5] == other[2..5] }
}

fn Model.joins(self, before: Words, line: Words) -> Bool {
  if line[1] == "route" { return before[1] == "route" and before[8] == line[8] }
  between = numbers.count(number => micros(before[9]) < number * @interval < micros(line[0]))
  between * @interval * frequency <= 1_000_000
}

fn range_of(lines: [Words], column: Int) -> Text {
  delays = lines.map(line => copy line[column]).sorted_by(micros)
  (least, greatest) = (delays[0], delays[delays.size - 1])
  if least == greatest { least } else { "{least} to {greatest}" }
}

fn joined_route(lines: [Words]) -> Text {
  count = lines.sum(line => line[5].to_int() else panic("it's a count"))
  "{lines[0][..5].join(" ")} {count} samples by {lines[0][8]} delay {range_of(lines, 10)}"
}

fn joined_imbalance(lines: [Words]) -> Text {
  largest = lines.filter_map(line => line[12].to_int()).max()
  var ending = if largest is some(amps) { "{amps} A" } else { "unknown, too near a fault" }

  // A line that no slope restrains ends with no figure, and is steeper than any that does.
  with_endings = lines.filter(line => line[13] == "A,")
  steepest = with_endings.max_by(line => line[line.size - 1].trim_suffix("%").to_int() else 101)
  if steepest is some(line) { ending.add(", {line[14..].join(" ")}") }
  delays = "{range_of(lines, 4)} in, {range_of(lines, 6)} out"
  "{lines[0][..4].join(" ")} {delays}, until {lines[lines.size - 1][9]} false difference {ending}"
}

// The brief timeline, worked out from the words of the plain one.
fn Model.brief(self, plain: [Words]) -> List<Words> {
  var groups = List<List<Words>>()
  for line in plain {
    if line[1] is "route" | "imbalance"
        and groups.find_last_where(group => are_related(line, group[0])) is some(index)
        and @joins(groups[index][groups[index].size - 1], line) {
      groups[index].push(line)
    } else {
      groups.push([line])
    }
  }

  groups.map(lines => {
    if lines.size == 1 { return lines[0] }
    words_of(if lines[0][1] == "route" { joined_route(lines) } else { joined_imbalance(lines) })
  })
}

test "deliveries and every kind of line on the timeline agree with a slow model" (
  events: List<Event>,
  load: [Current; samples],
  faulty: List<(Number, Current)>,
  open: [(Bool, Bool); samples],
  any_slope: Slope,
) {
  // Short ticks show an error of one microsecond, and longer ones let the run outlast half a cycle.
  // With the longest, five samples make a cycle, so a run can hold several faults.
  // Only a deadline of over half a cycle can reach further back than closing again allows.
  (tick, deadline_ticks) = each((1, 9), (10, 9), (50, 9), (50, 41))
  (interval, deadline) = (interval_ticks * tick, deadline_ticks * tick)

  // With a slope, the load is heavier, so that most slopes raise the limit above the threshold.
  (slope, gain) = each((0, 1), (any_slope, 4))
  var sent = Both { a: List<Sample>(), b: List<Sample>() }
  for number, (at_a, at_b) in open {
    sent.a.push(Sample { amps: gain * load[number], breaker: if at_a { :open } else { :closed } })
    sent.b.push(Sample { amps: -gain * load[number], breaker: if at_b { :open } else { :closed } })
  }

  for (number, amps) in faulty { sent.b[number].amps = amps }
  fates = Both {
    a: numbers.map(number => fate(events, tick, :a, number)),
    b: numbers.map(number => fate(events, tick, :b, number)),
  }

  due_times = Both {
    a: numbers.map(number => due(events, tick, :a, number)),
    b: numbers.map(number => due(events, tick, :b, number)),
  }

  model = Model { interval, deadline, slope, fates, due: due_times, sent }
  link = link_of("""
    frequency {frequency}
    interval {interval}us
    duration {samples * interval}us
    threshold {threshold}
    deadline {deadline}us
    slope {slope}
    main a {2 * tick}us b
    backup a {5 * tick}us x {6 * tick}us b
    {events.map(event => event.line(tick)).join("\n")}
    """)

  for end in End.all {
    var delivered = List<(Int, Int, Int, Int?)>(), expected = List<(Int, Int, Int, Int?)>()
    for step in 0..samples {
      for each in link.deliveries(end, step, sent.at(end).map(sample => sample.amps)) {
        delivered.push((each.arrived, each.number, each.amps, each.round_trip))
      }

      if model.arrival(end, step) is some(time) and time < samples * interval {
        expected.push((time, step, sent.at(end)[step].amps, model.round_trip(end, step)))
      }
    }

    expect delivered == expected.sorted_by(each => each.0)
  }

  recording = Recording { from: sent }
  plain = timeline.build(link, recording)
  var causes = List<Entry>(), outcomes = List<(Int, End, Text)>()
  for entry in plain {
    if entry.event is :disconnection(end, :link(named, _)) {
      outcomes.push((entry.number, end, "LINK for sample {named}"))
    } else if entry.event is :missed(end, reason) {
      outcomes.push((entry.number, end, "MISSED for {reason}"))
    } else if entry.event is :disconnection(end, _) | :undecided(end) {
      outcomes.push((entry.number, end, wording.kind_of(entry.event).label))
    } else {
      causes.push(entry)
    }
  }

  expect causes == model.causes()
  expect outcomes.sorted_by(
    each => (each.1 is :b, each.2.starts_with("MISSED") or each.2 == "UNDECIDED", each.0)
  ) == model.outcomes()

  // An imbalance has an ending exactly when the device sees the threshold in a sample that counts.
  for entry in plain {
    :imbalance(end, found) = entry.event else continue
    counted =
      numbers[found.first..=found.measure.last].filter(number => not model.is_left_out(end, number))
    expect wording.line_for(link, recording, entry).contains(" A, ")
      == counted.any(number => model.seen(end, number) is some(amps) and amps >= threshold)
  }

  expect brief_timeline(link, recording).lines().map(words_of)
    == model.brief(plain_timeline(link, recording).lines().map(words_of))
}
