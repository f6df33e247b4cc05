// The brief timeline, which joins the many lines that a jittering delay puts on the plain one.
// A place is an index into the plain timeline.
import ./alignment { Imbalance, Measure }
import ./line { End, Recording }
import ./link { Link }
import ./restraint { is_enough }
import ./ring { Way }
import ./terms { Slope, Terms }
import ./timeline { Entry, Event }
import ./wording { ms }

// Lines can only join others of their own series.
type Series = routes(from: End) | imbalances(at: End)

table series_of(event: Event) -> Series? {
  :samples(from, :arrives(_, _), _) => :routes(from)
  :imbalance(at, _)                 => :imbalances(at)
  else                              => none
}

// It stands for the plain line at `first`, and the others of that series up to `last`. Holding just
// their places keeps the longest run's brief timeline within the memory of its plain one.
pub type Line { first: Size, last: Size }

// Whether the plain line at that place goes into this one.
spec fn Line.has(self, plain: [Entry], place: Int) -> Bool {
  0 <= @first <= place <= @last < plain.size
    and series_of(plain[place].event) == series_of(plain[@first].event)
}

spec fn is_next_in_series(plain: [Entry], earlier: Int, later: Int) -> Bool {
  0 <= earlier < later < plain.size
    and series_of(plain[later].event) == series_of(plain[earlier].event)
    and every between in earlier + 1..later {
      series_of(plain[between].event) != series_of(plain[later].event)
    }
}

spec fn may_join(terms: Terms, earlier: Entry, later: Entry) -> Bool {
  if earlier.event is :imbalance(_, one) and later.event is :imbalance(_, next) {
    return (next.first - one.measure.last - 1) * terms.interval * terms.frequency <= 1_000_000
  }

  earlier.event is :samples(_, :arrives(way, _), count)
    and later.event is :samples(_, :arrives(next_way, _), _)
    and way == next_way
    and later.number - earlier.number == count
}

pub fn lines(terms: Terms, plain: [Entry]) -> List<Line> {
  // The harm: no plain line is lost, or counted twice.
  claim every place in 0..plain.size { result.any(line => line.has(plain, place)) }
  claim every place in 0..plain.size {
    every i in 0..result.size {
      every j in i + 1..result.size {
        not (result[i].has(plain, place) and result[j].has(plain, place))
      }
    }
  }

  // A line joins the one before it in its series exactly when the rule says so.
  claim every later in 0..plain.size {
    every earlier in 0..later {
      if is_next_in_series(plain, earlier, later) {
        result.any(line => line.first == later) == not may_join(terms, plain[earlier], plain[later])
      }
    }
  }

  // None is made up, they keep their order, and only routes and imbalances are joined.
  claim every line in result { line.has(plain, line.last) }
  claim every index in 1..result.size { result[index - 1].first < result[index].first }
  claim every line in result {
    line.first == line.last
      or plain[line.first].event is :samples(_, :arrives(_, _), _) | :imbalance(_, _)
  }

  var found = List<Line>()
  var latest = Map<Series, Size>()  // Each series' last line, as an index into `found`.
  for place, entry in plain {
    invariant every line in found { line.last < place and line.has(plain, line.last) }
    invariant every series, index in latest {
      index < found.size and series_of(plain[found[index].first].event) == series
    }

    invariant every index, line in found {
      if series_of(plain[line.first].event) is some(series) {
        latest.get(series) is some(last) and (index == last or line.last < found[last].first)
      }
    }

    invariant every i in 0..found.size {
      every j in i + 1..found.size {
        series_of(plain[found[i].first].event) != series_of(plain[found[j].first].event)
          or found[i].last < found[j].first
      }
    }

    invariant every earlier in 0..place { found.any(line => line.has(plain, earlier)) }

    if series_of(entry.event) is some(series) {
      if latest.get(series) is some(index) and joins(terms, plain[found[index].last], entry) {
        found[index].last = place
        continue
      }

      latest[series] = found.size
    }

    found.push(Line { first: place, last: place })
  }

  found
}

// Whether a line joins the one before it in its series.
fn joins(terms: Terms, earlier: Entry, later: Entry) -> Bool {
  claim result == may_join(terms, earlier, later)

  match (earlier.event, later.event) {
    // Any sample between two route lines was lost.
    (:samples(_, :arrives(way, _), count), :samples(_, :arrives(next_way, _), _)) =>
      way == next_way and earlier.number + count == later.number
    (:imbalance(_, one), :imbalance(_, next)) =>
      next.first - one.measure.last - 1 <= terms.cycle_steps()
    else => false
  }
}

data Delays { least: Size, greatest: Size }

fn Delays.new(delay: Size) -> Delays { Delays { least: delay, greatest: delay } }

fn Delays.take_in(edit self, delay: Size) {
  @least = min(@least, delay)
  @greatest = max(@greatest, delay)
}

data Route { from: End, way: Way, count: Size, delays: Delays }

// Adds the event, if it's one of this direction's route lines.
fn Route.add(edit self, event: Event) {
  if event is :samples(from, :arrives(_, delay), count) and from == @from {
    @count += count
    @delays.take_in(delay)
  }
}

data JoinedImbalance { at: End, delays: Delays, echoes: Delays, measure: Measure }

fn JoinedImbalance.new(at: End, first: Imbalance) -> JoinedImbalance {
  Imbalance { delay, echo, measure, .. } = first
  JoinedImbalance { at, delays: Delays(delay), echoes: Delays(echo), measure }
}

// Adds the event, if it's one of this device's imbalances.
fn JoinedImbalance.add(edit self, event: Event) {
  if event is :imbalance(at, next) and at == @at {
    @delays.take_in(next.delay)
    @echoes.take_in(next.echo)
    @measure.extend(next.measure)
  }
}

// What a line says.
type Content = route(Route) | imbalance(JoinedImbalance) | unchanged(Entry)

spec fn Delays.has(self, delay: Int) -> Bool { @least <= delay <= @greatest }

// Whether it does justice to that plain line: its delays take in the line's, and its false
// difference is no smaller. Any other kind of line has to be unchanged.
spec fn Content.covers(self, entry: Entry) -> Bool {
  match entry.event {
    :samples(from, :arrives(_, delay), _) =>
      self is :route(route) and route.from == from and route.delays.has(delay)
    :imbalance(at, found) => self is :imbalance(joined)
      and joined.at == at
      and joined.delays.has(found.delay)
      and joined.echoes.has(found.echo)
      and (found.measure.false_difference else -1) <= (joined.measure.false_difference else -1)
    else => self is :unchanged(same) and same == entry
  }
}

// Whether that slope restrains each of the device's imbalances, from one place to another.
spec fn restrains_all(slope: Slope, plain: [Entry], first: Int, last: Int, end: End) -> Bool {
  every place in max(first, 0)..min(last + 1, plain.size) {
    if plain[place].event is :imbalance(at, found) and at == end {
      found.measure.needed_slope is some(needed) and slope >= needed
    }
  }
}

fn Line.content(self, plain: [Entry]) -> Content {
  require @first <= @last < plain.size

  // The harm: a bad route looks better than on the plain timeline.
  claim result.covers(plain[@first])
  claim if series_of(plain[@first].event) is not none {
    every place in @first..=@last {
      if @has(plain, place) { result.covers(plain[place]) }
    }
  }

  // The slope that it names is the least that restrains all of its lines.
  claim if result is :imbalance(joined) {
    every slope: Slope {
      is_enough(slope, joined.measure.needed_slope)
        == restrains_all(slope, plain, @first, @last, joined.at)
    }
  }

  rest = plain[@first + 1..=@last]
  match plain[@first].event {
    :samples(from, :arrives(way, delay), count) => {
      var route = Route { from, way, count, delays: Delays(delay) }
      for entry in rest { route.add(entry.event) }
      :route(route)
    }
    :imbalance(at, first) => {
      var joined = JoinedImbalance(at, first)
      for entry in rest { joined.add(entry.event) }
      :imbalance(joined)
    }
    else => :unchanged(plain[@first])
  }
}

pub fn Line.text(self, plain: [Entry], link: Link, recording: Recording) -> Text {
  description = match @content(plain) {
    :route(route) => wording.describe_route(route.from, route.way, route.count, route.delays.text())
    :imbalance(joined) => wording.describe_imbalance(
      link,
      joined.at,
      joined.measure,
      joined.delays.text(),
      joined.echoes.text(),
    )
    :unchanged(entry) => return wording.line_for(link, recording, entry)
  }

  wording.line_saying(link, plain[@first], description)
}

fn Delays.text(self) -> Text {
  if @least == @greatest { ms(@least) } else { "{ms(@least)} to {ms(@greatest)}" }
}
