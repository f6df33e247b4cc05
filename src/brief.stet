// The brief timeline, which joins the many lines that a jittering delay puts on the plain one.
// A place is an index into the plain timeline.
import ./alignment { Imbalance }
import ./line { End, Recording }
import ./link { Link }
import ./restraint { is_enough, steeper }
import ./ring { Way }
import ./terms { Slope, Terms }
import ./timeline { Entry, Event, ms }

// Lines can only join others of their own series.
type Series = routes(from: End) | imbalances(at: End)

table series_of(event: Event) -> Series? {
  :samples(from, :arrives(_, _), _) => :routes(from)
  :imbalance(at, _)                 => :imbalances(at)
  else                              => none
}

// It stands for the plain line at `first`, and the others of that series up to `last`. Holding just
// their places keeps the longest run's brief timeline within the memory of its plain one.
pub type Line { first: Size, last: Size }

pub fn lines(terms: Terms, plain: [Entry]) -> List<Line> {
  var found = List<Line>()
  var latest = Map<Series, Size>()  // Each series' last line, as an index into `found`.
  for place, entry in plain {
    if series_of(entry.event) is some(series) {
      if latest.get(series) is some(index) and joins(terms, plain[found[index].last], entry) {
        found[index].last = place
        continue
      }

      latest[series] = found.size
    }

    found.push(Line { first: place, last: place })
  }

  found
}

// Whether a line joins the one before it in its series.
fn joins(terms: Terms, earlier: Entry, later: Entry) -> Bool {
  match (earlier.event, later.event) {
    // Any sample between two route lines was lost.
    (:samples(_, :arrives(way, _), count), :samples(_, :arrives(next_way, _), _)) =>
      way == next_way and earlier.number + count == later.number
    (:imbalance(_, one), :imbalance(_, next)) => next.first - one.last - 1 <= terms.cycle_steps()
    else => false
  }
}

data Delays { least: Size, greatest: Size }

fn Delays.new(delay: Size) -> Delays { Delays { least: delay, greatest: delay } }

fn Delays.take_in(edit self, delay: Size) {
  @least = min(@least, delay)
  @greatest = max(@greatest, delay)
}

data Route { from: End, way: Way, count: Size, delays: Delays }

// Adds the event, if it's one of this direction's route lines.
fn Route.add(edit self, event: Event) {
  if event is :samples(from, :arrives(_, delay), count) and from == @from {
    @count += count
    @delays.take_in(delay)
  }
}

// `steepest` is the least slope that's enough for all of its imbalances, or none if no slope is.
data JoinedImbalance {
  at: End,
  last: Size,
  delays: Delays,
  echoes: Delays,
  worst: Imbalance,
  steepest: Slope?,
}

fn JoinedImbalance.new(at: End, first: Imbalance) -> JoinedImbalance {
  JoinedImbalance {
    at,
    last: first.last,
    delays: Delays(first.delay),
    echoes: Delays(first.echo),
    worst: first,
    steepest: first.needed_slope,
  }
}

// Adds the event, if it's one of this device's imbalances.
fn JoinedImbalance.add(edit self, event: Event) {
  if event is :imbalance(at, next) and at == @at {
    @last = next.last
    @delays.take_in(next.delay)
    @echoes.take_in(next.echo)
    @steepest = steeper(@steepest, next.needed_slope)
    if is_worse(next.false_difference, @worst.false_difference) { @worst = next }
  }
}

// An unknown false difference ranks below every figure, even 0.
table is_worse(one: Size?, other: Size?) -> Bool {
  some(amps) | some(other_amps) => amps > other_amps
  some(_)    | none             => true
  none       | _                => false
}

// The slope that it names is its worst imbalance's. But a milder one can need more, and it mustn't
// be called restrained while that one is enough to disconnect.
fn JoinedImbalance.needed_slope(self, slope: Slope) -> Slope? {
  if is_enough(slope, @worst.needed_slope) and not is_enough(slope, @steepest) {
    @steepest
  } else {
    @worst.needed_slope
  }
}

// What a line says.
type Content = route(Route) | imbalance(JoinedImbalance) | unchanged(Entry)

fn Line.content(self, plain: [Entry]) -> Content {
  rest = plain[@first + 1..=@last]
  match plain[@first].event {
    :samples(from, :arrives(way, delay), count) => {
      var route = Route { from, way, count, delays: Delays(delay) }
      for entry in rest { route.add(entry.event) }
      :route(route)
    }
    :imbalance(at, first) => {
      var joined = JoinedImbalance(at, first)
      for entry in rest { joined.add(entry.event) }
      :imbalance(joined)
    }
    else => :unchanged(plain[@first])
  }
}

pub fn Line.text(self, plain: [Entry], link: Link, recording: Recording) -> Text {
  description = match @content(plain) {
    :route(route) =>
      timeline.describe_route(route.from, route.way, route.count, route.delays.text())
    :imbalance(joined) => {
      needed_slope = joined.needed_slope(link.terms.slope)
      whole = Imbalance { ..joined.worst, last: joined.last, needed_slope }
      timeline.describe_imbalance(
        link,
        joined.at,
        whole,
        joined.delays.text(),
        joined.echoes.text(),
      )
    }
    :unchanged(entry) => return entry.line(link, recording)
  }

  plain[@first].line_saying(link, description)
}

fn Delays.text(self) -> Text {
  if @least == @greatest { ms(@least) } else { "{ms(@least)} to {ms(@greatest)}" }
}
