// The fiber ring, and what it does to one sample. Times and delays are in microseconds.
import ./scripted { Scripted }

pub type Delay = Int where 0 <= it <= 1_000_000

// The two ways around the ring from one substation to the other.
pub type Way = main | backup

// A fiber carries light one way, from a site to its neighbor.
pub data Fiber { from: Text, to: Text, delay: Scripted<Delay>, is_cut: Scripted<Bool> }

pub fn Fiber.new(from: Str, to: Str, delay: Delay) -> Fiber {
  Fiber { from, to, delay: Scripted.new(delay), is_cut: Scripted.new(false) }
}

// The half of the ring that carries one substation's samples. Each way lists its fibers in the
// order that a sample crosses them.
pub data Direction {
  main: List<Fiber>,
  backup: List<Fiber>,
  way: Scripted<Way> = Scripted.new(Way.main),
  is_dropping: Scripted<Bool> = Scripted.new(false),
}

pub fn Direction.fibers(self, way: Way) -> edit List<Fiber> {
  if way is :main { @main } else { @backup }
}

pub type Fate = arrives(way: Way, delay: Size) | cut_off(way: Way, fiber: Size) | dropped

// The sum of the fibers' delays, each as it stands at the moment when the sample enters that fiber.
pub spec fn sum_of_delays(route: [Fiber], sent: Int) -> Int {
  claim result >= 0

  last = route.last() else return 0
  before = sum_of_delays(route[..route.size - 1], sent)
  before + last.delay.value_at(sent + before)
}

pub spec fn is_cut_when_reached(route: [Fiber], fiber: Int, sent: Int) -> Bool {
  0 <= fiber < route.size
    and route[fiber].is_cut.value_at(sent + sum_of_delays(route[..fiber], sent))
}

// When a sample arrives, or would have had nothing been dropped or cut.
pub spec fn Direction.due_at(self, sent: Int) -> Int {
  sent + sum_of_delays(@fibers(@way.value_at(sent)), sent)
}

// How long a sample takes, or would have taken had nothing been dropped or cut.
pub fn Direction.delay(self, sent: Int) -> Size {
  claim sent + result == @due_at(sent)

  route = @fibers(@way.at(sent))
  var delay: Size = 0
  for fiber in route { delay += fiber.delay.at(sent + delay) }

  delay
}

// A sample keeps to the way that it set out on, even if its direction is rerouted behind it.
pub fn Direction.fate(self, sent: Int) -> Fate {
  spec taken = @fibers(@way.value_at(sent))
  claim (result is :dropped) == @is_dropping.value_at(sent)
  claim if result is :cut_off(way, fiber) {
    way == @way.value_at(sent)
      and is_cut_when_reached(taken, fiber, sent)
      and every earlier in 0..fiber { not is_cut_when_reached(taken, earlier, sent) }
  }

  claim if result is :arrives(way, delay) {
    way == @way.value_at(sent)
      and delay == sum_of_delays(taken, sent)
      and every fiber in 0..taken.size { not is_cut_when_reached(taken, fiber, sent) }
  }

  if @is_dropping.at(sent) { return :dropped }
  way = @way.at(sent)
  route = @fibers(way)
  var delay: Size = 0
  for index, fiber in route {
    invariant delay == sum_of_delays(route[..index], sent)

    if fiber.is_cut.at(sent + delay) { return :cut_off(way, index) }
    delay += fiber.delay.at(sent + delay)
  }

  :arrives(way, delay)
}
