// A value that the script changes at set times. Times are microseconds from the start of the run.

data Change<T> { time: Int, value: T }

pub type Scripted<T> { initial: T, changes: List<Change<T>> }
  claim every i in 0..@changes.size {
    every j in i..@changes.size { @changes[i].time <= @changes[j].time }
  }

pub fn Scripted.new<T>(take initial: T) -> Scripted<T> { Scripted { initial, changes: [] } }

// Changes can be added in any order. Of two at the same time, the one that's added later wins.
pub fn Scripted.change(edit self, time: Int, take value: T) {
  // It goes after every change up to its time and before every later one, and none is lost.
  spec made = (old @changes).count(change => change.time <= time)
  claim identical(@initial, old @initial)
  claim identical(
    @changes,
    (old @changes)[..made] + [Change { time, value }] + (old @changes)[made..],
  )

  @changes.insert(@changes.partition_point(change => change.time <= time), Change { time, value })
}

// The value of the latest change up to that time, or else the initial value.
pub spec fn Scripted.value_at<T: Copy>(self, time: Int) -> T {
  latest = @changes.find_last_where(change => change.time <= time) else return @initial
  @changes[latest].value
}

pub fn Scripted.at<T: Copy>(self, time: Int) -> T {
  claim identical(result, @value_at(time))

  made = @changes.partition_point(change => change.time <= time)
  if made == 0 { @initial } else { @changes[made - 1].value }
}

test "the latest change holds, in whatever order they were added" (
  changes: List<(u8, Int)>,
  now: u8,
) {
  var scripted = Scripted.new(0), latest = (-1, 0)
  for (time, value) in changes {
    scripted.change(time, value)
    if latest.0 <= time <= now { latest = (time, value) }
  }

  expect scripted.at(now) == latest.1
}
