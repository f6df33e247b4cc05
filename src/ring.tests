fn from_a() -> Direction {
  Direction {
    main: [Fiber.new("a", "b", 500)],
    backup: [Fiber.new("a", "hill", 2000), Fiber.new("hill", "b", 3000)],
  }
}

test "a reroute affects the samples that are sent from then on" {
  var direction = from_a()
  direction.way.change(1000, :backup)
  expect direction.fate(999) == :arrives(:main, 500)
  expect direction.fate(1000) == :arrives(:backup, 5000)
}

test "a sample meets each fiber as it is when the sample gets there" {
  var direction = from_a()
  direction.way.change(0, :backup)
  direction.backup[1].delay.change(10_000, 4000)
  direction.backup[1].is_cut.change(20_000, true)
  direction.backup[1].is_cut.change(30_000, false)
  expect direction.fate(7999) == :arrives(:backup, 5000)
  expect direction.fate(8000) == :arrives(:backup, 6000)
  expect direction.fate(17_999) == :arrives(:backup, 6000)
  expect direction.fate(18_000) == :cut_off(:backup, 1)
  expect direction.fate(28_000) == :arrives(:backup, 6000)
}

test "a cut on the other way loses nothing" {
  var direction = from_a()
  direction.backup[0].is_cut.change(0, true)
  expect direction.fate(0) == :arrives(:main, 500)
}

test "samples are dropped until the script resumes them" {
  var direction = from_a()
  direction.is_dropping.change(100, true)
  direction.is_dropping.change(200, false)
  expect [99, 100, 199, 200].map(sent => direction.fate(sent) is :dropped)
    == [false, true, true, false]
}
