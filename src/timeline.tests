import ./fixtures { link_with, slow_ring, steady }
import ./line { Both }
import ./reading { lines_with, plain_timeline }

test "a run with no samples has an empty timeline" {
  expect build(link_with(""), Recording { from: Both { a: [], b: [] } }) == []
}

test "samples that are lost alike share a line, however their due times differ" {
  (loss, wording) = each(("drop b", "dropped"), ("cut main b a", "lost on main, cut from b to a"))
  link = slow_ring("at 100ms {loss}\nat 150ms delay main b a 9ms")
  expect lines_with("loss", plain_timeline(link, steady([])))
    == ["100.000ms  loss         b to a: 200 samples {wording}"]
}
