// layout.tests checks these widths against where the marbles are put.
import ./helpers { bench_of }

test "moving an event never changes the margin, which would shift the timeline under a drag" {
  widths = [1, 9].map(tick => margin(bench_of("keys: first@0 second@{tick}\nall = batch(keys, 3)")))
  expect widths[0] == widths[1]
}

expect label_of("[ééé,bbb,ccc,ddd]") == "[ééé,b…cc,ddd]"
