fn times_of(traffic: Traffic) -> List<Moment> {
  var times = List<Moment>()
  traffic.each_click((_, click) => times.push(click.time))
  times
}

test "there are as many clicks as were asked for" (clicks: u8, span: Period, seed: Int) {
  expect times_of(Traffic { clicks, span, seed }).size == clicks
}

test "it's the delays that put clicks out of order" {
  expect times_of(Traffic { max_delay: 0s }).is_sorted()
  expect not times_of(Traffic {}).is_sorted()
}
