import ./model { click, minute, visit }

const now = minute(1000)

// The gap is 30 minutes, and the lateness limit is 60.
fn timing_at(clock: Int) -> Timing {
  var timing = Timing(30m, 60m)
  timing.advance_to(minute(clock))
  timing
}

test "the first click is accepted, however old it is" {
  var timing = Timing(30m, 60m)
  expect timing.admit(Moment.epoch(), now)
  expect timing.clock == Moment.epoch()
}

test "a click right at the limit is accepted, and one just past it isn't" {
  var timing = timing_at(100)
  expect timing.admit(minute(40), now)
  expect not timing.admit(minute(40) - 1us, now)
  expect timing.clock == minute(100)
}

test "a click from the future is accepted, and makes no other click late" {
  var timing = timing_at(100)
  expect timing.admit(minute(50_000_000), now)
  expect timing.admit(minute(40), now)
}

test "a visit stays open while a click at the limit could reach it" {
  expect not timing_at(100).is_final(visit(0, 10, 2))
  expect timing_at(101).is_final(visit(0, 10, 2))
  expect not Timing(0s, 0s).is_final(visit(0, 10, 2))
}

test "a visit is overdue a quarter of the gap and of the lateness limit after it's final" {
  expect not timing_at(113).is_overdue(minute(0) + 30s)
  expect timing_at(113).is_overdue(minute(0) + 30s - 1us)
}

test "an open visit keeps all its clicks, however old the first ones are" {
  clicks = [click(0), click(40), click(70), click(100), click(130)]
  expect timing_at(200).split([visit(0, 0, 1), visit(40, 130, 4)], clicks)
    == Split { final: [visit(0, 0, 1)], open: [visit(40, 130, 4)], kept_clicks: clicks[1..] }
}
