import ./model { minute }

// The times that RFC 3339 can write in UTC, from the year 0 to 9999.
type Micros = Int where -62_167_219_200_000_000 <= it < 253_402_300_800_000_000

test "a click that's printed reads back the same" (
  visitor: Visitor,
  at: Micros,
  campaign: Visitor,
) {
  raw = Click { time: Moment.epoch() + 1us * at, campaign }
  expect parse_click(click(visitor, raw)) == (visitor, raw)
}

test "the feed tells apart visits that differ by a microsecond" {
  found = Visit { start: minute(0), end: minute(0) + 1us, clicks: 2, campaign: "ads" }
  expect feed_entry(1, feed.Entry { action: :add, visitor: "ann", visit: found })
    .contains(`"start":"2026-01-01T00:00:00.000Z","end":"2026-01-01T00:00:00.000001Z"`)
}
