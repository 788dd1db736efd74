// Makes up a shop's clicks, which arrive late and out of order.
import cli
import random { Rng }
import ./grouping { Click }

const first_day = Moment.from_seconds(1_767_225_600)  // 2026-01-01
const campaigns: List<Text> = ["affiliate", "direct", "email", "search", "social"]

type Visitors = Int where it >= 1, "must be at least 1"
type Period = Duration where 0s <= it <= 8760h, "must be from 0s to a year"

pub data Traffic {
  clicks: Size = 1000,       // how many clicks to make up
  visitors: Visitors = 100,  // how many visitors they come from
  span: Period = 72h,        // about how long they're spread over, from 2026-01-01
  max_delay: Period = 30h,   // the longest that a click takes to arrive
  seed: Int = 1,             // the same seed gives the same clicks
}

pub Traffic is cli.Cli

type InFlight { arrival: Moment, visitor: Text, click: Click }

fn arrives_first(a: InFlight, b: InFlight) -> Bool { a.arrival < b.arrival }

// Calls `f` with each click and its visitor, in the order that they arrive.
pub fn Traffic.each_click<E>(self, f: fn(Str, Click) fails E) {
  var rng = random.new(@seed), in_flight = Heap<InFlight>(), made = 0
  while made < @clicks {
    start = first_day + @span / @clicks * made
    while in_flight.peek() is some(next) and next.arrival <= start {
      f(next.visitor, next.click)
      in_flight.pop(arrives_first)
    }

    // A visitor lands from a campaign, browses for a while, and may come back from another.
    visitor = "v{rng.below(@visitors) + 1}"
    var time = start
    for i in 0..min(1 + rng.below(10), @clicks - made) {
      is_landing = i == 0 or rng.chance(0.1)
      campaign = if is_landing { campaigns[rng.below(campaigns.size)] } else { "direct" }
      arrival = time + @delay(edit rng)
      click = Click { time: time.round_down(1s), campaign }
      in_flight.push(InFlight { arrival, visitor, click }, arrives_first)
      time += up_to(if rng.chance(0.25) { 40m } else { 3m }, edit rng)
      made += 1
    }
  }

  while in_flight.pop(arrives_first) is some(next) { f(next.visitor, next.click) }
}

// Most clicks arrive at once, and a few come from a phone that was offline.
fn Traffic.delay(self, edit rng: Rng) -> Duration {
  up_to(if rng.chance(0.1) { @max_delay } else { min(@max_delay, 5s) }, edit rng)
}

fn up_to(most: Duration, edit rng: Rng) -> Duration { 1us * rng.below(most.micros() + 1) }
