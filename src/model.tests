// The spec, worked out in the slow and obvious way. It calls nothing of the program's.
import ./grouping { Click, Visit }

// Tests give times as minutes from 2026-01-01T00:00:00Z.
pub fn minute(count: Int) -> Moment { Moment.from_seconds(1_767_225_600) + 1m * count }

pub fn click(at: Int, campaign: Str = "direct") -> Click { Click { time: minute(at), campaign } }

pub fn visit(start: Int, end: Int, clicks: Int, campaign: Str = "direct") -> Visit {
  Visit { start: minute(start), end: minute(end), clicks, campaign }
}

// Generated clicks have few times and campaigns, so that they often tie and touch.
pub type Minute = Int where 0 <= it <= 40
pub type Minutes = Int where 0 <= it <= 8
pub type Campaign = ads | direct | email | search
pub data Drawn { at: Minute, campaign: Campaign }

pub fn Drawn.click(self) -> Click { click(@at, @campaign.name) }

// Sorts all of a visitor's clicks, with direct ones last in a tie, and cuts the list at each long
// pause.
pub fn visits_by_sorting(clicks: [Click], gap: Duration) -> List<Visit> {
  sorted = clicks.sorted_by(it => (it.time, it.campaign == "direct", it.campaign[..]))
  var visits = List<Visit>(), first = 0
  for i, last in sorted {
    if i + 1 < sorted.size and sorted[i + 1].time <= last.time + gap { continue }
    Click { time: start, campaign } = sorted[first]
    visits.push(Visit { start, end: last.time, clicks: i + 1 - first, campaign })
    first = i + 1
  }

  visits
}

pub type Visitor = ann | bo | cy

// `advances` has every time that a source knows to have passed.
pub data Sender {
  active: Bool = true,
  advances: List<Moment> = [],
  accepted: Int = 0,
  late: Int = 0,
}

// A store as the spec describes it, which never forgets a click. `announced` has the visits that
// the feed had finalized when the limit last changed.
pub data Model {
  gap: Duration,
  lateness: Duration,
  senders: Map<Text, Sender> = Map.of_pairs([("default", Sender {})]),
  accepted: List<(Text, Click)> = [],
  late: Int = 0,
  announced: List<(Text, Visit)> = [],
}

fn Model.would_accept_from(self, sender: Sender, time: Moment) -> Bool {
  sender.advances.all(clock => time >= clock - @lateness)
}

pub fn Model.would_accept(self, time: Moment) -> Bool {
  @senders.any((_, sender) => sender.active and @would_accept_from(sender, time))
}

pub fn Model.clock(self) -> Moment? {
  var clocks = List<Moment>()
  for _, sender in @senders {
    if sender.active { clocks.push(try sender.advances.max()) }
  }

  clocks.min()
}

fn Model.would_change_announced(self, visitor: Str, arrived: Click) -> Bool {
  clicks = @accepted.filter(it => it.0 == visitor).map(it => it.1) + [arrived]
  @announced.any(it => it.0 == visitor and not visits_by_sorting(clicks, @gap).has(it.1))
}

pub fn Model.add_click(edit self, source: Str, visitor: Str, arrived: Click, now: Moment) {
  if @would_accept_from(@senders[source], arrived.time)
      and not @would_change_announced(visitor, arrived) {
    @accepted.push((visitor, arrived))
    @senders[source].accepted += 1
  } else {
    @late += 1
    @senders[source].late += 1
  }

  if arrived.time <= now { @senders[source].advances.push(arrived.time) }
}

pub fn Model.advance_all(edit self, time: Moment) {
  for _, edit sender in @senders {
    if sender.active { sender.advances.push(time) }
  }
}

pub fn Model.add_source(edit self, name: Str) {
  clock = @clock()
  if not @senders.has(name) { @senders[name] = Sender { active: false } }
  if @senders[name].active { return }
  @senders[name].active = true
  if clock is some(time) { @senders[name].advances.push(time) }
}

// Returns every visit, in order of visitor and time.
pub fn Model.visits(self) -> List<(Text, Visit)> {
  var visits = List<(Text, Visit)>()
  for visitor in Set.of(@accepted.map(it => it.0)).keys().sorted() {
    clicks = @accepted.filter(it => it.0 == visitor).map(it => it.1)
    for found in visits_by_sorting(clicks, @gap) { visits.push((visitor, found)) }
  }

  visits
}

// Tries a click at each minute in and around the visit.
pub fn Model.could_touch(self, found: Visit) -> Bool {
  var time = found.start - @gap
  while time <= found.end + @gap {
    if @would_accept(time) { return true }
    time += 1m
  }

  false
}

// Whether the visit was already out of reach a quarter of the gap and of the lateness limit ago.
pub fn Model.is_overdue(self, found: Visit) -> Bool {
  not @would_accept(found.end + @gap + @gap / 4 + @lateness / 4)
}
