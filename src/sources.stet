// Each source of clicks has its own clock, counts and batch numbers. The store's clock isn't kept,
// since it's always the earliest of the active sources'.
import bytes { Bytes }
import ./grouping { Gap, Visit }
import ./lateness { Lateness, Timing }

// The source of a store that names none, and of a batch that names none.
pub const default_name = "default"

pub type Name = Text
  where is_name(it),
    "has to be 1 to 64 letters, digits, dots, hyphens or underscores, with a letter or digit first"

pub type NameList = Text
  where is_name_list(it), "has to be valid names with commas between them, and none of them twice"

fn is_name(text: Str) -> Bool {
  1 <= text.size <= 64
    and (text[0].is_letter() or text[0].is_digit())
    and text.bytes.all(byte => byte.is_letter() or byte.is_digit() or byte is '.' | '-' | '_')
}

pub fn names_in(list: Str) -> List<Text> { list.split(',').map(name => Text(name)) }

fn is_name_list(text: Str) -> Bool {
  names = names_in(text)
  names.all(name => is_name(name)) and Set.of(names).size == names.size
}

// The number that a sender gave a batch, and a checksum of its lines.
pub data Batch { number: Size, checksum: u64 }

// `clock` is the source's idea of the present, and is none until something has set it. A source
// that isn't active has been retired.
pub data Source {
  active: Bool = true,
  clock: Moment? = none,
  accepted: Int = 0,
  late: Int = 0,
  last_batch: Batch? = none,
}

// The store's cutoff is its clock less the limit, and `old_cutoff` is the latest that it had under
// an earlier limit. Only a click from before that can touch a visit that was finalized then.
pub type Sources {
  pub readonly gap: Gap,
  pub readonly lateness: Lateness,
  pub readonly by_name: Map<Text, Source>,
  old_cutoff: Moment? = none,
}
  claim any _, source in @by_name { source.active }

  // The store's clock never goes back, and only one method changes a limit.
  claim every method { @follows_with_any_limit(old self) }
  claim every method except [set_lateness] {
    lateness.follows_with_same_limit(@timing(), (old self).timing())
  }

  // Only a click or an advance can take a clock past a time that none had passed.
  claim every method except [admit, advance_to] {
    every now: Moment {
      if (old self).are_no_later_than(now) { @are_no_later_than(now) }
    }
  }

  // No source's last batch is forgotten, even as it's retired and brought back.
  claim every method except [record_batch] {
    every name: Text { @state(name).last_batch == (old self).state(name).last_batch }
  }

pub Sources is Bytes

// A source that the store doesn't have is like a retired one that never sent anything.
pub spec fn Sources.state(self, name: Str) -> Source {
  @by_name.get(name) else Source { active: false }
}

// The gap is the same, the store's clock is no earlier, and nothing that a limit has ruled out is
// forgotten.
pub spec fn Sources.follows_with_any_limit(self, earlier: Sources) -> Bool {
  @gap == earlier.gap
    and has_reached(@timing().clock, earlier.timing().clock)
    and has_reached(@latest_cutoff(), earlier.latest_cutoff())
}

spec fn Sources.latest_cutoff(self) -> Moment? {
  clock = @timing().clock else return @old_cutoff
  later_of(@old_cutoff, clock - @lateness)
}

spec fn Sources.differ_only_in(self, earlier: Sources, name: Str) -> Bool {
  every other: Text {
    other == name or @by_name.get(other) == earlier.by_name.get(other)
  }
}

spec fn Sources.are_no_later_than(self, now: Moment) -> Bool {
  every _, source in @by_name { has_reached(now, source.clock) }
}

spec fn has_reached(clock: Moment?, other: Moment?) -> Bool {
  if other is some(time) { clock is some(own) and time <= own }
}

spec fn later_of(clock: Moment?, other: Moment?) -> Moment? {
  if has_reached(clock, other) { clock } else { other }
}

pub type WrongSource = unknown(Text) | retired(Text) | last_active(Text)

pub WrongSource is Shown {
  fn text(self) -> LogLine {
    match self {
      :unknown(name) => "the store has no source named {name}"
      :retired(name) => "the source {name} is retired; add-source brings it back"
      :last_active(name) => "the source {name} is the last active one, so it can't be retired"
    }
  }
}

pub fn Sources.new(gap: Gap, limit: Lateness, names: [Text] = [default_name]) -> Sources {
  require not names.is_empty()
  claim every name: Text { result.state(name) == Source { active: names.has(name) } }

  var by_name = Map<Text, Source>()
  for name in names { by_name[name] = Source {} }
  Sources { gap, lateness: limit, by_name }
}

// Returns the sources of a store from before there were any.
pub fn Sources.only_default(gap: Gap, limit: Lateness, source: Source) -> Sources {
  var by_name = Map<Text, Source>()
  by_name[default_name] = Source { ..source, active: true }
  Sources { gap, lateness: limit, by_name }
}

// A clock that isn't set is earlier than any that is.
fn is_earlier(clock: Moment?, other: Moment?) -> Bool {
  other is some(time) and (if clock is some(own) { own < time } else { true })
}

// Returns the limits with the store's clock, by which visits are finalized.
pub fn Sources.timing(self) -> Timing {
  claim result.gap == @gap and result.lateness == @lateness
  claim any _, source in @by_name { source.active and source.clock == result.clock }
  claim every _, source in @by_name {
    if source.active { has_reached(source.clock, result.clock) }
  }

  var earliest: Moment? = none, is_first = true
  for _, source in @by_name {
    if source.active and (is_first or is_earlier(source.clock, earliest)) {
      earliest = source.clock
      is_first = false
    }
  }

  Timing(@gap, @lateness, earliest)
}

pub fn Sources.get(self, name: Str) -> Source {
  @by_name.get(name) else fail WrongSource.unknown(name)
}

pub spec fn Sources.is_too_late(self, name: Str, time: Moment) -> Bool {
  Timing(@gap, @lateness, @state(name).clock).is_too_late(time)
}

// Counts a source's click, and returns whether it's accepted. `now` is the real time.
pub fn Sources.admit(edit self, name: Str, time: Moment, now: Moment) -> Bool {
  spec was = (old self).state(name)

  // The answer, and what becomes of the source, depend on no other source. Nor is another changed.
  claim succeeds == was.active
  claim @differ_only_in(old self, name)
  claim if succeeds {
    result == not (old self).is_too_late(name, time)
      and @state(name).active
      and @state(name).clock
        == (if result and time <= now { later_of(was.clock, time) } else { was.clock })
      and @state(name).accepted == was.accepted + (if result { 1 } else { 0 })
      and @state(name).late == was.late + if result { 0 } else { 1 }
  }

  // No accepted click touches a visit that was ever final by the store's clock and this limit.
  claim if succeeds and result {
    every earlier: Timing {
      every visit: Visit {
        if lateness.follows_with_same_limit((old self).timing(), earlier)
            and earlier.is_final(visit) {
          not lateness.touches(time, visit, @gap)
        }
      }
    }
  }

  // If it touches one that was final under another limit, `was_ruled_out` tells the caller to look.
  claim if succeeds and result and not @was_ruled_out(time) {
    every earlier: Sources {
      every visit: Visit {
        if (old self).follows_with_any_limit(earlier) and earlier.timing().is_final(visit) {
          not lateness.touches(time, visit, @gap)
        }
      }
    }
  }

  // Whatever any source has sent, a click that's really within the limit isn't turned away.
  claim if succeeds and (old self).are_no_later_than(now) {
    @are_no_later_than(now) and (result or now - time > @lateness)
  }

  edit source = @by_name.get(name) else fail WrongSource.unknown(name)
  if not source.active { fail WrongSource.retired(name) }
  var timing = Timing(@gap, @lateness, source.clock)
  is_accepted = timing.admit(time, now)
  source.clock = timing.clock
  if is_accepted { source.accepted += 1 } else { source.late += 1 }
  is_accepted
}

// Counts a click that `admit` accepted as late after all.
pub fn Sources.recount_as_late(edit self, name: Str) {
  spec was = (old self).state(name)
  claim @differ_only_in(old self, name)
  claim @state(name).accepted == was.accepted - 1 and @state(name).late == was.late + 1
  claim @state(name).active == was.active and @state(name).clock == was.clock

  edit source = @by_name.get(name) else panic("the source has sent a click")
  source.accepted -= 1
  source.late += 1
}

pub fn Sources.record_batch(edit self, name: Str, numbered: Batch?) {
  require if numbered is some(batch) and @by_name.get(name)?.last_batch is some(last) {
    last.number < batch.number
  }

  spec was = (old self).state(name)
  claim @differ_only_in(old self, name)
  claim if succeeds {
    @state(name) == Source { ..was, last_batch: numbered else was.last_batch }
  }

  edit source = @by_name.get(name) else fail WrongSource.unknown(name)
  source.last_batch = numbered else source.last_batch
}

// Moves one source's clock forward, or else every active source's.
pub fn Sources.advance_to(edit self, time: Moment, only: Str? = none) {
  claim fails == (only is some(name) and not (old self).state(name).active)
  claim every name: Text {
    was = (old self).state(name)
    is_moved = succeeds and was.active and (only is none or only == name)
    @state(name) == if is_moved { Source { ..was, clock: later_of(was.clock, time) } } else { was }
  }

  if only is some(name) and not @get(name).active { fail WrongSource.retired(name) }
  for name, edit source in @by_name {
    is_chosen = source.active and (only is none or only == name)
    if is_chosen and is_earlier(source.clock, time) { source.clock = time }
  }
}

// Makes a source active. It joins no earlier than the store's clock, or it could reach final
// visits.
pub fn Sources.add(edit self, name: Str) {
  spec was = (old self).state(name)
  claim @differ_only_in(old self, name)
  claim @state(name)
    == Source { ..was, active: true, clock: later_of(was.clock, (old self).timing().clock) }

  // So the store's clock stays where it is, and an active source is left alone.
  claim @timing() == (old self).timing()
  claim if was.active { @state(name) == was }

  clock = @timing().clock
  edit source = @by_name.get_or_insert(name, Source {})
  source.active = true
  if is_earlier(source.clock, clock) { source.clock = clock }
}

pub fn Sources.retire(edit self, name: Str) {
  spec was = (old self).state(name)
  claim succeeds
    == ((old @by_name).has(name)
      and any other, source in old @by_name { other != name and source.active })
  claim @differ_only_in(old self, name)
  claim @state(name) == if succeeds { Source { ..was, active: false } } else { was }

  has_others = @by_name.any((other, it) => other != name and it.active)
  edit source = @by_name.get(name) else fail WrongSource.unknown(name)
  if not has_others { fail WrongSource.last_active(name) }
  source.active = false
}

pub fn Sources.set_lateness(edit self, limit: Lateness) {
  claim @lateness == limit and @gap == old @gap and identical(@by_name, old @by_name)

  cutoff = @timing().clock.map(clock => clock - @lateness)
  if is_earlier(@old_cutoff, cutoff) { @old_cutoff = cutoff }
  @lateness = limit
}

// Whether an earlier limit had ruled out this time, so that a final visit may be within its reach.
pub fn Sources.was_ruled_out(self, time: Moment) -> Bool { is_earlier(time, @old_cutoff) }
