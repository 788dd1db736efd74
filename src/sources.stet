// Each source of clicks has its own clock, counts and batch numbers. The store's clock isn't kept,
// since it's always the earliest of the active sources'.
import bytes { Bytes }
import ./grouping { Gap }
import ./lateness { Lateness, Timing }

// The source of a store that names none, and of a batch that names none.
pub const default_name = "default"

pub type Name = Text
  where is_name(it),
    "has to be 1 to 64 letters, digits, dots, hyphens or underscores, and begin with a letter or digit"

pub type NameList = Text
  where is_name_list(it), "has to be valid names with commas between them, and none of them twice"

fn is_name(text: Str) -> Bool {
  1 <= text.size <= 64
    and (text[0].is_letter() or text[0].is_digit())
    and text.bytes.all(byte => byte.is_letter() or byte.is_digit() or byte is '.' | '-' | '_')
}

pub fn names_in(list: Str) -> List<Text> { list.split(',').map(name => Text(name)) }

fn is_name_list(text: Str) -> Bool {
  names = names_in(text)
  names.all(name => is_name(name)) and Set.of(names).size == names.size
}

// The number that a sender gave a batch, and a checksum of its lines.
pub data Batch { number: Size, checksum: u64 }

// `clock` is the source's idea of the present, and is none until something has set it. A source
// that isn't active has been retired.
pub data Source {
  active: Bool = true,
  clock: Moment? = none,
  accepted: Int = 0,
  late: Int = 0,
  last_batch: Batch? = none,
}

pub type Sources {
  pub readonly gap: Gap,
  pub readonly lateness: Lateness,
  pub readonly by_name: Map<Text, Source>,
}
  claim any _, source in @by_name { source.active }

  // The limits are fixed, and the store's clock never goes back.
  claim every method { lateness.follows(@timing(), (old self).timing()) }

pub Sources is Bytes

pub type WrongSource = unknown(Text) | retired(Text) | last_active(Text)

pub WrongSource is Shown {
  fn text(self) -> LogLine {
    match self {
      :unknown(name) => "the store has no source named {name}"
      :retired(name) => "the source {name} is retired; add-source brings it back"
      :last_active(name) => "the source {name} is the last active one, so it can't be retired"
    }
  }
}

pub fn Sources.new(gap: Gap, limit: Lateness, names: [Text] = [default_name]) -> Sources {
  require not names.is_empty()

  var by_name = Map<Text, Source>()
  for name in names { by_name[name] = Source {} }
  Sources { gap, lateness: limit, by_name }
}

// Returns the sources of a store from before there were any.
pub fn Sources.only_default(gap: Gap, limit: Lateness, source: Source) -> Sources {
  var by_name = Map<Text, Source>()
  by_name[default_name] = Source { ..source, active: true }
  Sources { gap, lateness: limit, by_name }
}

// A clock that isn't set is behind any that is.
fn is_behind(clock: Moment?, other: Moment?) -> Bool {
  other is some(time) and (if clock is some(own) { own < time } else { true })
}

// Returns the limits with the store's clock, by which visits are finalized.
pub fn Sources.timing(self) -> Timing {
  var earliest: Moment? = none, is_first = true
  for _, source in @by_name {
    if source.active and (is_first or is_behind(source.clock, earliest)) {
      earliest = source.clock
      is_first = false
    }
  }

  Timing(@gap, @lateness, earliest)
}

pub fn Sources.get(self, name: Str) -> Source {
  @by_name.get(name) else fail WrongSource.unknown(name)
}

pub spec fn Sources.is_too_late(self, name: Str, time: Moment) -> Bool {
  Timing(@gap, @lateness, @by_name.get(name)?.clock).is_too_late(time)
}

// Counts a source's click, and returns whether it's accepted. `now` is the real time.
pub fn Sources.admit(edit self, name: Str, time: Moment, now: Moment) -> Bool {
  edit source = @by_name.get(name) else fail WrongSource.unknown(name)
  if not source.active { fail WrongSource.retired(name) }
  var timing = Timing(@gap, @lateness, source.clock)
  is_accepted = timing.admit(time, now)
  source.clock = timing.clock
  if is_accepted { source.accepted += 1 } else { source.late += 1 }
  is_accepted
}

pub fn Sources.record_batch(edit self, name: Str, numbered: Batch?) {
  require if numbered is some(batch) and @by_name.get(name)?.last_batch is some(last) {
    last.number < batch.number
  }

  edit source = @by_name.get(name) else fail WrongSource.unknown(name)
  source.last_batch = numbered else source.last_batch
}

// Moves one source's clock forward, or else every active source's.
pub fn Sources.advance_to(edit self, time: Moment, only: Str? = none) {
  if only is some(name) and not @get(name).active { fail WrongSource.retired(name) }
  for name, edit source in @by_name {
    is_chosen = source.active and (only is none or only == name)
    if is_chosen and is_behind(source.clock, time) { source.clock = time }
  }
}

// Makes a source active. It joins no earlier than the store's clock, or it could reach final
// visits.
pub fn Sources.add(edit self, name: Str) {
  clock = @timing().clock
  edit source = @by_name.get_or_insert(name, Source {})
  source.active = true
  if is_behind(source.clock, clock) { source.clock = clock }
}

pub fn Sources.retire(edit self, name: Str) {
  has_others = @by_name.any((other, it) => other != name and it.active)
  edit source = @by_name.get(name) else fail WrongSource.unknown(name)
  if not has_others { fail WrongSource.last_active(name) }
  source.active = false
}
