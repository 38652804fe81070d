// What the page says about the world, in words and numbers.
import fields
import ./picture/light
import ./rules/chimneys { Chimney }
import ./rules/day { TimeOfDay }
import ./rules/logbook { Entry }
import ./rules/oven
import ./rules/roost { flock_size }
import ./rules/stove { Notice, Stage }
import ./story { Story }
import ./visit { Offer, Visit }
import ./world { World }

const log_length = 7

// `log` has the latest entries, newest first. `new_entry` is the one that's still on its card.
pub data Report {
  clock: Text,
  news: Text,
  stove_line: Text?,
  outside: Size,
  inside: Int,
  gap: Int?,
  tallies: List<Tally>,
  is_skip_offered: Bool,
  is_back_offered: Bool,
  story: Story?,
  log: List<Account>,
  new_entry: Account?,
  good_in_a_row: Size,
}

// An entry in the log, with its time and its stove in words.
pub data Account {
  evening: Size,
  counts: List<Size>,
  on_wing: Size,
  last_in: Text?,
  stove: Text?,
  is_good: Bool,
}

pub Account is fields.Fields

pub data Tally {
  key chimney: Chimney,
  is_open: Bool,
  stove: Stage?,
  is_baking: Bool,
  offer: Offer,
  count: Size,
  queue: Size,
}

pub fn Report.new(visit: Visit) -> Report {
  claim result.inside + result.outside == flock_size

  world = visit.world
  (time, roost) = (world.time_of_day(), world.flock.roost)
  entries = world.log.entries
  log = entries[max(entries.size - log_length, 0)..].reversed().map(entry => Account(entry))
  Report {
    clock: clock_at(time),
    news: news(world),
    stove_line: world.stove_notice().map(notice => stove_line(notice)),
    outside: roost.outside,
    inside: roost.inside(),
    gap: if day.phase_at(time) == :evening { day.gap_at(day.dusk_at(time)) } else { none },
    tallies: Chimney.all.map(chimney => Tally {
      chimney,
      is_open: roost.is_open(chimney),
      stove: stove_at(world, chimney),
      is_baking: chimney == oven.chimney and world.is_baking(),
      offer: visit.offer(chimney),
      count: roost.count(chimney),
      queue: world.flock.queue(chimney),
    }),
    is_skip_offered: visit.can_skip(),
    is_back_offered: visit.is_close_up(),
    story: visit.followed().map(bird => Story(world, bird)),
    new_entry: log.first_where(
      account => account.evening == world.evening() and time < day.dawn_ends
    ),
    log,
    good_in_a_row: world.log.good_in_a_row(),
  }
}

fn Account.new(entry: Entry) -> Account {
  Account {
    evening: entry.evening,
    counts: entry.counts,
    on_wing: entry.on_wing,
    last_in: entry.last_in.map(time => clock_at(time)),
    stove: entry.stove.map(
      tried => "{tried.chimney.title} stove {if tried.was_lit { "lit" } else { "stayed cold" }}"
    ),
    is_good: entry.is_good(),
  }
}

pub fn Account.summary(self) -> Text {
  arrivals = if @last_in is some(clock) { "Last in at {clock}" } else { "Nobody got in" }
  "{@on_wing.with_commas()} on the wing. {arrivals}. {@stove else "No stove"}."
}

fn clock_at(time: TimeOfDay) -> Text { clock_text(light.minutes_at(time).to_int_clamped()) }

fn clock_text(minutes: Int) -> Text {
  hour = minutes / 60 % 24
  half = if hour < 12 { "am" } else { "pm" }
  "{(hour + 11) % 12 + 1}:{(minutes % 60).zero_pad(2)} {half}"
}

fn news(world: World) -> Text {
  outside = world.flock.roost.outside
  match day.phase_at(world.time_of_day()) {
    :evening => evening_news(world)
    :night if outside == 0 => "The whole flock is asleep."
    :night => "{swifts(outside)} must spend the night on the wing."
    :dawn | :daytime if world.flock.roost.inside() > 0 => "Dawn. The swifts pour out to feed."
    else => "The flock hunts insects until sunset."
  }
}

fn evening_news(world: World) -> Text {
  roost = world.flock.roost

  // A chimney that's being kept empty for its stove counts as open, or the news would urge the
  // viewer to spoil it.
  open = Chimney.all.filter(
    chimney => roost.is_open(chimney) or stove_at(world, chimney) is some(:due(_))
  )
  room = open.sum(chimney => roost.room(chimney))
  if roost.outside == 0 { return "Every swift is in before dark." }
  if world.is_hawk_in_sight() { return "A hawk! The swifts scatter." }
  if open.is_empty() { return "Every chimney is capped. Open one." }
  if room == 0 {
    return "No room for the last {swifts(roost.outside)}. Open another chimney!"
  }

  if world.time_of_day() < 25_000 { return "Sunset. The swifts are gathering." }
  if room < roost.outside {
    return "{swifts(roost.outside - room)} won't fit. Open another chimney."
  }

  "There's room for all, if the light lasts."
}

fn stove_at(world: World, chimney: Chimney) -> Stage? {
  notice = try world.stove_notice()
  if notice.chimney == chimney { notice.stage } else { none }
}

fn stove_line(notice: Notice) -> Text {
  name = notice.chimney.name
  match notice.stage {
    :due(left) => "Keep the {name} empty. Its stove is due in {left.ceil_div(1000)} s."
    :burning(left) => "The {name}'s stove burns for {left.ceil_div(1000)} s more."
    :cold => "The {name}'s stove stayed cold."
  }
}

fn swifts(count: Int) -> Text { count.with_noun("swift", "swifts") }

// What choosing this chimney would do.
pub fn Tally.deed(self) -> Text { "{@offer.verb} the {@chimney.name} chimney" }

pub fn Tally.status(self) -> Text {
  if not @is_open { return "Capped" }
  if @count == @chimney.capacity() { return "Full" }
  if @queue > 0 { "{@queue.with_commas()} circling" } else { "Open" }
}

// The oven's word takes the place of a stove's.
pub fn Tally.fire_status(self) -> Text? {
  if @is_baking { return "Baking" }
  match try @stove {
    :due(_) => "Stove due"
    :burning(_) => "Lit"
    :cold => none
  }
}

expect [1140, 1445, 2160].map(minutes => clock_text(minutes)) == ["7:00 pm", "12:05 am", "12:00 pm"]
