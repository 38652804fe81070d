// The world, which is everything that changes with time. It keeps nothing on the GPU.
import shading { Vec2, vec2 }
import ./fires { Fires }
import ./life/flock { Flock, Tick }
import ./life/hawk { Hawk }
import ./life/trails { Streak }
import ./rules/chimneys { Chimney }
import ./rules/day { TimeOfDay }
import ./rules/logbook { Logbook }
import ./rules/oven
import ./rules/stove { Lighting, Notice }
import ./town

// Flight goes unsteady if a step is much longer than this many milliseconds.
const longest_step = 50

// Slow motion takes many short steps, and a streak for each would be thousands too many.
const shortest_streak = 12

// `now` is in milliseconds since the first sunset. After the first evening, the hawk also comes
// once each evening of its own accord.
pub type World {
  pub readonly now: Size = 0,
  pub readonly flock: Flock,
  pub readonly streaks: List<Streak> = [],
  pub readonly hawk: Hawk? = none,
  pub readonly fires: Fires = Fires(),
  pub readonly log: Logbook = Logbook(),
  streaked_until: Size = 0,
  wild_hawk_due: Size = day.day_length + 50_000,
}
  // Each evening's stove is tried at 30 s. If it's lit, it burns until 70 s. Nothing else burns
  // but the bakery's oven.
  claim if @time_of_day() >= 30_000 { @fires.lighting?.chimney == stove.wanted_on(@evening()) }
  claim if 30_000 <= @time_of_day() < 70_000 and @fires.lighting is some(tried) and tried.was_lit {
    @flock.roost.lit == tried.chimney
  } else {
    if @is_baking() { @flock.roost.lit == :bakery } else { @flock.roost.lit is none }
  }
  // The oven burns from 175 s until 210 s of every day, except while a bird is still in the bakery.
  claim @is_baking() == (175_000 <= @time_of_day() < 210_000 and not @flock.is_occupied(:bakery))
  // The picture goes by the latest fire, which is the one that's burning until the time that it
  // ends.
  claim @flock.roost.lit
    == if @fires.latest is some(burn) and @now < burn.ends { some(burn.chimney) } else { none }
  claim if @fires.latest is some(burn) { burn.began <= @now }
  // Every evening is over within 4 s of dark.
  claim every one in @flock.swifts {
    if one.doing is :diving(dive) {
      @now < dive.arrival < @now - @time_of_day() + day.evening_ends + 4000
    }
  }
  // Each evening has one entry from the moment that it's over, and none before.
  claim @log.entries.size == @evening() - (if is_evening_over(@flock, @now) { 0 } else { 1 })
  // From then until dawn, that entry's counts are those of the birds in each chimney.
  claim if is_evening_over(@flock, @now) and @time_of_day() < day.night_ends {
    @log.entries.last() is some(entry)
      and entry.on_wing == @flock.roost.outside
      and entry.stove == @fires.lighting
      and every chimney: Chimney { entry.counts[Int(chimney)] == @flock.roost.count(chimney) }
  }
  // No entry is ever changed or removed.
  claim every method {
    every k, entry in old @log.entries { @log.entries.get(k) == entry }
  }

pub fn World.new(seed: Int) -> World { World { flock: Flock(seed) } }

pub fn World.time_of_day(self) -> TimeOfDay { @now % day.day_length }

pub fn World.evening(self) -> Size { day.evening_at(@now) }

pub fn World.stove_notice(self) -> Notice? { stove.notice_at(@now, @flock.roost.lit) }

pub fn World.is_baking(self) -> Bool {
  oven.is_wanted_at(@time_of_day()) and @flock.roost.lit == oven.chimney
}

pub fn World.advance(edit self, milliseconds: Size) {
  claim @now == old @now + milliseconds

  end = @now + milliseconds
  while @now < end {
    // A step ends just as a stove is due, so a bird that arrives a moment later can't spoil it.
    @step(min(min(end - @now, longest_step), stove.time_to_change(@time_of_day())))
  }
}

fn World.step(edit self, length: Size) {
  proved require 0 < length <= min(longest_step, stove.time_to_change(@time_of_day()))
  claim @now == old @now + length

  // The flock is told the world's own time, which sets its gaps and its sight.
  claim before Flock.step(_, given, _) { given.now == old @now + length }

  // What's said to have come of a stove is what came of trying it.
  claim if @time_of_day() == 30_000 {
    last Fires.try_stove returned tried and @fires.lighting == tried
  } else {
    @fires.lighting == old @fires.lighting
  }

  // Once the oven is lit, nothing puts it out before 210 s.
  claim if (old self).is_baking() and @time_of_day() < 210_000 { @is_baking() }

  tick = Tick { now: @now + length, step: F32(length) / 1000 }
  @move_hawk(tick)
  outside = @flock.roost.outside
  @flock.step(tick, threat: @hawk)
  @now = tick.now
  @fires.tend(edit @flock, @now)
  if @flock.roost.outside < outside { @log.note_arrival(@now % day.day_length) }
  close_evening(edit @log, @flock, @now, @fires.lighting)
  if @now - @streaked_until >= shortest_streak {
    trails.extend(edit @streaks, @flock.swifts, F32(@now - @streaked_until) / 1000)
    @streaked_until = @now
  }
}

// Whether it's dark, or later in the day, and the last dive has ended.
fn is_evening_over(flock: Flock, now: Size) -> Bool {
  now % day.day_length >= day.evening_ends and not flock.has_divers()
}

fn close_evening(edit log: Logbook, flock: Flock, now: Size, lighting: Lighting?) {
  if is_evening_over(flock, now) and log.entries.size < day.evening_at(now) {
    log.write(flock.roost, lighting)
  }
}

fn World.move_hawk(edit self, tick: Tick) {
  if tick.now >= @wild_hawk_due {
    if @hawk is none and @flock.roost.outside > 0 { @send_hawk() }
    @wild_hawk_due = day.evening_at(tick.now) * day.day_length + 35_000 + @flock.rng.below(50_000)
  }

  if edit @hawk is some(flying) { flying.fly(tick.step) }
  if @hawk?.has_gone() == true { @hawk = none }
}

// A hawk that's called during a pause doesn't come into sight until the world goes on.
pub fn World.is_hawk_in_sight(self) -> Bool { @hawk is some(flying) and flying.presence > 0 }

pub fn World.toggle_cap(edit self, chimney: Chimney) -> Bool {
  has_moved = @flock.toggle_cap(chimney)

  // A cap may end the evening's last dives, even during a pause.
  close_evening(edit @log, @flock, @now, @fires.lighting)
  has_moved
}

// Has the hawk follow a place, and calls it in if it isn't about.
pub fn World.lead_hawk(edit self, to: Vec2, is_from_left: Bool) {
  var led = @hawk else Hawk(:led(to), to, 30, is_from_left)
  led.errand = :led(to)
  @hawk = led
}

pub fn World.release_hawk(edit self) {
  if edit @hawk is some(flying) and flying.errand is :led(_) { flying.errand = :leaving }
}

// Sends the hawk through the foot of the biggest funnel.
pub fn World.send_hawk(edit self) {
  busiest = Chimney.all.max_by(chimney => (@flock.queue(chimney), chimney.capacity())) else return
  target = town.mouth(busiest) - vec2(0, 15)
  var sent = @hawk else Hawk(:stooping(target), target, 75, @flock.roll() < 0.5)
  sent.errand = :stooping(target)
  @hawk = sent
}
