// The flock, and what each bird does from one moment to the next.
import random { Rng }
import shading { Vec3, vec2 }
import ../rules/airway { Airway, Approach }
import ../rules/chimneys { Chimney, chimney_count }
import ../rules/choice { Prospect }
import ../rules/day { Dusk, Phase }
import ../rules/roost { Bird, Perch, Roost, flock_size }
import ../town
import ./air { Funnel }
import ./dive { Dive, longest_duration }
import ./hawk { Hawk }
import ./swift { QueueChange, Setback, Swift }

part alarm, choosing, clinging, landing

// Only this module and its parts can change a swift, the roost or an airway. `queues` counts the
// birds that are bound for each chimney, and `dreads` is how much a hawk has put them off it.
// `last_usable` is the time of the latest step at which it had no cap and no smoke.
pub type Flock {
  pub readonly swifts: List<Swift>,
  pub readonly roost: Roost,
  pub readonly airways: List<Airway>,
  queues: List<Size>,
  dreads: List<F32>,
  last_usable: List<Size>,
  pub rng: Rng,
}
  where swifts.size == flock_size
    and airways.size == chimney_count
    and last_usable.size == chimney_count
  // The birds that cling are just those that were admitted.
  claim every bird, one in @swifts {
    (one.doing is :clinging) == (@roost.perches[bird] is not none)
  }
  // The birds that dive are just those that committed, each for the mouth and time that it named.
  claim every bird, one in @swifts {
    if one.doing is :diving(dive) {
      any mine in @airways[Int(dive.chimney)].approaches { mine.bird == bird }
    }
  }
  claim every chimney: Chimney {
    every mine in @airways[Int(chimney)].approaches {
      @swifts[mine.bird].doing is :diving(dive)
        and dive.chimney == chimney
        and dive.arrival == mine.arrival
    }
  }
  // No swift is ever diving for a capped chimney, or for one that has a fire.
  claim every one in @swifts {
    if one.doing is :diving(dive) { @roost.is_open(dive.chimney) and @roost.lit != dive.chimney }
  }
  // A bird that's flying up the flue never has a cap above it, or a fire below it.
  claim every one in @swifts {
    if one.doing is :leaving(chimney) { @roost.is_open(chimney) and @roost.lit != chimney }
  }
  claim every pub method except [light_fire, put_out_fire] { @roost.lit == old @roost.lit }
  // Time under a cap is counted only in steps, so a cap that's moved during a pause resets nothing.
  claim every pub method except [step] { @last_usable == old @last_usable }

// One step of time. `now` is in milliseconds, and `step` is the step's length in seconds.
pub data Tick { now: Size, step: F32 }

pub fn Tick.seconds(self) -> F32 { F32(@now) / 1000 }
pub fn Tick.phase(self) -> Phase { day.phase_at(@now % day.day_length) }
pub fn Tick.dusk(self) -> Dusk { day.dusk_at(@now % day.day_length) }

pub fn Flock.new(seed: Int) -> Flock {
  var rng = random.new(seed)
  Flock {
    swifts: List.filled_by(flock_size, _ => Swift(edit rng)),
    roost: Roost(),
    airways: List.filled(chimney_count, Airway()),
    queues: List.filled(chimney_count, 0),
    dreads: List.filled(chimney_count, 0),
    last_usable: List.filled(chimney_count, 0),
    rng,
  }
}

// A random number from 0.0 to 1.0.
pub fn Flock.roll(edit self) -> F32 { F32(@rng.float()) }

pub fn Flock.queue(self, chimney: Chimney) -> Size { @queues[Int(chimney)] }

pub fn Flock.has_divers(self) -> Bool {
  claim result == any one in @swifts { one.doing is :diving(_) }

  @airways.any(airway => not airway.approaches.is_empty())
}

// Whether any bird is on this chimney's wall, or still flying up its flue.
pub fn Flock.is_occupied(self, chimney: Chimney) -> Bool {
  @roost.count(chimney) > 0 or @swifts.any(one => one.doing == :leaving(chimney))
}

// Takes a chimney's cap off or puts it on, and returns false if there are birds in the way.
pub fn Flock.toggle_cap(edit self, chimney: Chimney) -> Bool {
  claim result
    == (old @roost.count(chimney) == 0 and every one in @swifts { one.doing != :leaving(chimney) })
  claim every other: Chimney {
    (@roost.is_open(other) != old @roost.is_open(other)) == (result and other == chimney)
  }

  claim if result {
    have_pulled_out(old @swifts, @swifts, chimney, :saw_cap)
  } else {
    identical(self, old self)
  }

  if @is_occupied(chimney) { return false }
  break_off_all(edit self, chimney, :saw_cap)
  @roost.set_open(chimney, not @roost.is_open(chimney))
}

// Lights a fire in a chimney, capped or not, and returns false if there are birds in the way. To a
// swift, a stove and the oven are all one.
pub fn Flock.light_fire(edit self, chimney: Chimney) -> Bool {
  claim result
    == (old @roost.count(chimney) == 0 and every one in @swifts { one.doing != :leaving(chimney) })
  claim if result {
    @roost.lit == chimney and have_pulled_out(old @swifts, @swifts, chimney, :saw_smoke)
  } else {
    identical(self, old self)
  }

  if @is_occupied(chimney) { return false }
  break_off_all(edit self, chimney, :saw_smoke)
  @roost.light(chimney)
  true
}

pub fn Flock.put_out_fire(edit self) { @roost.put_out() }

pub fn Flock.step(edit self, tick: Tick, threat: Hawk? = none) {
  // Dives begin only in the evening, and nobody is woken before dawn.
  spec time = tick.now % day.day_length
  claim before try_for_gap(_, _, _, given) { given.now == tick.now and time < day.evening_ends }
  claim before wake(_, _, _) { time >= day.night_ends }
  claim before watch_mouth(_, _, given) { given.now == tick.now }

  // Every dive ends on time, so the last is over within 4 s of dark.
  claim every one in @swifts {
    if one.doing is :diving(dive) { dive.arrival > tick.now }
  }

  claim dives_are_timely(old @swifts, @swifts, tick.now)

  // Before dawn, only the end of a dive changes who's in a chimney.
  spec is_still = time < day.night_ends and not (old self).has_divers()
  claim not is_still or have_same_counts(old @roost, @roost)

  // After 10 s of cap or smoke, in any succession, no bird is bound for that chimney.
  claim every chimney: Chimney {
    @last_usable[Int(chimney)]
      == if @roost.is_open(chimney) and @roost.lit != chimney {
        tick.now
      } else {
        old @last_usable[Int(chimney)]
      }
  }

  claim every bird: Bird { not lingers(self, bird, tick.now) }

  fade_dread(edit self, tick)
  if threat is some(near) { raise_alarm(edit self, near, tick) }
  funnels = Chimney.all.map(chimney => Funnel(town.mouth(chimney), @queue(chimney), tick.seconds()))
  for bird in 0..flock_size {
    invariant has_no_new_dive(old @swifts, @swifts)

    @move(bird, funnels, tick)
  }

  for done, chimney in Chimney.all {
    invariant every watched: Chimney { Int(watched) >= done or is_tracked(self, watched) }
    invariant every watched: Chimney {
      Int(watched) >= done or is_nobody_due(self, watched, tick.now)
    }

    invariant has_no_new_dive(old @swifts, @swifts)
    invariant not is_still or identical(@roost, old @roost)

    watch_mouth(edit self, chimney, tick)
    if tick.phase() is :dawn | :daytime { wake(edit self, chimney, tick) }
  }

  note_usable(edit @last_usable, @roost, tick.now)

  // Nobody moves from here on, so each bird judges its gap by where the others really are.
  for bird in 0..flock_size {
    invariant every decided in 0..bird { not lingers(self, decided, tick.now) }
    invariant every one in @swifts {
      if one.doing is :diving(dive) { dive.arrival > tick.now }
    }

    invariant dives_are_timely(old @swifts, @swifts, tick.now)
    invariant not is_still or have_same_counts(old @roost, @roost)

    @decide(bird, tick)
  }

  @count_queues()
}

fn note_usable(edit last_usable: List<Size>, roost: Roost, now: Size) {
  proved require last_usable.size == chimney_count
  claim last_usable.size == chimney_count
  claim every chimney: Chimney {
    last_usable[Int(chimney)]
      == if roost.is_usable(chimney) { now } else { old last_usable[Int(chimney)] }
  }

  for chimney in Chimney.all {
    if roost.is_usable(chimney) { last_usable[Int(chimney)] = now }
  }
}

fn Flock.move(edit self, bird: Bird, funnels: [Funnel], tick: Tick) {
  claim has_no_new_dive(old @swifts, @swifts)

  edit one = @swifts[bird]
  match one.doing {
    :roaming => one.roam(tick.seconds(), tick.step, tick.phase() == :night)
    :circling(chimney) => one.circle(funnels[Int(chimney)], tick.step)
    :leaving(chimney) => one.rise(town.mouth(chimney), tick.step)
    :diving(dive) => one.move_to(dive.place_at(tick.now), tick.step)
    :clinging =>
      one.settle(town.place_of(@roost.perches[bird] else panic("it's inside")), tick.step)
  }
}

fn Flock.decide(edit self, bird: Bird, tick: Tick) {
  proved require every chimney: Chimney { is_tracked(self, chimney) }
  proved require every chimney: Chimney {
    not @roost.is_usable(chimney) or @last_usable[Int(chimney)] == tick.now
  }

  claim stays_tracked(old self, self)
  claim not lingers(self, bird, tick.now)
  claim have_same_counts(old @roost, @roost)
  claim is_timely(old @swifts[bird], @swifts[bird], tick.now)
  claim every other: Bird {
    other == bird or identical(@swifts[other], old @swifts[other])
  }

  is_evening = tick.phase() == :evening
  match @swifts[bird].doing {
    :roaming if is_evening and @swifts[bird].is_ready_to_roost(tick.dusk()) =>
      reconsider(edit self, bird, tick)
    :circling(_) if not is_evening => @swifts[bird].give_up()
    :circling(chimney) if @swifts[bird].level == 0 and not is_tired_of_waiting(self, bird, tick) =>
      try_for_gap(edit self, bird, chimney, tick)
    :circling(_) => reconsider(edit self, bird, tick)
    :clinging => shuffle(edit self, bird, tick)
    else => {}
  }
}

fn Flock.count_queues(edit self) {
  @queues.fill(0)
  for one in @swifts {
    if one.bound_for() is some(chimney) { @queues[Int(chimney)] += 1 }
  }
}
