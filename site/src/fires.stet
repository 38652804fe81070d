// Lights the fires and puts them out. A fire is an evening's stove or the morning's oven, and
// there's only ever one at a time. The claims about when each burns are on World.
import ./life/flock { Flock }
import ./rules/chimneys { Chimney }
import ./rules/day { TimeOfDay }
import ./rules/oven
import ./rules/stove { Lighting }

// A fire that was lit. Its times are in milliseconds since the first sunset, as `now` is.
pub data Burn { chimney: Chimney, began: Size, ends: Size }

// `latest` is the last fire of either kind, which may have gone out. `lighting` is what came of the
// last stove that was due, even if it stayed cold, and is kept for the log.
pub type Fires { pub readonly latest: Burn? = none, pub readonly lighting: Lighting? = none }
  claim if @latest is some(burn) {
    are_fire_hours(
      burn.chimney,
      burn.began % day.day_length,
      burn.began % day.day_length + burn.ends - burn.began,
    )
  }

// Whether a fire with these times of day is a stove, or else the oven.
spec fn are_fire_hours(chimney: Chimney, lit: Int, out: Int) -> Bool {
  (lit == 30_000 and out == 70_000)
    or (chimney == :bakery and 175_000 <= lit < 210_000 and out == 210_000)
}

pub fn Fires.new() -> Fires { Fires {} }

// This is called at the end of every step.
pub fn Fires.tend(edit self, edit flock: Flock, now: Size) {
  proved require now % day.day_length != 30_000 or flock.roost.lit is none
  proved require now % day.day_length < 175_000 or not flock.has_divers()

  // A fire that's lit becomes the latest. Otherwise one can only go out, at 70 s or 210 s.
  spec time = now % day.day_length
  claim if Fires.light returned true {
    @latest is some(burn) and burn.began == now < burn.ends and flock.roost.lit == burn.chimney
  } else {
    @latest == old @latest
      and flock.roost.lit
        == if time == 70_000 or time >= 210_000 { none } else { old flock.roost.lit }
  }

  @tend_stove(edit flock, now)
  @tend_oven(edit flock, now)
}

// A stove is tried just once, so a step has to end at the moment that it's due.
fn Fires.tend_stove(edit self, edit flock: Flock, now: Size) {
  proved require now % day.day_length != 30_000 or flock.roost.lit is none

  time = now % day.day_length
  if time == stove.due_at { @lighting = @try_stove(edit flock, now) }
  if time == stove.out_at { flock.put_out_fire() }
}

fn Fires.try_stove(edit self, edit flock: Flock, now: Size) -> Lighting? {
  proved require now % day.day_length == 30_000 and flock.roost.lit is none
  claim result?.chimney == stove.wanted_on(day.evening_at(now))

  // It's lit just if no bird is in its chimney. If it isn't, nobody is disturbed.
  claim if result is some(tried) { tried.was_lit == not (old flock).is_occupied(tried.chimney) }
  claim if result is some(tried) and tried.was_lit {
    flock.roost.lit == tried.chimney
  } else {
    identical(flock, old flock)
  }

  chimney = try stove.wanted_on(day.evening_at(now))
  Lighting { chimney, was_lit: @light(edit flock, chimney, now, stove.out_at) }
}

// The oven is tried at every step until it's lit, since birds that slept in the bakery are still
// leaving when it's due.
fn Fires.tend_oven(edit self, edit flock: Flock, now: Size) {
  proved require now % day.day_length < 175_000 or not flock.has_divers()
  claim flock.roost.lit
    == if Fires.light returned true {
      some(Chimney.bakery)
    } else if now % day.day_length < 210_000 {
      old flock.roost.lit
    } else {
      none
    }

  // It never disturbs a bird, and does nothing at all in the evening or the night.
  claim every bird, one in flock.swifts { identical(one, old flock.swifts[bird]) }
  claim if now % day.day_length < 175_000 {
    identical(self, old self) and identical(flock, old flock)
  }

  time = now % day.day_length
  if oven.is_wanted_at(time) and flock.roost.lit is none {
    _ = @light(edit flock, oven.chimney, now, oven.out_at)
  }

  if time >= oven.out_at { flock.put_out_fire() }
}

// Lights a fire that's to burn until this time of day. Returns false if there are birds in the way.
fn Fires.light(
  edit self,
  edit flock: Flock,
  chimney: Chimney,
  now: Size,
  out_at: TimeOfDay,
) -> Bool {
  proved require are_fire_hours(chimney, now % day.day_length, out_at)

  if not flock.light_fire(chimney) { return false }
  sunset = now - now % day.day_length
  @latest = Burn { chimney, began: now, ends: sunset + out_at }
  true
}
