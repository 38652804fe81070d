// The day, which is mostly evening, and what the failing light does to a swift's judgment. Times
// are in milliseconds of the world's time, and a day starts at sunset.

pub const evening_ends = 150_000
pub const night_ends = 170_000
pub const dawn_ends = 200_000
pub const day_length = 220_000

pub type TimeOfDay = Int where 0 <= it < day_length
pub type Phase = evening | night | dawn | daytime

// How far the light has failed, from 0 at sunset to 1000 when it's too dark to find a chimney.
pub type Dusk = Int where 0 <= it <= 1000

// No swift follows another down a chimney more closely than this, however dark it is.
pub const tightest_gap = 20

pub type Gap = Int where it >= tightest_gap

pub fn phase_at(time: TimeOfDay) -> Phase {
  if time < evening_ends { return :evening }
  if time < night_ends { return :night }
  if time < dawn_ends { :dawn } else { :daytime }
}

// The number of the evening that began this day. `now` is measured from the first sunset.
pub fn evening_at(now: Size) -> Size { now / day_length + 1 }

pub fn dusk_at(time: TimeOfDay) -> Dusk { min(time * 1000 / evening_ends, 1000) }

// How much clear air a swift wants on each side of its arrival.
pub fn gap_at(dusk: Dusk) -> Gap { 24_000 / (80 + dusk) }

// How far off a swift can make out another's path, in centimeters.
pub fn sight_at(dusk: Dusk) -> Size { 1900 - dusk * 7 / 10 }

// As the evening goes on, swifts only ever accept tighter gaps, and see less far.
pub proof fn light_only_fails(earlier: TimeOfDay, later: TimeOfDay) {
  require earlier <= later
  claim gap_at(dusk_at(later)) <= gap_at(dusk_at(earlier))
  claim sight_at(dusk_at(later)) <= sight_at(dusk_at(earlier))
}

expect [0, 75_000, 150_000].map(time => gap_at(dusk_at(time))) == [300, 41, 22]
expect [0, 150_000].map(time => sight_at(dusk_at(time))) == [1900, 1200]

expect [149_999, 150_000, 170_000, 200_000].map(time => phase_at(time))
  == [:evening, :night, :dawn, :daytime]
