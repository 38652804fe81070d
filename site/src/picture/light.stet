// The light at each time of day. Everything is colored by it, which makes the parts one place.
import shading { Rgb, Vec2, direction, mix, rgb, smoothstep, srgb, vec2 }
import ../rules/day { TimeOfDay }

// `night` and `lamps` run from 0.0 to 1.0. `minutes` is what the school's clock says. `pixel` is
// the size of one of the screen's pixels in the world's units, and `seconds` is the world's age.
pub data Light {
  zenith: Rgb,
  middle: Rgb,
  horizon: Rgb,
  on_walls: Rgb,
  sun: Vec2,
  night: F32,
  lamps: F32,
  minutes: F32,
  pixel: F32,
  seconds: F32,
}

pub const lamplight = rgb(1.0, 0.56, 0.18)

// The light is blended from one of these to the next. `sun` is its angle from the western horizon,
// which is on the right, and `clock` is the hour. Both run on as the day goes round.
table Hour    | second: Int | clock: F32 | sun: F32 | night: F32 | lamps: F32 {
  sunset      | 0           | 19.0       | 0.31     | 0.0        | 0.0
  afterglow   | 50          | 19.4       | 0.12     | 0.0        | 0.3
  twilight    | 100         | 19.8       | -0.05    | 0.1        | 0.9
  last_light  | 150         | 20.2       | -0.3     | 0.6        | 1.0
  midnight    | 160         | 24.0       | -1.57    | 1.0        | 0.45
  first_light | 170         | 30.0       | -3.1     | 0.5        | 0.5
  sunrise     | 183         | 30.8       | -3.42    | 0.0        | 0.1
  morning     | 200         | 33.0       | -4.1     | 0.0        | 0.0
  afternoon   | 210         | 39.0       | -5.4     | 0.0        | 0.0
  next_sunset | 220         | 43.0       | -5.973   | 0.0        | 0.0
}

// The colors of the zenith, the middle of the sky, the horizon, and the light that falls on walls.
table palette(hour: Hour) -> [u32; 4] {
  :sunset or :next_sunset => [0x4a7cba, 0xe6bfae, 0xffc670, 0xffd2a6]
  :afterglow              => [0x4563a8, 0xe59c9a, 0xffa24f, 0xdba396]
  :twilight               => [0x3a478e, 0xa877ac, 0xf9825e, 0x9681ab]
  :last_light             => [0x222d68, 0x535299, 0xb8687f, 0x5c6199]
  :midnight               => [0x080e2a, 0x172452, 0x2e3c70, 0x38477a]
  :first_light            => [0x1f2f66, 0x505f9c, 0xc08e9c, 0x666f9e]
  :sunrise                => [0x5a88c2, 0xdcbcc4, 0xffd9a0, 0xf0cdb8]
  :morning                => [0x4a90da, 0x9ecaf0, 0xeaf0e8, 0xfff8ec]
  :afternoon              => [0x4888d0, 0xaccbe8, 0xf8ead0, 0xfff0d8]
}

// The hours on either side of this time, and how far it is from the first to the second.
fn hours_around(time: TimeOfDay) -> (Hour, Hour, F32) {
  from = Hour.all.last_where(hour => hour.second * 1000 <= time) else panic("the day starts at 0")
  to = Hour.all[Int(from) + 1]
  (from, to, (F32(time) / 1000 - F32(from.second)) / F32(to.second - from.second))
}

// The time on the clock, in minutes since the midnight before sunset.
pub fn minutes_at(time: TimeOfDay) -> F32 {
  (from, to, t) = hours_around(time)
  mix(from.clock, to.clock, t) * 60
}

pub fn Light.new(time: TimeOfDay, seconds: F32, pixel: F32) -> Light {
  (from, to, t) = hours_around(time)
  colors = List.filled_by(4, k => srgb(palette(from)[k]).mix(srgb(palette(to)[k]), t))
  Light {
    zenith: colors[0],
    middle: colors[1],
    horizon: colors[2],
    on_walls: colors[3],
    sun: direction(mix(from.sun, to.sun, t)) * vec2(50, -105) - vec2(2, 0),
    night: mix(from.night, to.night, t),
    lamps: mix(from.lamps, to.lamps, t),
    minutes: minutes_at(time),
    pixel,
    seconds,
  }
}

// How much of a pixel a shape covers, given the distance to its edge, which is negative inside it.
pub fn Light.cover(self, distance: F32) -> F32 { smoothstep(@pixel * 0.7, @pixel * -0.7, distance) }

// Fades out a pattern whose parts are this large, before it's too fine for the screen to show.
pub fn Light.detail(self, size: F32) -> F32 { smoothstep(1.2, 4.5, size / @pixel) }

test "the light never jumps, even from one day to the next" {
  second = each(0..220)
  before = Light((second * 1000 + day.day_length - 1) % day.day_length, 0, 1)
  after = Light(second * 1000, 0, 1)
  expect (before.sun - after.sun).length() < 0.1
  expect (before.horizon.r - after.horizon.r).abs() < 0.001
}
