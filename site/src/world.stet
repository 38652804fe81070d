// The world, which is everything that changes with time. It keeps nothing on the GPU.
import ./rules/chimneys { Chimney }
import ./rules/day { TimeOfDay }

// `now` is in milliseconds since the first sunset.
pub type World { pub readonly now: Size = 0 }

pub fn World.new() -> World { World {} }

pub fn World.time_of_day(self) -> TimeOfDay { @now % day.day_length }

pub fn World.advance(edit self, milliseconds: Size) { @now += milliseconds }

// How far a chimney's cap has lifted, from 0.0 to 1.0.
pub fn World.openness(self, chimney: Chimney) -> F32 {
  if chimney == :school { 1 } else { 0 }
}
