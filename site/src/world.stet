// The world, which is everything that changes with time. It keeps nothing on the GPU.
import ./rules/day { TimeOfDay }

// `now` is in milliseconds since the first sunset.
pub type World { pub readonly now: Size = 0 }

pub fn World.new() -> World { World {} }

pub fn World.time_of_day(self) -> TimeOfDay { @now % day.day_length }

pub fn World.advance(edit self, milliseconds: Size) { @now += milliseconds }
