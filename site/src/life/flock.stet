// The flock, and what each bird decides to do from one moment to the next.
import random { Rng }
import ../rules/chimneys { Chimney, chimney_count }
import ../rules/day { Dusk }
import ../rules/roost { Bird, Roost, flock_size }
import ../town
import ./air { Funnel }
import ./swift { Swift }

// `queues` counts the birds that are bound for each chimney.
pub type Flock {
  pub readonly swifts: List<Swift>,
  pub readonly roost: Roost,
  queues: List<Size>,
  rng: Rng,
} where swifts.size == flock_size

// One step of time. `now` is in milliseconds, and `step` is the step's length in seconds.
pub data Tick { now: Size, step: F32 }

pub fn Tick.seconds(self) -> F32 { F32(@now) / 1000 }
pub fn Tick.dusk(self) -> Dusk { day.dusk_at(@now % day.day_length) }

pub fn Flock.new(seed: Int) -> Flock {
  var rng = random.new(seed)
  swifts = List.filled_by(flock_size, _ => Swift(edit rng))
  Flock { swifts, roost: Roost(), queues: List.filled(chimney_count, 0), rng }
}

pub fn Flock.queue(self, chimney: Chimney) -> Size { @queues[Int(chimney)] }

pub fn Flock.funnel(self, chimney: Chimney, tick: Tick) -> Funnel {
  Funnel(town.mouth(chimney), @queue(chimney), tick.seconds())
}

pub fn Flock.step(edit self, tick: Tick) {
  funnels = Chimney.all.map(chimney => @funnel(chimney, tick))
  for bird in 0..flock_size {
    @fly(bird, funnels, tick)
    @decide(bird, tick)
  }

  @queues = Chimney.all.map(chimney => @swifts.count(one => one.bound_for() == chimney))
}

fn Flock.fly(edit self, bird: Bird, funnels: [Funnel], tick: Tick) {
  edit one = @swifts[bird]
  match one.doing {
    :roaming => one.roam(tick.seconds(), tick.step)
    :circling(chimney) => one.circle(funnels[Int(chimney)], tick.step)
  }
}

fn Flock.decide(edit self, bird: Bird, tick: Tick) {
  edit one = @swifts[bird]
  if one.doing == :roaming and one.is_ready_to_roost(tick.dusk()) {
    one.doing = :circling(:school)
    one.level = 0.15 + F32(@rng.float()) * 0.85
  }

  if one.level == 0 { one.level = 0.3 + F32(@rng.float()) * 0.7 }
}
