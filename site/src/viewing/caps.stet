// The caps as they're drawn. To the birds a cap is on or off at once, but the viewer sees it move.
import shading { exp }
import ../rules/chimneys { Chimney }
import ../rules/roost { Roost }

// Each second, the way that a cap still has to go shrinks by e to this power.
const lift_rate: F32 = 5

pub type Caps { lifts: List<F32> }

pub fn Caps.new(roost: Roost) -> Caps {
  Caps { lifts: Chimney.all.map(chimney => resting_lift(roost, chimney)) }
}

// How far a chimney's cap has lifted, from 0.0 to 1.0.
pub fn Caps.openness(self, chimney: Chimney) -> F32 { @lifts[Int(chimney)] }

pub fn Caps.move(edit self, roost: Roost, seconds: F32) {
  for chimney in Chimney.all {
    edit lift = @lifts[Int(chimney)]
    lift += (resting_lift(roost, chimney) - lift) * (1 - exp(seconds * -lift_rate))
  }
}

fn resting_lift(roost: Roost, chimney: Chimney) -> F32 {
  if roost.is_open(chimney) { 1 } else { 0 }
}
