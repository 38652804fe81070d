// The approaches to one chimney's mouth. Nobody directs them: each swift judges its own gap from
// the paths that it can see, so two that can't see each other may pick the same moment. The one
// that committed later pulls out when the other comes into sight.
import ./day { Gap, tightest_gap }
import ./roost { Bird }

// A place in the air, in centimeters.
pub data Spot { x: i16, y: i16, z: i16 }

// `arrival` is when the bird expects to reach the mouth, and `gap` is how much clear air it wants
// before and after that.
pub data Approach { bird: Bird, at: Spot, arrival: Size, gap: Gap }

// How an approach ends: the mouth is either clear, or another bird has only just gone through it.
pub type Landing = clear(Bird) | crowded(Bird)

// The approaches are in the order in which their birds committed.
pub type Airway {
  pub readonly approaches: List<Approach> = [],
  pub readonly last_entry: Int = -tightest_gap,
}
  // No bird has two approaches.
  claim every j, one in @approaches {
    every k, other in @approaches { j == k or one.bird != other.bird }
  }

pub fn Airway.new() -> Airway { Airway {} }

pub fn can_see(from: Spot, to: Spot, sight: Size) -> Bool {
  claim result == (squared_distance(from, to) <= sight * sight)

  (x, y, z) = (Int(to.x) - from.x, Int(to.y) - from.y, Int(to.z) - from.z)
  x * x + y * y + z * z <= sight * sight
}

spec fn squared_distance(a: Spot, b: Spot) -> Int {
  (a.x - b.x) * (a.x - b.x) + (a.y - b.y) * (a.y - b.y) + (a.z - b.z) * (a.z - b.z)
}

// Whether each of the others is out of this bird's sight, or arrives a whole gap before or after.
spec fn is_clear(mine: Approach, others: [Approach], sight: Size) -> Bool {
  every other in others {
    squared_distance(mine.at, other.at) > sight * sight
      or other.arrival + mine.gap <= mine.arrival
      or mine.arrival + mine.gap <= other.arrival
  }
}

// The approaches of all the other birds, in the same order.
spec fn without(approaches: [Approach], bird: Bird) -> [Approach] {
  approaches.filter(approach => approach.bird != bird)
}

fn Approach.sees_clash(self, other: Approach, sight: Size) -> Bool {
  (@arrival - other.arrival).abs() < @gap and can_see(@at, other.at, sight)
}

// A swift commits if its predicted arrival is clear of the approaches that it can see.
pub fn Airway.commit(edit self, mine: Approach, sight: Size) -> Bool {
  proved require @approaches.all(other => other.bird != mine.bird)
  claim result == is_clear(mine, old @approaches, sight)
  claim if result { @approaches == old @approaches + [mine] } else { identical(self, old self) }
  claim @last_entry == old @last_entry

  if @approaches.any(other => mine.sees_clash(other, sight)) { return false }
  @approaches.push(mine)
  true
}

// Moves each approach to where its bird is now. Nobody's arrival changes.
pub fn Airway.track(edit self, spot_of: fn(Bird) -> Spot) {
  claim @approaches.size == old @approaches.size
  claim every k, mine in old @approaches {
    @approaches[k] == Approach { ..mine, at: spot_of(mine.bird) }
  }

  claim @last_entry == old @last_entry

  for edit approach in @approaches { approach.at = spot_of(approach.bird) }
}

// Finds a bird that can now see a clash with one that committed before it, and drops its approach.
pub fn Airway.give_way(edit self, sight: Size) -> Bird? {
  claim (result is none)
    == every k, mine in old @approaches { is_clear(mine, (old @approaches)[..k], sight) }

  // The bird that's returned saw such a clash, and its approach alone is dropped.
  claim if result is some(bird) {
    @approaches == without(old @approaches, bird) and any k, mine in old @approaches {
      mine.bird == bird and not is_clear(mine, (old @approaches)[..k], sight)
    }
  } else {
    identical(self, old self)
  }

  // The bird that committed first is never the one to give way, so somebody always gets in.
  claim @approaches.first() == old @approaches.first()
  claim @last_entry == old @last_entry

  for k in 0..@approaches.size {
    if @approaches[..k].any(other => @approaches[k].sees_clash(other, sight)) {
      bird = @approaches[k].bird
      @withdraw(bird)
      return bird
    }
  }

  none
}

// Drops a bird's approach, as when a hawk, a cap or smoke puts it off.
pub fn Airway.withdraw(edit self, bird: Bird) {
  claim @approaches == without(old @approaches, bird)
  claim @last_entry == old @last_entry

  @approaches.retain(approach => approach.bird != bird)
}

// Ends the earliest approach, if its time has come.
pub fn Airway.land(edit self, now: Int) -> Landing? {
  claim (result is none) == every approach in old @approaches { approach.arrival > now }

  // The approach that ends is the earliest, and no other is touched.
  claim if result is some(:clear(bird) | :crowded(bird)) {
    @approaches == without(old @approaches, bird) and any mine in old @approaches {
      mine.bird == bird
        and mine.arrival <= now
        and every other in old @approaches { mine.arrival <= other.arrival }
    }
  } else {
    identical(self, old self)
  }

  // Whatever the birds saw or missed, two never go through the mouth together.
  claim if result is some(:clear(bird)) {
    @last_entry >= old @last_entry + tightest_gap
      and any mine in old @approaches { mine.bird == bird and mine.arrival == @last_entry }
  } else {
    @last_entry == old @last_entry
  }

  claim if result is some(:crowded(bird)) {
    any mine in old @approaches {
      mine.bird == bird and mine.arrival < @last_entry + tightest_gap
    }
  }

  first = copy try @approaches.min_by(approach => approach.arrival)
  if first.arrival > now { return none }
  @withdraw(first.bird)
  if first.arrival < @last_entry + tightest_gap { return Landing.crowded(first.bird) }
  @last_entry = first.arrival
  Landing.clear(first.bird)
}
