// How a swift decides whether another chimney's queue is worth the flight. Every cost is in
// milliseconds that the bird would rather not spend.
import ./chimneys { Chimney }
import ./day { Gap, day_length }
import ./roost { flock_size }

// What a swift can tell about a chimney from where it is. It's usable if it has no cap and no
// smoke. `queue` counts the other birds that are bound for it, and `dread` stands for a hawk that
// was lately seen there.
pub data Prospect {
  chimney: Chimney,
  is_usable: Bool,
  room: Size,
  queue: Size,
  flight: Size,
  dread: Size = 0,
}

// Leaving the crowd to cross open sky feels this many times as long as circling.
const flight_weight = 4

// The cost of joining a queue that has no chance of fitting.
const shut_out_cost = 60_000

pub fn Prospect.has_room(self) -> Bool { @is_usable and @room > 0 }

pub fn Prospect.cost(self, gap: Gap) -> Int {
  wait = @queue * gap
  risk = if @queue < @room { 0 } else { shut_out_cost * (@queue + 1 - @room) / (@queue + 1) }
  @flight * flight_weight + wait + risk + @dread
}

// A longer queue, a longer flight, a hawk or less room never makes a chimney more tempting.
pub proof fn worse_never_costs_less(better: Prospect, worse: Prospect, gap: Gap) {
  require better.queue <= worse.queue and better.room >= worse.room
  require better.flight <= worse.flight and better.dread <= worse.dread

  // Far larger numbers than these, which no flock has, would overflow.
  require worse.queue <= flock_size and max(gap, max(worse.flight, worse.dread)) <= day_length
  claim better.cost(gap) <= worse.cost(gap)
}

// Returns the chimney to leave for, or none to carry on as it is. `mine` is the chimney that the
// bird is bound for, if any, and `loyalty` is how much it would have to save to give that up.
pub fn better_chimney(mine: Prospect?, prospects: [Prospect], gap: Gap, loyalty: Size) -> Chimney? {
  // It only leaves for a chimney with room, and for the cheapest of those.
  claim if result is some(chimney) {
    any best in prospects {
      best.chimney == chimney
        and best.is_usable
        and best.room > 0
        and every other in prospects { not other.has_room() or best.cost(gap) <= other.cost(gap) }
    }
  }

  // While its own chimney has room, it leaves just when the saving is more than its loyalty.
  claim if mine is some(own) and own.has_room() {
    (result is not none) == any other in prospects {
      other.has_room() and other.cost(gap) + loyalty < own.cost(gap)
    }
  }

  // No loyalty keeps a bird at a full, capped or lit chimney when there's a foothold elsewhere.
  claim if result is none and any other in prospects { other.is_usable and other.room > 0 } {
    mine is some(own) and own.is_usable and own.room > 0
  }

  best = try prospects.filter(other => other.has_room()).min_by(other => other.cost(gap))
  if mine is some(own) and own.has_room() and own.cost(gap) <= best.cost(gap) + loyalty {
    return none
  }

  best.chimney
}
