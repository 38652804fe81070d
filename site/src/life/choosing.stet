// Choosing a chimney, and thinking better of it.
part of flock

// How many times a second a bird looks round at the chimneys. If they all did at once, they'd all
// make for the same short queue.
const unsettled_glances: F32 = 1.5
const circling_glances: F32 = 0.3

const milliseconds_per_meter: F32 = 50

// Whether this bird is bound for a chimney that hasn't been usable in the last 10 s.
spec fn lingers(flock: Flock, bird: Bird, now: Size) -> Bool {
  flock.swifts[bird].bound_for() is some(chimney)
    and now - flock.last_usable[Int(chimney)] >= 10_000
}

fn reconsider(edit flock: Flock, bird: Bird, tick: Tick) {
  proved require flock.swifts[bird].doing is :roaming | :circling(_)

  // It weighs every chimney as that really is, and knows which one is its own.
  claim before choice.better_chimney(mine, prospects, gap, loyalty) {
    mine?.chimney == old flock.swifts[bird].bound_for()
      and (mine is none or any same in prospects { mine == same })
      and prospects.size == chimney_count
      and every chimney: Chimney {
        prospects.has(prospect(old flock, old flock.swifts[bird], chimney))
      }
      and gap == day.gap_at(day.dusk_at(tick.now % day.day_length))
      and loyalty == old flock.swifts[bird].loyalty()
  }

  // It acts on its choice, and never sets off for a chimney that's full, capped or lit.
  claim every choice.better_chimney(_, _, _, _) returned chosen {
    chosen is none or flock.swifts[bird].bound_for() == chosen
  }

  claim if flock.swifts[bird].doing is :circling(chimney) {
    old flock.swifts[bird].bound_for() == chimney
      or (flock.roost.is_open(chimney)
        and flock.roost.lit != chimney
        and flock.roost.room(chimney) > 0)
  }

  own = flock.swifts[bird].bound_for()
  is_unsettled = own is none or flock.swifts[bird].fright > 0.5
  glances = if is_unsettled { unsettled_glances } else { circling_glances }
  if flock.roll() > glances * tick.step and not is_tired_of_waiting(flock, bird, tick) { return }

  prospects = Chimney.all.map(chimney => prospect(flock, flock.swifts[bird], chimney))
  mine = prospects.first_where(it => it.chimney == own)
  gap = day.gap_at(tick.dusk())
  if choice.better_chimney(mine, prospects, gap, flock.swifts[bird].loyalty()) is some(chimney) {
    level = 0.15 + flock.roll() * 0.85
    flock.swifts[bird].join(chimney, level)
    if mine is some(was) {
      change = QueueChange {
        left: was.chimney,
        old_queue: was.queue,
        new_queue: prospects[Int(chimney)].queue,
      }

      flock.swifts[bird].note_change(change, obstacle_at(flock.roost, was.chimney))
    }
  } else if mine?.is_usable == false {
    flock.swifts[bird].give_up()
  }
}

// Whether its chimney has had a cap or smoke for so long that it looks round now, and not just by
// chance.
fn is_tired_of_waiting(flock: Flock, bird: Bird, tick: Tick) -> Bool {
  one = flock.swifts[bird]
  one.bound_for() is some(chimney) and tick.now - flock.last_usable[Int(chimney)] >= one.patience()
}

fn prospect(flock: Flock, one: Swift, chimney: Chimney) -> Prospect {
  claim result.chimney == chimney
  claim result.is_usable == (flock.roost.is_open(chimney) and flock.roost.lit != chimney)
  claim result.room == flock.roost.room(chimney)

  distance = (Vec3.of(town.mouth(chimney), 0) - one.at).length()
  itself = if one.bound_for() == chimney { 1 } else { 0 }
  Prospect {
    chimney,
    is_usable: flock.roost.is_usable(chimney),
    room: flock.roost.room(chimney),
    queue: flock.queue(chimney) - itself,
    flight: (distance * milliseconds_per_meter).to_int_clamped(0, 60_000),
    dread: flock.dreads[Int(chimney)].to_int_clamped(0, 60_000),
  }
}

test "a bird counts the flight to a chimney, and leaves itself out of its own queue" {
  var flock = Flock(1)
  flock.queues = [10, 0, 500, 0]
  one = Swift { ..flock.swifts[0], at: Vec3.of(town.mouth(:mill), 60), doing: :circling(:school) }
  expect prospect(flock, one, :mill)
    == Prospect { chimney: :mill, is_usable: false, room: 648, queue: 10, flight: 3000 }
  expect prospect(flock, one, :school).queue == 499
}
