// A flock has no clock, so this runs it from one second to another. It checks it after every step.
fn run_between(edit flock: Flock, from: Size, to: Size) {
  for now in from * 1000..to * 1000 by 50 {
    flock.step(Tick { now: now + 50, step: 0.05 })
    expect_rules_to_hold(flock, now + 50)
  }
}

pub fn expect_rules_to_hold(flock: Flock, now: Size) {
  expect_bodies_to_match_rules(flock)
  expect_no_clash_in_view(flock, now)
}

// The birds that are drawn inside are those in the roost, and the divers are those that committed.
fn expect_bodies_to_match_rules(flock: Flock) {
  var divers = 0
  for bird, one in flock.swifts {
    expect (one.doing == :clinging) == (flock.roost.perches[bird] is not none)
    expect one.at.x.abs() < 200 and -160 < one.at.y < 0
    if flock.roost.lit is some(lit) {
      expect flock.roost.perches[bird]?.chimney != lit and one.doing != :leaving(lit)
    }

    if one.doing is :diving(dive) {
      divers += 1
      expect flock.roost.is_open(dive.chimney) and flock.roost.lit != dive.chimney
      approaches = flock.airways[Int(dive.chimney)].approaches
      expect approaches.any(mine => mine.bird == bird and mine.arrival == dive.arrival)
    }
  }

  expect divers == flock.airways.sum(airway => airway.approaches.size)
}

fn mean_reach(swifts: [Swift]) -> F32 {
  swifts.sum(one => (one.at.x - town.mouth(:school).x).abs()) / F32(swifts.size)
}

test "the loose cloud winds itself into a funnel above the school" {
  set_time_limit(3m)
  var flock = Flock(1)
  expect mean_reach(flock.swifts) > 30

  run_between(edit flock, 0, 45)
  circling = flock.swifts.filter(one => one.doing == :circling(:school))
  expect circling.size > 2000
  expect mean_reach(circling.filter(one => one.at.y > -62)) < 8
  expect 15 < mean_reach(circling.filter(one => one.at.y < -80)) < 30
}

test "birds get in faster as the light fails, until the school is full" {
  set_time_limit(3m)
  var flock = Flock(2)
  run_between(edit flock, 0, 30)
  early = flock.roost.inside()
  run_between(edit flock, 30, 60)
  expect 80 < early < (flock.roost.inside() - early) / 2
  expect flock.swifts.any(one => one.setback == :no_gap)
  expect flock.swifts.any(one => one.setback == :gave_way)
  expect not flock.swifts.any(one => one.setback == :turned_away)

  run_between(edit flock, 60, 135)
  expect (flock.roost.inside(), flock.roost.outside, flock.queue(:school)) == (1540, 860, 860)
  expect flock.swifts.any(one => one.setback == :turned_away)
}

// Two birds that are diving for one mouth. `spare_sight` is how many meters farther apart they
// could be and still see each other, and `spare_time` is how much more than a gap is between them.
data DivingPair { chimney: Chimney, is_new: Bool, spare_sight: F32, spare_time: Int }

// This goes by the birds' bodies alone, and not by what the airways were told.
fn diving_pairs(flock: Flock, now: Size) -> List<DivingPair> {
  dusk = day.dusk_at(now % day.day_length)
  divers =
    flock.swifts.filter_map(one => if one.doing is :diving(dive) { (one.at, dive) } else { none })
  var pairs = List<DivingPair>()
  for k, (at, mine) in divers {
    for (other_at, theirs) in divers[..k] {
      if mine.chimney != theirs.chimney { continue }
      pairs.push(DivingPair {
        chimney: mine.chimney,
        is_new: mine.began == now or theirs.began == now,
        spare_sight: F32(day.sight_at(dusk)) / 100 - (at - other_at).length(),
        spare_time: (mine.arrival - theirs.arrival).abs() - day.gap_at(dusk),
      })
    }
  }

  pairs
}

// The rules round each place to a centimeter, so a distance may be off by this many meters.
const rounding: F32 = 0.04

// Whether it has just committed or has come into sight since, no diver clashes with one in view.
fn expect_no_clash_in_view(flock: Flock, now: Size) {
  for pair in diving_pairs(flock, now) {
    expect pair.spare_sight < rounding or pair.spare_time >= 0
  }
}

test "all evening and at every mouth, a diver keeps its gap as far as it can see, and no farther" {
  set_time_limit(3m)
  var flock = Flock(3), fresh = List<DivingPair>()
  opened: List<Chimney> = each([], [:mill, :bakery, :chapel])
  set_open(edit flock, opened, true)
  for now in 50..day.evening_ends by 50 {
    flock.step(Tick { now, step: 0.05 })
    expect_no_clash_in_view(flock, now)
    fresh.append(diving_pairs(flock, now).filter(pair => pair.is_new))
  }

  for chimney in opened + [Chimney.school] {
    here = fresh.filter(pair => pair.chimney == chimney)
    expect here.count(pair => pair.spare_sight > rounding) > 500
    expect here.any(pair => pair.spare_sight > rounding and pair.spare_time < 3)
  }

  expect fresh.count(pair => rounding < pair.spare_sight < 1) > 100
  expect fresh.any(pair => -1 < pair.spare_sight < 0 and pair.spare_time < 0)
}

test "a dive runs from where the bird was, without a jump, to its own chimney's mouth" {
  set_time_limit(3m)
  var flock = Flock(10), chimneys = Set<Chimney>()
  set_open(edit flock, [:mill, :bakery, :chapel], true)
  for now in 50..60_000 by 50 {
    flock.step(Tick { now, step: 0.05 })
    for one in flock.swifts {
      :diving(dive) = one.doing else continue
      expect (dive.place_at(now) - one.at).length() < 0.001
      expect dive.from.xy().length() <= 22.001
      miss = dive.place_at(dive.arrival).xy() - town.mouth(dive.chimney)
      expect miss.x.abs() < town.cutaway_size(dive.chimney).x / 2 and 0 < miss.y < 1
      chimneys.add(dive.chimney)
    }
  }

  expect chimneys.size == 4
}

test "birds shuffle down, so the wall fills from the bottom and the top stays clear" {
  set_time_limit(3m)
  var flock = Flock(4)
  run_between(edit flock, 0, 80)
  rows = flock.roost.walls[Int(Chimney.school)].footholds.chunks(22)
    .map(row => row.count(holder => holder is not none))
  expect rows[60..].all(count => count == 22) and rows[..7].sum() < 50

  for bird, perch in flock.roost.perches {
    if perch is some(low) and low.row() >= 60 {
      expect (flock.swifts[bird].at.xy() - town.place_of(low)).length() < 0.1
    }
  }
}

test "those left out fly all night, the rest pour out at dawn, and the next evening is the same" {
  set_time_limit(3m)
  var flock = Flock(5)
  run_between(edit flock, 0, 169)
  expect flock.roost.inside() == 1540
  expect flock.swifts.count(one => one.doing == :roaming) == 860

  run_between(edit flock, 169, 182)
  expect 700 < flock.roost.inside() < 840
  run_between(edit flock, 182, 219)
  expect flock.swifts.all(one => one.doing == :roaming and one.laps == 0)
  run_between(edit flock, 219, 360)
  expect flock.roost.inside() == 1540
}

fn set_open(edit flock: Flock, chimneys: [Chimney], is_open: Bool) {
  for chimney in chimneys {
    expect flock.toggle_cap(chimney) and flock.roost.is_open(chimney) == is_open
  }
}

test "some birds leave the school's queue for a fresh one, and most stay" {
  set_time_limit(3m)
  var flock = Flock(6)
  run_between(edit flock, 0, 60)
  set_open(edit flock, [:mill], true)
  run_between(edit flock, 60, 75)
  expect 400 < flock.queue(:mill) < flock.queue(:school)
  expect flock.roost.count(:mill) > 20 and flock.queue(:chapel) == 0
}

test "with enough chimneys opened in time, every bird is in by dark" {
  set_time_limit(3m)
  var flock = Flock(7)
  run_between(edit flock, 0, 60)
  set_open(edit flock, each([:mill, :bakery], [:mill, :chapel], [:mill, :bakery, :chapel]), true)
  run_between(edit flock, 60, 153)
  expect flock.roost.outside == 0
}

test "when the only open chimney is capped, the funnel comes apart" {
  set_time_limit(3m)
  var flock = Flock(8)
  run_between(edit flock, 0, 2)
  expect flock.queue(:school) > 50
  set_open(edit flock, [:school], false)
  run_between(edit flock, 2, 40)
  expect flock.swifts.all(one => one.doing == :roaming)
}

test "birds that find their chimney capped late in the evening give it up" {
  set_time_limit(3m)
  var flock = Flock(15)
  run_between(edit flock, 0, 130)
  set_open(edit flock, [:chapel], true)
  run_between(edit flock, 130, 131)
  expect flock.queue(:chapel) > 100
  set_open(edit flock, [:chapel], false)
  run_between(edit flock, 131, 149)
  expect flock.queue(:chapel) == 0 and flock.roost.count(:chapel) == 0
}

test "each failed try adds a lap and gives its true reason, and each newcomer lands near the top" {
  set_time_limit(3m)
  var flock = Flock(16), reasons = Set<(Chimney, Setback?)>()
  set_open(edit flock, [:mill, :bakery], true)
  for now in 50..day.evening_ends by 50 {
    (before, roost) = (copy flock.swifts, copy flock.roost)
    flock.step(Tick { now, step: 0.05 })
    for bird, one in flock.swifts {
      was = before[bird]
      if was.doing is :diving(dive) and one.doing is :circling(_) {
        is_turned_away = one.setback == :turned_away and flock.roost.room(dive.chimney) == 0
        expect one.laps == was.laps + 1 and (one.setback == :gave_way or is_turned_away)
        reasons.add((dive.chimney, one.setback))
      } else if one.laps != was.laps {
        expect one.laps == was.laps + 1 and one.setback == :no_gap and was.doing is :circling(_)
      }

      // It may shuffle down a row as soon as it lands. In a crowd it takes what's left.
      if roost.perches[bird] is none and flock.roost.perches[bird] is some(perch) {
        expect perch.row() <= 7 or roost.room(perch.chimney) < perch.chimney.capacity() / 2
      }
    }
  }

  expect reasons.has((:mill, :gave_way)) and reasons.has((:bakery, :turned_away))
}

test "newcomers spread across the wall, and don't heap up on one side" {
  set_time_limit(3m)
  var flock = Flock(9)
  run_between(edit flock, 0, 105)
  left = flock.roost.perches.count(place => place is some(perch) and perch.column() < 11)
  expect (left * 2 - flock.roost.inside()).abs() < 60
}

// How many milliseconds a bird adds to each chimney's queue for fear of the hawk.
fn dreads_felt(flock: Flock) -> List<Size> {
  Chimney.all.map(chimney => prospect(flock, flock.swifts[0], chimney).dread)
}

fn hawk_at(chimney: Chimney) -> Hawk {
  Hawk { at: town.mouth(chimney), heading: 0, speed: 0, errand: :leaving, presence: 1 }
}

fn hold_hawk(edit flock: Flock, at: Chimney, from: Size, to: Size) {
  for now in from * 1000..to * 1000 by 50 {
    flock.step(Tick { now: now + 50, step: 0.05 }, threat: hawk_at(at))
  }
}

test "mistrust is kept for the chimney that the hawk was at, and is gone 14 s after it" {
  var flock = Flock(11)
  hold_hawk(edit flock, :chapel, 0, 1)
  expect dreads_felt(flock) == [0, 0, 0, 60_000]

  run_between(edit flock, 1, 8)
  expect 29_990 < dreads_felt(flock)[3] < 30_010
  run_between(edit flock, 8, 14)
  expect dreads_felt(flock)[3] > 4000
  run_between(edit flock, 14, 15)
  expect dreads_felt(flock)[3] < 10
  run_between(edit flock, 15, 30)
  expect dreads_felt(flock) == [0, 0, 0, 0]
}

test "birds shun a chimney just after a hawk has left it, and later come back" {
  set_time_limit(3m)
  var flock = Flock(12)
  run_between(edit flock, 0, 59)
  hold_hawk(edit flock, :chapel, 59, 60)
  set_open(edit flock, [:chapel], true)
  var trusting = copy flock
  trusting.dreads.fill(0)

  run_between(edit flock, 60, 63)
  run_between(edit trusting, 60, 63)
  expect flock.queue(:chapel) < trusting.queue(:chapel) * 7 / 10

  run_between(edit flock, 63, 78)
  run_between(edit trusting, 63, 78)
  expect flock.queue(:chapel) > trusting.queue(:chapel) * 7 / 10
}

fn is_near(one: Swift, chimney: Chimney) -> Bool {
  (air.project(one.at) - town.mouth(chimney)).length() < 15
}

test "at any mouth a hawk breaks off dives, spares the birds inside, and the fright wears off" {
  set_time_limit(3m)
  var flock = Flock(13)
  set_open(edit flock, [:mill, :bakery, :chapel], true)
  run_between(edit flock, 0, 45)
  chimney = each(Chimney.all)
  before = copy flock.swifts
  flock.step(Tick { now: 45_050, step: 0.05 }, threat: hawk_at(chimney))

  expect before.any(one => one.doing is :diving(_) and is_near(one, chimney))
  expect before.any(one => one.doing == :clinging and is_near(one, chimney))
  for bird, was in before {
    one = flock.swifts[bird]
    if was.doing == :clinging { expect one.doing == :clinging and one.fright == 0 }
    if was.doing is :diving(dive) and is_near(was, chimney) {
      expect one.doing is :circling(_) and one.setback == :hawk and one.laps == was.laps + 1
      expect not flock.airways[Int(dive.chimney)].approaches.any(mine => mine.bird == bird)
    }
  }

  // Fright lasts a little over 2 s of circling, and doesn't fade during a dive.
  expect flock.swifts.any(one => one.fright > 0.9)
  for now in 45_100..50_000 by 50 { flock.step(Tick { now, step: 0.05 }) }
  expect flock.swifts.all(one => one.fright == 0)
}

test "a swift bolts straight away from a hawk" {
  var flock = Flock(14)
  side: F32 = each(-1.0, 1.0)
  flock.swifts[0].at = Vec3.of(town.mouth(:school) + vec2(side * 5, 0), 0)
  flock.swifts[0].velocity = Vec3.zero()
  raise_alarm(edit flock, hawk_at(:school), Tick { now: 50, step: 0.05 })
  expect flock.swifts[0].velocity.x * side > 10 and flock.swifts[0].velocity.y == 0
}

test "a cap ends the fright of a diver that had been fleeing, so that its card tells of the cap" {
  var flock = Flock(17), now = 0
  while flock.airways[Int(Chimney.school)].approaches.is_empty() {
    now += 50
    flock.step(Tick { now, step: 0.05 })
  }

  diver = flock.airways[Int(Chimney.school)].approaches[0].bird
  flock.swifts[diver].fright = 1
  set_open(edit flock, [:school], false)
  expect flock.swifts[diver].setback == :saw_cap and flock.swifts[diver].fright == 0
}
