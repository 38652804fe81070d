// Getting in: judging a gap, diving for it, and pulling out again.
part of flock

// A bird that's farther than this from the mouth goes round again without trying.
const longest_dive: F32 = 22

// If this bird is diving, its dive began now, and each other diver for that mouth is out of its
// sight, or arrives a whole gap before or after it. The gap and the sight are those of this hour.
spec fn has_its_gap(swifts: [Swift], bird: Bird, now: Size) -> Bool {
  require swifts.size == flock_size

  :diving(mine) = swifts[bird].doing else return true
  dusk = day.dusk_at(now % day.day_length)
  mine.began == now and every k, other in swifts {
    if k != bird and other.doing is :diving(theirs) and theirs.chimney == mine.chimney {
      not airway.can_see(air.spot_of(swifts[bird].at), air.spot_of(other.at), day.sight_at(dusk))
        or theirs.arrival + day.gap_at(dusk) <= mine.arrival
        or mine.arrival + day.gap_at(dusk) <= theirs.arrival
    }
  }
}

// Whether each approach to this mouth is where its bird is.
spec fn is_tracked(flock: Flock, chimney: Chimney) -> Bool {
  every mine in flock.airways[Int(chimney)].approaches {
    mine.at == air.spot_of(flock.swifts[mine.bird].at)
  }
}

// Whether every mouth that was tracked still is.
spec fn stays_tracked(was: Flock, now: Flock) -> Bool {
  every chimney: Chimney { not is_tracked(was, chimney) or is_tracked(now, chimney) }
}

// Whether a bird is diving only if it already was, for the same mouth and moment.
spec fn is_no_new_dive(was: Swift, one: Swift) -> Bool {
  :diving(dive) = one.doing else return true
  was.doing is :diving(earlier)
    and earlier.arrival == dive.arrival
    and earlier.chimney == dive.chimney
}

spec fn has_no_new_dive(before: [Swift], after: [Swift]) -> Bool {
  before.size == after.size and every bird, one in after { is_no_new_dive(before[bird], one) }
}

// Whether any dive that a bird has just begun is in the evening, and will soon be over.
spec fn is_timely(was: Swift, one: Swift, now: Size) -> Bool {
  is_no_new_dive(was, one)
    or (now % day.day_length < day.evening_ends
      and one.doing is :diving(dive)
      and now < dive.arrival <= now + longest_duration)
}

spec fn dives_are_timely(before: [Swift], after: [Swift], now: Size) -> Bool {
  before.size == after.size and every bird, one in after { is_timely(before[bird], one, now) }
}

spec fn is_nobody_due(flock: Flock, chimney: Chimney, now: Size) -> Bool {
  every one in flock.swifts {
    if one.doing is :diving(dive) and dive.chimney == chimney { dive.arrival > now }
  }
}

// Whether the birds that were diving for this mouth have pulled out where they were, for this
// reason, and nobody else has been disturbed.
spec fn have_pulled_out(before: [Swift], after: [Swift], chimney: Chimney, why: Setback) -> Bool {
  before.size == after.size and every bird, was in before {
    if was.doing is :diving(dive) and dive.chimney == chimney {
      after[bird].doing == :circling(chimney)
        and after[bird].setback == why
        and identical(after[bird].at, was.at)
    } else {
      identical(after[bird], was)
    }
  }
}

// What a swift sees in the way at a chimney's mouth. A cap hides the smoke.
fn obstacle_at(roost: Roost, chimney: Chimney) -> Setback? {
  if not roost.is_open(chimney) { return :saw_cap }
  if roost.lit == chimney { :saw_smoke } else { none }
}

// A bird at the foot of its funnel holds back from a cap or smoke. Otherwise it predicts its
// arrival, and commits if that looks clear.
fn try_for_gap(edit flock: Flock, bird: Bird, chimney: Chimney, tick: Tick) {
  proved require flock.swifts[bird].doing == :circling(chimney)
  proved require is_tracked(flock, chimney)
  claim has_its_gap(flock.swifts, bird, tick.now)

  // It asks for no more than the light allows, and dives just as it said it would.
  spec dusk = day.dusk_at(tick.now % day.day_length)
  claim before Airway.commit(asked, mine, sight) {
    asked == old flock.airways[Int(chimney)]
      and mine.bird == bird
      and mine.at == air.spot_of(old flock.swifts[bird].at)
      and mine.gap == day.gap_at(dusk)
      and sight == day.sight_at(dusk)
  }

  claim before Swift.begin_dive(one, dive) {
    last Airway.commit(_, mine, _) returned true
      and identical(one, old flock.swifts[bird])
      and dive.chimney == chimney
      and dive.arrival == mine.arrival
  }

  at = flock.swifts[bird].at
  aim = town.mouth(chimney) + vec2((flock.roll() - 0.5) * town.width(chimney) * 0.5, 0.9)
  if (at.xy() - aim).length() > longest_dive { return flock.swifts[bird].join(chimney, 0.3) }
  if obstacle_at(flock.roost, chimney) is some(seen) {
    return go_round(edit flock.swifts[bird], edit flock.rng, chimney, seen)
  }

  dive = Dive(chimney, at, Vec3.of(aim, 0), tick.now, flock.roll())
  mine = Approach { bird, at: air.spot_of(at), arrival: dive.arrival, gap: day.gap_at(tick.dusk()) }
  if flock.airways[Int(chimney)].commit(mine, day.sight_at(tick.dusk())) {
    flock.swifts[bird].begin_dive(dive)
  } else {
    go_round(edit flock.swifts[bird], edit flock.rng, chimney, :no_gap)
  }
}

// The divers watch each other on the way down, and those whose time has come reach the mouth.
fn watch_mouth(edit flock: Flock, chimney: Chimney, tick: Tick) {
  claim is_tracked(flock, chimney) and stays_tracked(old flock, flock)

  // They look round until none sees a clash, and no bird is kept waiting past its time.
  claim last Airway.give_way returned none
  claim every mine in flock.airways[Int(chimney)].approaches { mine.arrival > tick.now }

  // No dive begins here, and nobody gets in unless one ends.
  claim has_no_new_dive(old flock.swifts, flock.swifts)
  claim (old flock).has_divers() or identical(flock.roost, old flock.roost)

  // Both go by the time that it is now.
  claim before Airway.land(_, now) { now == tick.now }
  claim before Airway.give_way(_, sight) {
    sight == day.sight_at(day.dusk_at(tick.now % day.day_length))
  }

  flock.airways[Int(chimney)].track(bird => air.spot_of(flock.swifts[bird].at))
  prove is_tracked(flock, chimney) and stays_tracked(old flock, flock)
  while give_way(edit flock, chimney, tick) {
    invariant has_no_new_dive(old flock.swifts, flock.swifts)
  }

  while reach_mouth(edit flock, chimney, tick) {
    invariant has_no_new_dive(old flock.swifts, flock.swifts)
    invariant (old flock).has_divers() or identical(flock.roost, old flock.roost)
  }
}

// One bird that has spotted a clash pulls out. Returns false if there's none.
fn give_way(edit flock: Flock, chimney: Chimney, tick: Tick) -> Bool {
  proved require is_tracked(flock, chimney)
  claim stays_tracked(old flock, flock) and has_no_new_dive(old flock.swifts, flock.swifts)

  bird = flock.airways[Int(chimney)].give_way(day.sight_at(tick.dusk())) else return false
  go_round(edit flock.swifts[bird], edit flock.rng, chimney, :gave_way)
  true
}

// The next bird that's due goes in, or is turned back. Returns false if none is due.
fn reach_mouth(edit flock: Flock, chimney: Chimney, tick: Tick) -> Bool {
  claim before Swift.drop_in(_) { Roost.admit returned true }

  // Only the bird that was just cleared is let in, and it's never refused without asking the roost.
  claim before Roost.admit(_, bird, entered, _) {
    last Airway.land returned some(:clear(bird)) and entered == chimney
  }

  claim not Airway.land returned some(:clear(_)) or Roost.admit called

  // A bird only gets inside at the end of its own dive, and by the mouth that it dived for.
  claim every bird, place in flock.roost.perches {
    place == old flock.roost.perches[bird]
      or (old flock.swifts[bird].doing is :diving(dive)
        and place?.chimney == dive.chimney
        and dive.arrival <= tick.now)
  }

  claim stays_tracked(old flock, flock) and has_no_new_dive(old flock.swifts, flock.swifts)
  claim (old flock).has_divers() or identical(flock.roost, old flock.roost)

  landing = flock.airways[Int(chimney)].land(tick.now) else return false
  match landing {
    :crowded(bird) => go_round(edit flock.swifts[bird], edit flock.rng, chimney, :gave_way)
    :clear(bird) => {
      foothold = pick_foothold(flock.roost, edit flock.rng, chimney)
      if flock.roost.admit(bird, chimney, foothold) {
        flock.swifts[bird].drop_in()
      } else {
        go_round(edit flock.swifts[bird], edit flock.rng, chimney, :turned_away)
      }
    }
  }

  true
}

fn break_off_all(edit flock: Flock, chimney: Chimney, why: Setback) {
  for bird in 0..flock_size {
    if flock.swifts[bird].doing is :diving(dive) and dive.chimney == chimney {
      break_off(edit flock, bird, chimney, why)
    }
  }
}

fn break_off(edit flock: Flock, bird: Bird, chimney: Chimney, why: Setback) {
  proved require flock.swifts[bird].doing is :diving(dive) and dive.chimney == chimney

  flock.airways[Int(chimney)].withdraw(bird)
  go_round(edit flock.swifts[bird], edit flock.rng, chimney, why)
}

// This takes the swift and not the flock, whose claims don't hold again until it has pulled out.
fn go_round(edit one: Swift, edit rng: Rng, chimney: Chimney, why: Setback) {
  one.pull_out(chimney, why, 0.25 + F32(rng.float()) * 0.75)
}
