// Life inside a chimney: shuffling down the wall to make room, and leaving at dawn.
part of flock

// Newcomers flutter to somewhere in this many rows at the top.
const landing_rows = 7

// How many times a second a bird tries to move down, with and without another at its back.
const pressed_pace: F32 = 7
const idle_pace: F32 = 1.6

// How long a full chimney takes to empty.
const emptying_seconds: F32 = 24

spec fn have_same_counts(before: Roost, after: Roost) -> Bool {
  before.outside == after.outside
    and every chimney: Chimney { before.count(chimney) == after.count(chimney) }
}

// A newcomer looks over a few footholds near the top, and makes for the first that's free.
fn pick_foothold(roost: Roost, edit rng: Rng, chimney: Chimney) -> Int {
  for _ in 0..12 {
    foothold = rng.below(chimney.columns * landing_rows)
    if roost.is_free(chimney, foothold) { return foothold }
  }

  0
}

fn shuffle(edit flock: Flock, bird: Bird, tick: Tick) {
  perch = copy flock.roost.perches[bird] else return
  pace = if is_pressed(flock.roost, perch) { pressed_pace } else { idle_pace }
  if flock.roll() > pace * tick.step { return }

  // It goes straight down if it can, and otherwise edges round the bird below.
  side = if flock.roll() < 0.5 { -1 } else { 1 }
  if not flock.roost.shuffle_down(bird, 0) { _ = flock.roost.shuffle_down(bird, side) }
}

// Whether it's where newcomers land, or has a bird just above it.
fn is_pressed(roost: Roost, perch: Perch) -> Bool {
  (chimney, above) = (perch.chimney, perch.foothold - perch.chimney.columns)
  perch.row() < landing_rows
    or not roost.is_free(chimney, above)
    or not roost.is_free(chimney, above - chimney.columns)
}

// The birds peel off the wall from the top down.
fn wake(edit flock: Flock, chimney: Chimney, tick: Tick) {
  // Each bird that leaves a wall flies up that chimney's own flue.
  claim every bird, place in old flock.roost.perches {
    flock.roost.perches[bird] == place
      or (place?.chimney == chimney and flock.swifts[bird].doing == :leaving(chimney))
  }

  claim stays_tracked(old flock, flock) and has_no_new_dive(old flock.swifts, flock.swifts)

  due = F32(chimney.capacity()) / emptying_seconds * tick.step
  for _ in 0..(due + flock.roll()).floor().to_int_clamped() {
    bird = flock.roost.release(chimney) else return
    flock.swifts[bird].take_off(chimney)
  }
}
