import random
import shading { vec2 }
import ./life/flock { expect_rules_to_hold }
import ./picture/grounds
import ./picture/light { Light }
import ./picture/marker
import ./picture/shapes
import ./picture/stacks
import ./report { Report }
import ./rules/roost { Perch }
import ./story { Story }
import ./testing/worlds { all_opened, run_to }
import ./town

// These two let report.tests use the world's own helpers, since only this module can reach into a
// visit.
pub fn visit_to(take world: World) -> Visit {
  caps = Caps(world.flock.roost)
  Visit { world, camera: Camera(), caps }
}

pub fn report_at(edit visit: Visit, evening: Size, time: Size) -> Report {
  run_to(edit visit.world, evening, time)
  Report(visit)
}

fn visit_after(seconds: Size) -> Visit {
  var visit = Visit(1)
  visit.camera.resize(1.75)
  visit.advance(seconds * 1000, :normal)
  visit
}

fn point_over(visit: Visit, at: Vec2) -> Vec2 {
  view = visit.camera.view()
  (at - view.top_left) / view.size
}

fn tap_on(edit visit: Visit, at: Vec2) { visit.obey(:tap(point_over(visit, at))) }

fn zoom_in(edit visit: Visit, at: Vec2, scale: F32) {
  visit.obey(:pinch(point_over(visit, at), vec2(0.5, 0.5), scale))
}

// Points may be outside the window, since a drag goes on past its edges.
fn any_order(edit rng: random.Rng) -> Order {
  point = vec2(F32(rng.float()), F32(rng.float())) * 1.4 - 0.2
  match rng.below(9) {
    0 | 1 => :choose(Chimney.all[rng.below(4)])
    2 => :tap(point)
    3 => :lead_hawk(point, rng.chance(0.5))
    4 => :send_hawk
    5 => :pinch(point, vec2(0.5, 0.5), F32(rng.float()) * 3)
    6 => :follow
    7 => :step_back
    else => :release_hawk
  }
}

// ## A viewer who acts at random

test "whatever the viewer does for a day and a half, the bodies match the rules" {
  set_time_limit(5m)
  var rng = random.new(each(1, 2, 3)), visit = visit_after(0)
  while visit.world.now < 330_000 {
    if rng.chance(0.15) { visit.obey(any_order(edit rng)) }
    visit.advance(rng.below(120), Pace.all[rng.below(5)])
    expect_rules_to_hold(visit.world.flock, visit.world.now)
    shown = Report(visit)
    expect shown.outside + shown.tallies.sum(tally => tally.count) == 2400
    if 154_000 <= visit.world.now < 170_000 {
      expect visit.world.log.entries is [entry]
        and entry.counts == shown.tallies.map(tally => tally.count)
    }

    if 200_000 <= visit.world.now < 210_000 { expect visit.world.is_baking() }
  }
}

test "at any speed, the picture soon shows the caps and the hawk that the words tell of" {
  set_time_limit(5m)
  pace = each(Pace.all)
  var rng = random.new(4), visit = visit_after(0)
  for _ in 0..60 {
    visit.obey(any_order(edit rng))
    visit.advance(1000, pace)
    shown = Report(visit)
    for tally in shown.tallies {
      openness = visit.caps.openness(tally.chimney)
      expect if tally.is_open { openness > 0.95 } else { openness < 0.05 }
    }

    if shown.news.contains("hawk") { expect (visit.world.hawk?.presence else 0) > 0 }
  }
}

// ## The pace and Skip

test "slow motion loses no time to rounding" {
  var visit = visit_after(0)
  for _ in 0..100 { visit.advance(7, :slow) }
  expect visit.world.now == 175
}

test "time slows for a followed bird's dive" {
  var visit = visit_after(40)
  visit.obey(:follow)
  expect Report(visit).story?.words == "Sees a gap, and commits!"
  visit.advance(100, :paused)
  visit.advance(100, :fast)
  expect visit.world.now == 40_025
}

test "a skip is offered once all are in, and runs by the usual rules to exactly 210 s" {
  set_time_limit(3m)
  var visit = visit_to(all_opened(1))
  while visit.world.flock.roost.outside > 0 {
    expect not visit.can_skip()
    visit.advance(50, :normal)
  }

  expect visit.world.now < 140_000
  var waited = copy visit.world
  waited.advance(210_000 - waited.now)
  while visit.can_skip() { visit.advance(35, :skipping) }
  expect visit.world.now == 210_000 and visit.world.flock.swifts == waited.flock.swifts
  expect visit.world.log.entries is [entry] and entry.is_good()
  expect Chimney.all.all(chimney => not visit.world.flock.is_occupied(chimney))
}

test "a skip is offered at dark, and doesn't slow for a followed bird's dive" {
  set_time_limit(3m)
  var visit = visit_after(149)
  visit.advance(999, :normal)
  expect not visit.can_skip()
  visit.advance(1, :normal)
  visit.obey(:follow)
  expect visit.can_skip() and Report(visit).story?.words == "Sees a gap, and commits!"
  visit.advance(10, :skipping)
  expect visit.world.now == 150_200
}

// ## Taps

test "a tap on a bird follows it, and a tap on empty sky stops" {
  var visit = visit_after(60)
  bird = picking.best_bird(visit.world.flock, one => one.at.y)
  tap_on(edit visit, air.project(visit.world.flock.swifts[bird].at))
  expect visit.gaze == :following(bird)
  visit.obey(:tap(vec2(0.02, 0.5)))
  expect visit.gaze == :whole_town
}

test "close up, a tap on a swift that's well above a chimney follows it" {
  var visit = visit_after(60)
  above = town.mouth(:school) - vec2(0, 4)
  zoom_in(edit visit, above, 10)
  bird = picking.best_bird(visit.world.flock, one => (air.project(one.at) - above).length())
  tap_on(edit visit, air.project(visit.world.flock.swifts[bird].at))
  expect visit.gaze == :following(bird)
}

// How far a place is from what's drawn of the nearest chimney or cap.
fn distance_to_stacks(visit: Visit, at: Vec2) -> F32 {
  pieces = Chimney.all.flat_map(chimney => stacks.pieces_of(chimney, visit.caps.openness(chimney)))
  distances = pieces.filter(piece => piece.opacity > 0.5).map(piece => {
    beyond = (at - piece.foot + vec2(0, piece.size.y / 2)).abs() - piece.size / 2
    max(beyond.x, beyond.y)
  })

  distances.min_by(distance => distance) else panic("there are chimneys")
}

test "at any zoom, a tap on a chimney chooses it, and one on a swift that's clear of it follows" {
  set_time_limit(5m)
  var evening = visit_after(0), followed = 0
  evening.obey(:choose(:mill))
  evening.advance(60_000, :normal)
  for chimney in Chimney.all {
    for scale in [1.0, 2.5, 6.0, 12.0] {
      var visit = copy evening, chosen = copy evening
      zoom_in(edit visit, town.mouth(chimney), F32(scale))
      zoom_in(edit chosen, town.mouth(chimney), F32(scale))
      chosen.obey(:choose(chimney))
      for piece in stacks.pieces_of(chimney, visit.caps.openness(chimney)) {
        if piece.opacity < 0.5 { continue }
        for corner in [vec2(-0.5, -1), vec2(0.5, -1)] {
          var tapped = copy visit
          tap_on(edit tapped, piece.foot + piece.size * corner)
          expect tapped.gaze == chosen.gaze and tapped.world.flock.roost == chosen.world.flock.roost
        }
      }

      fingertip = visit.camera.view().size.y * 0.05
      for bird, one in evening.world.flock.swifts {
        at = air.project(one.at)
        if fingertip < distance_to_stacks(visit, at) < fingertip + 3 {
          tap_on(edit visit, at)
          expect visit.gaze == :following(bird)
          followed += 1
        }
      }
    }
  }

  expect followed > 150
}

test "a tap on the crowd looks inside, one on a swift there follows it, and the brickwork steps back" {
  var visit = visit_after(70)
  tap_on(edit visit, town.place_of(Perch { chimney: :school, foothold: 65 * 22 + 11 }))
  expect visit.gaze == :inside(:school)
  visit.advance(2000, :paused)

  for (row, column) in [(62, 5), (64, 21)] {
    perch = Perch { chimney: :school, foothold: (row - 1) * 22 + column }
    bird = visit.world.flock.roost.walls[Int(Chimney.school)].footholds[perch.foothold]
      else panic("the row is full")
    tap_on(edit visit, town.place_of(perch))
    expect Report(visit).story is some(told)
      and told.bird == bird
      and told.words.ends_with("Clinging in row {row} of 70.")
  }

  // This is just outside the cutaway, and less than a meter from the swift at the end of the row.
  visit.obey(:choose(:school))
  tap_on(
    edit visit,
    town.place_of(Perch { chimney: :school, foothold: 64 * 22 - 1 }) + vec2(0.8, 0),
  )
  expect visit.gaze == :whole_town
}

// The swift that the viewer would see nearest to a place in the drawn cutaway, if it's within 1 m.
fn swift_drawn_near(visit: Visit, chimney: Chimney, at: Vec2) -> Bird? {
  cutaway = stacks.Cutaway(chimney, 1)
  if shapes.box(at - cutaway.center, cutaway.size / 2) > 0 { return none }
  var nearest: Bird? = none, least: F32 = 1
  for bird, one in visit.world.flock.swifts {
    distance = (one.at.xy() - at).length()
    if visit.world.flock.roost.perches[bird]?.chimney == chimney and distance < least {
      (nearest, least) = (bird, distance)
    }
  }

  nearest
}

test "in every view, a tap on a chimney follows a clinging swift or else does what its button does" {
  set_time_limit(5m)
  var rng = random.new(1), day = visit_after(0), followed = Set<Chimney>(), missed = 0
  for chimney in [Chimney.mill, :chapel] { day.obey(:choose(chimney)) }
  for second in [15, 60, 140, 185] {
    day.advance(second * 1000 - day.world.now, :normal)
    for _ in 0..250 {
      var tapped = copy day
      chimney = Chimney.all[rng.below(4)]
      tapped.gaze = [Gaze.whole_town, :free, :inside(:school), :following(7)][rng.below(4)]
      spread = vec2(F32(rng.float()), F32(rng.float())) - 0.5
      at = town.cutaway_center(chimney) + spread * (town.cutaway_size(chimney) + 2)

      var chosen = copy tapped
      chosen.obey(:choose(chimney))
      is_close = Report(tapped).is_back_offered
      tap_on(edit tapped, at)
      if is_close and swift_drawn_near(day, chimney, at) is some(bird) {
        expect tapped.gaze == :following(bird) and tapped.world.flock.roost == day.world.flock.roost
        followed.add(chimney)
      } else {
        expect tapped.gaze == chosen.gaze and tapped.world.flock.roost == chosen.world.flock.roost
        if is_close and day.world.flock.roost.count(chimney) > 0 { missed += 1 }
      }
    }
  }

  expect followed.size == 3 and missed > 100
}

// ## Following

test "a followed bird's story says how its dive went" {
  var visit = visit_after(40), endings = Set<Bool>()
  for _ in 0..12 {
    visit.obey(:follow)
    bird = visit.followed() else panic("no bird is followed")
    while visit.world.flock.swifts[bird].doing is :diving(_) { visit.advance(200, :normal) }
    (words, laps) = (Story(visit.world, bird).words, visit.world.flock.swifts[bird].laps)
    endings.add(visit.world.flock.roost.perches[bird] is none)
    if visit.world.flock.roost.perches[bird] is some(perch) {
      expect words == "Got in on try {laps + 1}. Clinging in row {perch.foothold / 22 + 1} of 70."
    } else {
      expect words
        == "Lap {laps + 1}, for the school. It pulled out for a bird that it hadn't seen."
    }
  }

  expect endings.size == 2
}

// Whether all of the ring that's drawn round the followed swift is in a window this high.
fn is_ring_in_window(visit: Visit, height: F32) -> Bool {
  bird = visit.followed() else panic("no bird is followed")
  light = Light(0, 0, visit.camera.view().size.y / height)
  ring = marker.rings(visit.world, bird, light).last() else panic("the swift has no ring")
  quad = ring.quad(light)
  [quad.center - quad.across - quad.down, quad.center + quad.across + quad.down].all(corner => {
    point = point_over(visit, corner)
    0 <= point.x <= 1 and 0 <= point.y <= 1
  })
}

test "on a phone, the leftmost swift at the mill stays in the window, and Back shows the town" {
  set_time_limit(5m)
  (pace, has_hawk) = each((Pace.normal, false), (Pace.fast, false), (Pace.normal, true))
  var visit = Visit(1)
  visit.camera.resize(390.0 / 750.0)
  for chimney in [Chimney.mill, :school] { visit.obey(:choose(chimney)) }
  visit.advance(30_000, :normal)
  whole_town = visit.camera.view()
  leftmost = picking.best_bird(visit.world.flock, one => one.at.x)
  tap_on(edit visit, air.project(visit.world.flock.swifts[leftmost].at))
  expect visit.followed() == leftmost

  for elapsed in 20..=62_000 by 20 {
    visit.advance(20, pace)
    if has_hawk and elapsed == 5000 { visit.obey(:send_hawk) }
    if elapsed >= 2000 { expect is_ring_in_window(visit, 750) }
  }

  visit.obey(:step_back)
  for _ in 0..300 { visit.advance(20, :paused) }
  expect (visit.camera.view().top_left - whole_town.top_left).length() < 0.001
  expect (visit.camera.view().size - whole_town.size).length() < 0.001
}

const windows = [vec2(320, 568), vec2(390, 750), vec2(568, 320), vec2(800, 600), vec2(1366, 650)]

// The swift that's farthest out in some direction, which is often beyond the edge of the town.
fn outermost_bird(visit: Visit, edit rng: random.Rng) -> Bird {
  way = shading.direction(F32(rng.float()) * 6.283)
  picking.best_bird(visit.world.flock, one => air.project(one.at).dot(way))
}

// No card comes this near to the middle of the window, as the tests of the panels show.
fn is_clear_of_cards(visit: Visit, bird: Bird, window: Vec2) -> Bool {
  point = point_over(visit, air.project(visit.world.flock.swifts[bird].at))
  ((point - 0.5) * window).length() <= min(window.x, window.y) / 8 + 3
}

test "in any window and at any speed, a swift is in sight from 2 s after it's picked" {
  set_time_limit(10m)
  var rng = random.new(each(1, 2, 3, 4)), visit = visit_after(0), frames_checked = 0
  while visit.world.now < 440_000 {
    // The viewer picks a swift from wherever this leaves the camera.
    for _ in 0..3 {
      visit.obey(any_order(edit rng))
      visit.advance(rng.below(250), :normal)
    }

    if rng.chance(0.3) {
      visit.obey(:follow)
    } else {
      tap_on(edit visit, air.project(visit.world.flock.swifts[outermost_bird(visit, edit rng)].at))
    }

    bird = visit.followed() else continue
    var watched = 0, pace = Pace.fast, window = windows[rng.below(5)], longest_frame = 250
    while watched < 5000 {
      if rng.chance(0.03) { pace = Pace.all[rng.below(5)] }
      if rng.chance(0.03) { window = windows[rng.below(5)] }
      if rng.chance(0.1) { longest_frame = [8, 33, 250][rng.below(3)] }
      if rng.chance(0.02) { visit.obey(:lead_hawk(vec2(0.5, 0.5), rng.chance(0.5))) }
      if rng.chance(0.05) { visit.obey(:release_hawk) }
      frame = rng.below(longest_frame + 1)
      visit.camera.resize(window.x / window.y)
      visit.advance(frame, pace)
      watched += frame
      if watched < 2000 { continue }
      expect is_ring_in_window(visit, window.y) and is_clear_of_cards(visit, bird, window)
      frames_checked += 1
    }
  }

  expect frames_checked > 1000
}

// The viewer follows the leftmost swift, and keeps the hawk at its tail until it's this far out.
fn drive_swift_out(distance: F32) -> Visit {
  var visit = visit_after(20)
  bird = picking.best_bird(visit.world.flock, one => one.at.x)
  visit.follow(bird)
  while visit.world.flock.swifts[bird].at.x > -distance {
    behind = air.project(visit.world.flock.swifts[bird].at) + vec2(11, 8)
    visit.obey(:lead_hawk(point_over(visit, behind), false))
    visit.advance(33, :normal)
    expect visit.world.now < 150_000
  }

  visit
}

test "a swift that the hawk drives far from the town is in sight, with lawn under all the view" {
  set_time_limit(5m)
  visit = drive_swift_out(600)
  (view, lawn) = (visit.camera.view(), grounds.lawn_in(visit.camera.view()))
  (from, to) = (lawn.center - lawn.across - lawn.down, lawn.center + lawn.across + lawn.down)
  expect is_ring_in_window(visit, 570)
  expect from.x < view.top_left.x and from.y < 0
  expect to.x > view.top_left.x + view.size.x and to.y > view.top_left.y + view.size.y
}

test "however a chase outside the town ends, the view doesn't jump, and is soon inside again" {
  set_time_limit(5m)
  chasing = drive_swift_out(110)
  (town_view, start) = (visit_after(0).camera.view(), chasing.camera.view())
  expect start.top_left.x < town_view.top_left.x - 30

  middle = vec2(0.5, 0.5)
  for order in [Order.step_back, :choose(:school), :pinch(middle, middle, 1.1), :follow] {
    var visit = copy chasing
    visit.obey(order)
    visit.advance(1, :paused)
    expect (visit.camera.place_under(middle) - chasing.camera.place_under(middle)).length() < 1

    visit.advance(4000, :paused)
    for corner in [vec2(0, 0), vec2(1, 1)] {
      inset = visit.camera.place_under(corner) - town_view.top_left
      expect -0.01 < inset.x < town_view.size.x + 0.01 and -0.01 < inset.y < town_view.size.y + 0.01
    }
  }
}
