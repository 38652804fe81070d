// Runs the flock from one second of the day to another.
fn run(edit flock: Flock, from: Size, to: Size) {
  for now in from * 1000..to * 1000 by 50 { flock.step(Tick { now: now + 50, step: 0.05 }) }
}

fn mean_reach(swifts: [Swift]) -> F32 {
  swifts.sum(one => (one.at.x - town.mouth(:school).x).abs()) / F32(swifts.size)
}

test "the loose cloud winds itself into a funnel above the school" {
  set_time_limit(3m)
  var flock = Flock(1)
  expect mean_reach(flock.swifts) > 30

  run(edit flock, 0, 45)
  circling = flock.swifts.filter(one => one.doing == :circling(:school))
  expect circling.size > 2000
  expect mean_reach(circling.filter(one => one.at.y > -60)) < 8
  expect 15 < mean_reach(circling.filter(one => one.at.y < -78)) < 30
}
