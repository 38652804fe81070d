const sight = 1000

fn approach(bird: Bird, x: i16, arrival: Size) -> Approach {
  Approach { bird, at: Spot { x, y: 0, z: 0 }, arrival, gap: 100 }
}

test "a swift needs a whole gap on each side of an approach that it can see" {
  var airway = Airway()
  expect airway.commit(approach(0, 0, 5000), sight)
  expect not airway.commit(approach(1, 1000, 5099), sight)
  expect not airway.commit(approach(1, 1000, 4901), sight)
  expect airway.commit(approach(1, 1000, 5100), sight)
  expect airway.commit(approach(2, 1000, 4900), sight)
}

test "of two that couldn't see each other, the later gives way as they close in" {
  var airway = Airway()
  expect airway.commit(approach(0, 0, 5050), sight)
  expect airway.commit(approach(1, 1001, 5000), sight)
  expect airway.give_way(sight) is none

  airway.track(_ => Spot { x: 0, y: 0, z: 0 })
  expect airway.give_way(sight) == 1
  expect airway.approaches.map(it => it.bird) == [0]
}

test "birds land in order of arrival, and one that would touch the last is turned away" {
  var airway = Airway()
  for bird, arrival in [5020, 5000, 5019, 6000] {
    expect airway.commit(approach(bird, i16(bird * 2000), arrival), sight)
  }

  expect airway.land(4999) is none
  expect airway.land(5500) == Landing.clear(1)
  expect airway.land(5500) == Landing.crowded(2)
  expect airway.land(5500) == Landing.clear(0)
  expect airway.land(5500) is none
}
