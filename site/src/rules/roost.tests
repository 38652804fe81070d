fn with_bakery_open() -> Roost {
  var roost = Roost()
  expect roost.set_open(:bakery, true)
  roost
}

test "a chimney fills to its last foothold, and then admits nobody" {
  var roost = with_bakery_open()
  for bird in 0..240 { expect roost.admit(bird, :bakery, 3) }

  expect not roost.admit(240, :bakery, 3)
  expect (roost.inside(), roost.outside, roost.room(:bakery)) == (240, 2160, 0)
}

test "a capped chimney admits nobody, and an occupied one can't be capped" {
  var roost = Roost()
  expect not roost.admit(0, :mill, 0)
  expect roost.admit(0, :school, 0)
  expect not roost.set_open(:school, false)
  expect roost.release(:school) == 0
  expect roost.set_open(:school, false)
}

test "a lit chimney admits nobody until its fire is out, and its cap still moves" {
  var roost = with_bakery_open()
  roost.light(:bakery)
  expect roost.set_open(:bakery, false) and roost.set_open(:bakery, true)
  expect not roost.admit(0, :bakery, 0) and roost.admit(1, :school, 0)
  roost.put_out()
  expect roost.admit(0, :bakery, 0)
}

test "a bird whose foothold is taken gets the highest free one" {
  var roost = Roost()
  expect roost.admit(7, :school, 30) and roost.admit(8, :school, 30)
  expect roost.perches[7]?.foothold == 30 and roost.perches[8]?.foothold == 0
  expect roost.release(:school) == 8
}

test "a bird shuffles down until it meets another, the side or the floor" {
  var roost = with_bakery_open()
  expect roost.admit(0, :bakery, 0) and roost.admit(1, :bakery, 8)
  expect not roost.shuffle_down(0, 0) and not roost.shuffle_down(0, -1)
  expect roost.shuffle_down(0, 1) and roost.perches[0]?.foothold == 9

  for _ in 0..28 { expect roost.shuffle_down(1, 0) }
  expect not roost.shuffle_down(1, 0)
}

test "the school can't hold the flock, but the town can" {
  expect Chimney.all.size == chimney_count
  expect Chimney.school.capacity() < flock_size <= Chimney.all.sum(chimney => chimney.capacity())
}
