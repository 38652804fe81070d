const school = Prospect { chimney: :school, is_usable: true, room: 1000, queue: 400, flight: 0 }
const mill = Prospect { chimney: :mill, is_usable: true, room: 600, queue: 0, flight: 3000 }

fn choose(own: Prospect, other: Prospect, gap: Gap = 50) -> Chimney? {
  better_chimney(own, [own, other], gap, 5000)
}

// The school's queue takes 20 s. The flight feels like 12 s, and loyalty adds 5 s.
test "a fresh queue is worth a short flight, but not a long one" {
  expect choose(school, mill) == :mill
  expect choose(school, Prospect { ..mill, flight: 3750 }) is none
}

test "the same flight isn't worth it once gaps are tight and the queue moves quickly" {
  expect choose(school, mill, gap: 30) is none
}

test "a hawk, or a queue that won't fit, tips the balance" {
  expect choose(Prospect { ..school, dread: 9000 }, mill, gap: 30) == :mill
  expect choose(Prospect { ..school, room: 200 }, mill, gap: 30) == :mill
}

test "a bird leaves a full chimney for any with room, and otherwise stays" {
  full = Prospect { ..school, room: 0 }
  expect choose(full, Prospect { ..mill, flight: 900_000 }) == :mill
  expect choose(full, Prospect { ..mill, is_usable: false }) is none
  expect better_chimney(none, [], 50, 0) is none
}
