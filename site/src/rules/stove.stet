// Which building wants its stove on each evening, and when it burns. Times are from sunset.
import ./chimneys { Chimney }
import ./day { TimeOfDay }

const announced_at = 200_000
pub const due_at = 30_000
pub const out_at = 70_000

const turns: [Chimney; 4] = [:bakery, :chapel, :mill, :school]

// What came of an evening's stove. It stays cold if there were birds in its chimney.
pub data Lighting { chimney: Chimney, was_lit: Bool }

// What the viewer is told of a stove. Each stage that will end has the milliseconds until it does.
pub type Stage = due(Int) | burning(Int) | cold
pub data Notice { chimney: Chimney, stage: Stage }

// The first evening is number 1, and has no stove.
pub fn wanted_on(evening: Int) -> Chimney? {
  if evening < 2 { none } else { turns[(evening - 2) % 4] }
}

// A stove is told of from the morning before it until it's out. `lit` is the chimney that has a
// fire.
pub fn notice_at(now: Size, lit: Chimney?) -> Notice? {
  (evening, time) = (day.evening_at(now), now % day.day_length)
  if out_at <= time < announced_at { return none }
  chimney = try wanted_on(if time < out_at { evening } else { evening + 1 })
  left = time_to_change(time)
  if not (due_at <= time < out_at) { return Notice { chimney, stage: :due(left) } }
  Notice { chimney, stage: if lit == chimney { :burning(left) } else { :cold } }
}

// How long it is until a stove is next to be lit or to go out.
pub fn time_to_change(time: TimeOfDay) -> Size {
  if time < due_at { return due_at - time }
  if time < out_at { out_at - time } else { day.day_length + due_at - time }
}

expect [1, 2, 3, 4, 5, 6].map(evening => wanted_on(evening))
  == [none, some(:bakery), some(:chapel), some(:mill), some(:school), some(:bakery)]
