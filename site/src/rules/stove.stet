// Which building wants its stove on each evening, and when it burns. Times are from sunset.
import ./chimneys { Chimney }
import ./day { TimeOfDay }

pub const lit_at = 30_000
pub const out_at = 70_000

const turns: [Chimney; 4] = [:bakery, :chapel, :mill, :school]

// What came of an evening's stove. It stays cold if there were birds in its chimney.
pub data Lighting { chimney: Chimney, was_lit: Bool }

// The first evening is number 1, and has no stove.
pub fn wanted_on(evening: Int) -> Chimney? {
  if evening < 2 { none } else { turns[(evening - 2) % 4] }
}

// How long it is until a stove is next to be lit or to go out.
pub fn time_to_change(time: TimeOfDay) -> Size {
  if time < lit_at { return lit_at - time }
  if time < out_at { out_at - time } else { day.day_length + lit_at - time }
}

expect [1, 2, 3, 4, 5, 6].map(evening => wanted_on(evening))
  == [none, some(:bakery), some(:chapel), some(:mill), some(:school), some(:bakery)]
