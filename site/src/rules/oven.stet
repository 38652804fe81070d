// When the bakery wants its oven, which is every morning. Times are from the sunset before.
import ./chimneys { Chimney }
import ./day { TimeOfDay }

pub const chimney = Chimney.bakery
const due_at = 175_000
pub const out_at = 210_000

pub fn is_wanted_at(time: TimeOfDay) -> Bool { due_at <= time < out_at }
