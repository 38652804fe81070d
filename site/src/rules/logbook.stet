// The account of each evening, which is written once and never changed.
import ./chimneys { Chimney, chimney_count }
import ./day { TimeOfDay }
import ./roost { Roost, flock_size }
import ./stove { Lighting }

// `counts` has the birds in each chimney, and `last_in` is when the last of them got in.
pub type Entry {
  pub readonly evening: Size,
  pub readonly counts: List<Size>,
  pub readonly on_wing: Size,
  pub readonly last_in: TimeOfDay?,
  pub readonly stove: Lighting?,
} where counts.size == chimney_count
  claim @counts.sum() + @on_wing == flock_size

// Whether the whole flock got in, and no stove stayed cold.
pub fn Entry.is_good(self) -> Bool { @on_wing == 0 and @stove?.was_lit != false }

// `last_in` is for the evening that hasn't been written yet.
pub type Logbook { pub readonly entries: List<Entry> = [], last_in: TimeOfDay? = none }
  claim every k, entry in @entries { entry.evening == k + 1 }

pub fn Logbook.new() -> Logbook { Logbook {} }

pub fn Logbook.note_arrival(edit self, time: TimeOfDay) { @last_in = time }

// Adds the next evening's entry.
pub fn Logbook.write(edit self, roost: Roost, stove: Lighting?) {
  @entries.push(Entry {
    evening: @entries.size + 1,
    counts: roost.walls.map(wall => wall.count),
    on_wing: roost.outside,
    last_in: @last_in.take(),
    stove,
  })
}

// How many good evenings there have been since the last that wasn't.
pub fn Logbook.good_in_a_row(self) -> Size {
  claim result <= @entries.size
  claim every k in @entries.size - result..@entries.size { @entries[k].is_good() }
  claim result == @entries.size or not @entries[@entries.size - result - 1].is_good()

  last_bad = @entries.find_last_where(entry => not entry.is_good()) else return @entries.size
  @entries.size - 1 - last_bad
}
