// The town's chimneys, from left to right. The inside wall of each is a grid of footholds, which
// are numbered row by row from the top.

pub table Chimney | title: Str | columns: Size | rows: Size {
  mill            | "Mill"     | 12            | 54
  bakery          | "Bakery"   | 8             | 30
  school          | "School"   | 22            | 70
  chapel          | "Chapel"   | 8             | 36
}

pub const chimney_count = 4

pub fn Chimney.capacity(self) -> Size { @columns * @rows }
