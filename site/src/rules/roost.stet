// Where every swift is: outside, or on one foothold of one chimney. Other modules can only change a
// Roost through these methods, so its rules hold whatever they do.
import ./chimneys { Chimney, chimney_count }

pub const flock_size = 2400

pub type Bird = Int where 0 <= it < flock_size
pub data Perch { chimney: Chimney, foothold: Size }

// The inside of one chimney.
pub type Wall {
  pub readonly footholds: List<Bird?>,
  pub readonly count: Size,
  pub readonly is_open: Bool,
}
  claim @count == @footholds.count(holder => holder is not none)
  // No bird is ever shut in.
  claim @is_open or @count == 0

// `perches` has an entry for each bird, which is none while it's outside. `lit` is the chimney
// that has a fire, which may be a stove or the oven.
pub type Roost {
  pub readonly walls: List<Wall>,
  pub readonly perches: List<Perch?>,
  pub readonly outside: Size,
  pub readonly lit: Chimney? = none,
} where walls.size == chimney_count and perches.size == flock_size
  claim every chimney: Chimney { @walls[Int(chimney)].footholds.size == chimney.capacity() }
  // The birds inside and the birds outside always add up to the flock.
  claim @outside == @perches.count(perch => perch is none)
  claim @walls.sum(wall => wall.count) + @outside == flock_size
  // Birds and footholds name each other, so no two birds share one, and no bird has two.
  claim every bird, place in @perches {
    if place is some(perch) {
      perch.foothold < perch.chimney.capacity()
        and @walls[Int(perch.chimney)].footholds[perch.foothold] == bird
    }
  }
  claim every chimney: Chimney {
    every foothold, holder in @walls[Int(chimney)].footholds {
      if holder is some(bird) { @perches[bird] == Perch { chimney, foothold } }
    }
  }
  // No bird is ever inside a chimney that has a fire.
  claim if @lit is some(chimney) { @walls[Int(chimney)].count == 0 }
  claim every pub method except [light, put_out] { @lit == old @lit }
  // Birds that come and go never move a cap.
  claim every pub method except [set_open] {
    every any_chimney: Chimney { @is_open(any_chimney) == old @is_open(any_chimney) }
  }

fn Wall.new(chimney: Chimney) -> Wall {
  Wall { footholds: List.filled(chimney.capacity(), none), count: 0, is_open: chimney == :school }
}

// Every bird starts outside, and only the school's chimney is open.
pub fn Roost.new() -> Roost {
  claim result.outside == flock_size and result.lit is none
  claim every chimney: Chimney { result.is_open(chimney) == (chimney == :school) }

  Roost {
    walls: [Wall(:mill), Wall(:bakery), Wall(:school), Wall(:chapel)],
    perches: List.filled(flock_size, none),
    outside: flock_size,
  }
}

pub fn Roost.is_open(self, chimney: Chimney) -> Bool { @walls[Int(chimney)].is_open }
pub fn Roost.count(self, chimney: Chimney) -> Size { @walls[Int(chimney)].count }
pub fn Roost.room(self, chimney: Chimney) -> Int { chimney.capacity() - @count(chimney) }

// Whether it has neither a cap nor smoke, which are all one to a swift. It may still be full.
pub fn Roost.is_usable(self, chimney: Chimney) -> Bool { @is_open(chimney) and @lit != chimney }

pub fn Roost.inside(self) -> Int {
  claim result == @perches.count(perch => perch is not none)
  claim result + @outside == flock_size

  @walls.sum(wall => wall.count)
}

pub fn Roost.is_free(self, chimney: Chimney, foothold: Int) -> Bool {
  claim result
    == (0 <= foothold < chimney.capacity()
      and every place in @perches { place != Perch { chimney, foothold } })

  0 <= foothold < chimney.capacity() and @walls[Int(chimney)].footholds[foothold] is none
}

// Takes a chimney's cap off or puts it on. A cap can't go on while a bird is inside.
pub fn Roost.set_open(edit self, chimney: Chimney, is_open: Bool) -> Bool {
  claim result == (is_open or old @count(chimney) == 0)
  claim if result { @is_open(chimney) == is_open } else { identical(self, old self) }
  claim every other: Chimney { other == chimney or @is_open(other) == old @is_open(other) }
  claim @perches == old @perches

  if not is_open and @count(chimney) > 0 { return false }
  @walls[Int(chimney)].is_open = is_open
  true
}

pub fn Roost.light(edit self, chimney: Chimney) {
  proved require @count(chimney) == 0

  @lit = chimney
}

pub fn Roost.put_out(edit self) { @lit = none }

// Lets a bird in, to the foothold that it wants, or to the highest free one if that's taken.
pub fn Roost.admit(edit self, bird: Bird, chimney: Chimney, wanted: Int) -> Bool {
  // A full, capped or lit chimney admits nobody, and any other turns nobody away.
  claim result
    == (old @perches[bird] is none
      and old @is_open(chimney)
      and old @lit != chimney
      and old @room(chimney) > 0)
  claim if result { @perches[bird]?.chimney == chimney } else { identical(self, old self) }
  claim if result and (old self).is_free(chimney, wanted) { @perches[bird]?.foothold == wanted }
  claim every other: Bird { other == bird or @perches[other] == (old @perches)[other] }

  if @perches[bird] is not none or not @is_usable(chimney) { return false }
  foothold = if @is_free(chimney, wanted) {
    wanted
  } else {
    @walls[Int(chimney)].footholds.find_where(holder => holder is none) else return false
  }

  @walls[Int(chimney)].seat(bird, foothold)
  @perches[bird] = Perch { chimney, foothold }
  @outside -= 1
  true
}

// Moves a bird to a free foothold in the next row down, at most one column to the side.
pub fn Roost.shuffle_down(edit self, bird: Bird, sideways: Int) -> Bool {
  require -1 <= sideways <= 1
  claim result
    == (old @perches[bird] is some(from)
      and 0 <= from.column() + sideways < from.chimney.columns
      and (old self).is_free(from.chimney, from.foothold + from.chimney.columns + sideways))
  claim if not result { identical(self, old self) }
  claim if result and old @perches[bird] is some(from) and @perches[bird] is some(to) {
    to.chimney == from.chimney
      and to.row() == from.row() + 1
      and to.column() == from.column() + sideways
  }

  claim @outside == old @outside
  claim every other: Bird { other == bird or @perches[other] == (old @perches)[other] }

  from = copy @perches[bird] else return false
  chimney = from.chimney
  foothold = from.foothold + chimney.columns + sideways
  if not (0 <= from.column() + sideways < chimney.columns) { return false }
  if not @is_free(chimney, foothold) { return false }

  @walls[Int(chimney)].vacate(from.foothold)
  @walls[Int(chimney)].seat(bird, foothold)
  @perches[bird] = Perch { chimney, foothold }
  true
}

// Lets out the bird that's nearest to the top.
pub fn Roost.release(edit self, chimney: Chimney) -> Bird? {
  claim (result is none) == (old @count(chimney) == 0)
  claim if result is some(bird) {
    (old @perches)[bird]?.chimney == chimney and @perches[bird] is none
  }

  // It never has to climb past another.
  claim if result is some(bird) and (old @perches)[bird] is some(from) {
    every above in 0..from.foothold { @is_free(chimney, above) }
  }

  claim every other: Bird { result == other or @perches[other] == (old @perches)[other] }

  foothold = try @walls[Int(chimney)].footholds.find_where(holder => holder is not none)
  bird = try @walls[Int(chimney)].footholds[foothold]
  @walls[Int(chimney)].vacate(foothold)
  @perches[bird] = none
  @outside += 1
  bird
}

fn Wall.seat(edit self, bird: Bird, foothold: Int) {
  proved require @is_open and 0 <= foothold < @footholds.size and @footholds[foothold] is none

  @footholds[foothold] = bird
  @count += 1
}

fn Wall.vacate(edit self, foothold: Int) {
  proved require 0 <= foothold < @footholds.size and @footholds[foothold] is not none

  @footholds[foothold] = none
  @count -= 1
}

pub fn Perch.row(self) -> Int { @foothold / @chimney.columns }
pub fn Perch.column(self) -> Int { @foothold % @chimney.columns }
