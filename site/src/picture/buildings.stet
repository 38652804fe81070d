// The mill, the bakery, the school and the chapel, each as a list of pieces from back to front.
import shading { Vec2, vec2 }
import ./pieces { Piece }

const red_brick = 0xa8553f
const brown_brick = 0x86584a
const pale_stone = 0xd9c9b0
const gray_stone = 0x9b9490
const blue_slate = 0x474c63
const white_paint = 0xeee4d2

pub const all: List<Piece> = mill(-70) + bakery(-42) + school(7) + chapel(64)

fn mill(x: F32) -> List<Piece> {
  var pieces = [Piece(:brick, brown_brick, vec2(x, 0), vec2(28, 13))] + cornice(vec2(x, -12.6), 28)
  for bay in [-10.5, -3.5, 3.5, 10.5] {
    pieces.push(Piece(:slate, blue_slate, vec2(x + F32(bay), -13.3), vec2(7.2, 3.2), taper: 0))
  }

  pieces
    + windows(vec2(x, -2), 7, 3.8, vec2(2.2, 3.6))
    + windows(vec2(x, -7.4), 7, 3.8, vec2(2.2, 3.8), is_arched: true)
}

fn bakery(x: F32) -> List<Piece> {
  var pieces: List<Piece> = [
    Piece(:boards, 0x7fa39a, vec2(x, 0), vec2(15, 10)),
    Piece(:slate, 0x6b4a4a, vec2(x, -9.8), vec2(16.6, 5), taper: 0.55),
    Piece(:glass, white_paint, vec2(x - 3.6, -1), vec2(5, 3)),
    Piece(:boards, 0x5a3328, vec2(x + 1.4, 0), vec2(2, 4)),
  ]

  // A striped awning.
  for k in 0..10 {
    color: u32 = if k % 2 == 0 { 0xc2483f } else { white_paint }
    pieces.push(Piece(:stone, color, vec2(x - 6.3 + F32(k), -4.1), vec2(1.1, 1.3)))
  }

  pieces + windows(vec2(x - 1.8, -6.3), 3, 3.4, vec2(1.7, 2.5))
}

fn school(x: F32) -> List<Piece> {
  var pieces = cupola(vec2(x + 13, -23))
  pieces += [
    Piece(:slate, blue_slate, vec2(x, -17), vec2(66, 7), taper: 0.8),
    Piece(:brick, red_brick, vec2(x, 0), vec2(63, 17)),
    Piece(:stone, gray_stone, vec2(x, 0), vec2(63.6, 1.6)),
    Piece(:stone, pale_stone, vec2(x, -8.7), vec2(63.3, 0.45)),
  ]

  pieces += cornice(vec2(x, -16.3), 63)
  for floor in [vec2(0, -3), vec2(0, -10.3)] {
    pieces += windows(floor + vec2(x - 23.8, 0), 3, 4.3, vec2(2.7, 4.7))
    pieces += windows(floor + vec2(x + 1, 0), 2, 4.3, vec2(2.7, 4.7))
    pieces += windows(floor + vec2(x + 25.8, 0), 2, 4.3, vec2(2.7, 4.7))
  }

  pieces + entrance(x + 13)
}

fn entrance(x: F32) -> List<Piece> {
  var pieces: List<Piece> = [
    Piece(:brick, 0xb86048, vec2(x, 0), vec2(14, 18)),
    Piece(:stone, pale_stone, vec2(x, -17.6), vec2(17, 6), taper: 0),
    Piece(:brick, 0xb86048, vec2(x, -18.3), vec2(12.6, 4.4), taper: 0),
    Piece(:clock, white_paint, vec2(x, -18.5), vec2(3.2, 3.2)),
    Piece(:stone, pale_stone, vec2(x - 6.5, 0), vec2(1.1, 17.7)),
    Piece(:stone, pale_stone, vec2(x + 6.5, 0), vec2(1.1, 17.7)),
    Piece(:stone, pale_stone, vec2(x, 0), vec2(6, 8.4)).arched(),
    Piece(:glass, 0x3d5a50, vec2(x, -1), vec2(4.2, 6.5)).arched(),
    Piece(:boards, gray_stone, vec2(x, 0.3), vec2(10, 1.5), taper: 0.7),
  ]

  pieces + windows(vec2(x, -10.3), 3, 3.6, vec2(2.3, 5.4), is_arched: true)
}

fn cupola(foot: Vec2) -> List<Piece> {
  [
    Piece(:stone, 0x5f9c8a, foot - vec2(0, 7), vec2(0.4, 4), taper: 0),
    Piece(:stone, 0x5f9c8a, foot - vec2(0, 5), vec2(4.2, 2.9)).arched(),
    Piece(:boards, white_paint, foot, vec2(4.2, 5.2)),
    Piece(:stone, 0x2a2330, foot - vec2(0, 1.8), vec2(1.9, 2.8)).arched(),
    Piece(:stone, 0xd9a441, foot - vec2(0, 2.4), vec2(1.1, 1.3)).arched(),
    Piece(:stone, white_paint, foot - vec2(0, 5), vec2(5.2, 0.45)),
  ]
}

fn chapel(x: F32) -> List<Piece> {
  tower = x + 11
  var pieces: List<Piece> = [
    Piece(:slate, blue_slate, vec2(x, -8.8), vec2(25.4, 6.2), taper: 0.88),
    Piece(:boards, white_paint, vec2(x, 0), vec2(24, 9)),
    Piece(:boards, white_paint, vec2(tower, 0), vec2(6.4, 20)),
    Piece(:slate, blue_slate, vec2(tower, -19.8), vec2(7.4, 13), taper: 0),
    Piece(:boards, 0x3a3140, vec2(tower, -14.6), vec2(2.4, 4)).arched(),
    Piece(:boards, 0x8a3730, vec2(tower, 0), vec2(3, 5.4)).arched(),
  ]

  pieces + windows(vec2(x + 2, -2.3), 3, 3.5, vec2(1.9, 5.2), is_arched: true)
}

// A stone ledge, with the shadow that it casts.
fn cornice(foot: Vec2, width: F32) -> List<Piece> {
  [
    Piece { ..Piece(:stone, 0x000000, foot + vec2(0, 0.6), vec2(width, 0.7)), opacity: 0.3 },
    Piece(:stone, pale_stone, foot, vec2(width + 1.2, 0.9)),
  ]
}

// A row of windows on their sills, centered on `foot`.
fn windows(
  foot: Vec2,
  count: Size,
  spacing: F32,
  size: Vec2,
  is_arched: Bool = false,
) -> List<Piece> {
  var pieces = List<Piece>()
  for k in 0..count {
    at = foot + vec2((F32(k) - F32(count - 1) / 2) * spacing, 0)
    pieces.push(Piece { ..Piece(:glass, white_paint, at, size), is_arched })
    pieces.push(Piece(:stone, pale_stone, at + vec2(0, 0.35), vec2(size.x + 0.5, 0.4)))
  }

  pieces
}
