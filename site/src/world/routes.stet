// The routes that ships take through the strait. The numbered watches are dealt from these, so
// changing one changes the watches behind links that have been handed out.
import ../rules/geometry { Point }

pub fn through(points: [(Int, Int)]) -> List<Point> { points.map(((x, y)) => Point { x, y }) }

pub const eastbound = through([(0, 7000), (9000, 6000), (18000, 6500)])
pub const westbound = through([(18000, 4800), (9000, 4300), (0, 5300)])
pub const to_kettle = through([(6200, 1600), (5600, 9500)])
pub const to_dunlin = through([(12500, 1600), (15400, 9600)])
pub const to_marram = to_dunlin.reversed()

// This leaves from another berth, so that a ferry that's running late isn't met head on.
pub const to_ansel = through([(4500, 9400), (6200, 1600)])

// Tows keep to the outer side of their lane.
pub const slow_eastbound = through([(0, 7200), (9000, 6200), (18000, 6700)])
pub const slow_westbound = through([(18000, 4600), (9000, 4100), (0, 5100)])

// No route doubles back, since nobody could predict which way a ship would turn to do that.
pub const south_grounds = through([(9700, 7900), (11000, 8900), (13600, 8900)])
pub const west_grounds = through([(4600, 8900), (2500, 8400), (0, 8700)])

// A numbered watch's trawlers each take one of these.
pub const trawling: List<List<Point>> = [
  west_grounds,
  through([(12500, 1600), (10900, 3900), (9300, 7100), (7400, 7600), (5600, 9500)]),
  through([(15400, 9600), (15200, 7600), (13400, 3600), (12500, 1600)]),
  through([(6200, 1600), (7700, 3300), (6900, 7400), (4500, 9400)]),
]
