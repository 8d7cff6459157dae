// The street corners of Otterwick, a made-up town. Each is named as on a paper map, by its column
// and row, and is so many meters east and south of the plan's top left corner.

pub const plan_width = 2000
pub const plan_height = 1540

pub table Corner | x: Int | y: Int {
  a1             | 130    | 150
  b1             | 370    | 120
  c1             | 630    | 110
  d1             | 890    | 130
  e1             | 1160   | 140
  f1             | 1400   | 120
  g1             | 1650   | 130
  h1             | 1880   | 170
  a2             | 110    | 390
  b2             | 360    | 370
  c2             | 640    | 350
  d2             | 900    | 360
  e2             | 1160   | 370
  f2             | 1410   | 360
  g2             | 1660   | 380
  h2             | 1890   | 410
  a3             | 100    | 650
  b3             | 350    | 630
  c3             | 610    | 610
  d3             | 860    | 620
  e3             | 1120   | 630
  f3             | 1380   | 620
  g3             | 1640   | 630
  h3             | 1900   | 660
  a4             | 120    | 900
  b4             | 360    | 890
  c4             | 620    | 870
  d4             | 890    | 870
  e4             | 1160   | 860
  f4             | 1400   | 870
  g4             | 1660   | 880
  h4             | 1890   | 900
  a5             | 150    | 1150
  b5             | 390    | 1140
  c5             | 690    | 1120
  d5             | 980    | 1130
  e5             | 1250   | 1100
  f5             | 1460   | 1120
  g5             | 1680   | 1130
  h5             | 1890   | 1140
  a6             | 180    | 1390
  b6             | 440    | 1380
  c6             | 730    | 1370
  d6             | 1010   | 1380
  e6             | 1280   | 1360
  f6             | 1500   | 1380
  h6             | 1870   | 1380
}

// As the crow flies, to the nearest ten meters.
pub fn Corner.meters_to(self, other: Corner) -> Int {
  meters = @distance_from(F64(other.x), F64(other.y))
  10 * ((meters / 10.0).round().to_int() else panic("a distance is a finite number"))
}

pub fn nearest_corner(x: F64, y: F64) -> Corner {
  Corner.all.min_by(corner => corner.distance_from(x, y)) else panic("the town has corners")
}

fn Corner.distance_from(self, x: F64, y: F64) -> F64 { (F64(@x) - x).hypot(F64(@y) - y) }

expect Corner.b5.meters_to(:b4) == 250
expect nearest_corner(400.0, 1100.0) == :b5 and nearest_corner(-900.0, -900.0) == :a1
