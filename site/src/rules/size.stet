// Whether a box goes into a space.

pub const longest_side = 3000

// Sides are in millimeters.
pub type Side = Int where 1 <= it <= longest_side

pub data Cuboid { width: Side, height: Side, depth: Side }

// A box fits if it goes in on any of its faces, turned either way. It isn't tilted.
pub spec fn fits_somehow(box: Cuboid, space: Cuboid) -> Bool {
  any turned: Cuboid {
    is_same_box(turned, box)
      and turned.width <= space.width
      and turned.height <= space.height
      and turned.depth <= space.depth
  }
}

spec fn is_same_box(turned: Cuboid, box: Cuboid) -> Bool {
  (a, b, c) = (box.width, box.height, box.depth)
  sides = (turned.width, turned.height, turned.depth)
  sides == (a, b, c)
    or sides == (a, c, b)
    or sides == (b, a, c)
    or sides == (b, c, a)
    or sides == (c, a, b)
    or sides == (c, b, a)
}

// The box as it has to be turned to go in, or none if there's no way.
pub fn Cuboid.turned_to_fit(self, space: Cuboid) -> Cuboid? {
  claim (result is not none) == fits_somehow(self, space)
  claim if result is some(turned) {
    is_same_box(turned, self)
      and turned.width <= space.width
      and turned.height <= space.height
      and turned.depth <= space.depth
  }

  @orientations().first_where(turned => turned.is_within(space))
}

fn Cuboid.is_within(self, space: Cuboid) -> Bool {
  @width <= space.width and @height <= space.height and @depth <= space.depth
}

fn Cuboid.orientations(self) -> [Cuboid; 6] {
  [
    self,
    Cuboid { width: @depth, height: @height, depth: @width },
    Cuboid { width: @width, height: @depth, depth: @height },
    Cuboid { width: @height, height: @depth, depth: @width },
    Cuboid { width: @height, height: @width, depth: @depth },
    Cuboid { width: @depth, height: @width, depth: @height },
  ]
}

pub fn centimeters(width: Int, height: Int, depth: Int) -> Cuboid {
  Cuboid { width: width * 10, height: height * 10, depth: depth * 10 }
}
