test "a tall box is laid down to fit a low locker" {
  expect centimeters(30, 60, 8).turned_to_fit(centimeters(38, 8, 64)) == centimeters(30, 8, 60)
}

test "a box of exactly the locker's size fits, and a millimeter more doesn't" {
  space = centimeters(38, 19, 64)
  expect centimeters(64, 38, 19).turned_to_fit(space) == space
  expect Cuboid { width: 640, height: 381, depth: 190 }.turned_to_fit(space) is none
}

test "a small volume isn't enough" {
  expect centimeters(70, 2, 2).turned_to_fit(centimeters(38, 41, 64)) is none
}

test "a box fits just when its sorted sides do" (box: Cuboid, space: Cuboid) {
  sides = [box.width, box.height, box.depth].sorted()
  room = [space.width, space.height, space.depth].sorted()
  fits = sides[0] <= room[0] and sides[1] <= room[1] and sides[2] <= room[2]
  expect (box.turned_to_fit(space) is not none) == fits
}
