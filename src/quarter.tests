import random
import ./generators { any_room, between }
import ./samples { hall }

fn expect_same_patches(room: Room, side: F64) {
  quarter = Quarter(room, side)
  var area = 0.0
  for patch in room.patches(side) {
    centre = patch.quad.centre()
    (image, index) = quarter.locate(centre)
    piece = quarter.patches[index]
    mirrored = quarter.mirror(piece.centre, image)
    expect mirrored.at.distance(centre.at) < 1e-9 and mirrored.normal.distance(centre.normal) < 1e-9
    expect piece.reflectance == F32(patch.reflectance)
    expect (piece.quad.area() * F64(1 << piece.cut.count_ones())).is_near(patch.quad.area(), 1e-9)
    area += patch.quad.area()
  }

  expect (4.0 * quarter.patches.sum(piece => piece.quad.area())).is_near(area, 1e-6)
}

test "the quarter's images are the room's patches" (seed: u32) {
  var rng = random.new(seed)
  room = any_room(edit rng)
  expect_same_patches(room, between(edit rng, 0.7, 10.0))
}

test "the quarter's images are the room's patches under the steepest roof" {
  expect_same_patches(Room { ..hall, width: 1.0, wall_height: 1.0, ridge_height: 100.0 }, 7.0)
}

test "mixing twice gives four times the values" {
  mixed = mix([[F32(1); lanes], [F32(2); lanes], [F32(4); lanes], [F32(8); lanes]])
  expect mixed.map(row => row[0]) == [15.0, -5.0, -9.0, 3.0]
  expect mix(mixed).map(row => row[15]) == [4.0, 8.0, 16.0, 32.0]
}
