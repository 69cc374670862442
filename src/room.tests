import random
import ./generators { any_room }
import ./samples { hall }

test "the patches cover the floor, the walls and the roof, each with its own reflectance" {
  patches = hall.patches(each(0.3, 1.0, 20.0))
  for (reflectance, area) in [(0.2, 96.0), (0.3, 48.0 + 56.0), (0.4, 120.0)] {
    covered = patches.filter(patch => patch.reflectance == reflectance)
    expect covered.sum(patch => patch.quad.area()).is_near(area, 1e-9)
  }
}

test "every patch is small enough, lies on a face and looks inward" (seed: u32) {
  var rng = random.new(seed)
  room = any_room(edit rng)
  patches = room.patches(1.5)
  expect patches.size == room.patch_count(1.5)
  for patch in patches {
    (wide, high) = patch.quad.extent()
    centre = patch.quad.centre()
    expect max(wide, high) < 1.500001
    expect room.clearance(centre.at).abs() < 1e-9
    expect room.clearance(centre.at.plus(centre.normal.times(0.01))) > 0.009
  }
}

expect hall.roof_height(0.0) == 2.0 and hall.roof_height(4.0) == 5.0
expect hall.roof_height(6.0) == 3.5
expect hall.clearance(Vec(4.0, 6.0, 4.0)).is_near(0.8, 1e-9)
expect hall.clearance(Vec(1.0, 6.0, 4.0)) < 0.0
