import random
import ./generators { any_element, any_room, between }
import ./house { Position }
import ./samples { small_house, wall_warning }
import ./slow_models { ends }

test "a heater may be exactly a patch from any wall without a warning, and no nearer" {
  // The strip reaches 15 cm along the house, each way. The mounts are above the eaves.
  (across, along) = each((0.3, 3.0), (3.7, 3.0), (2.0, 0.45), (2.0, 5.55))
  var given = small_house()
  given.mounts[1].at = Position { across, along, up: 2.1 }
  expect line(for_house(House { ..given, patch_size: 0.3 })) == ""
  expect line(for_house(House { ..given, patch_size: 0.30000001 })) == wall_warning("back")
  expect line(for_house(House { ..given, protected: [] })) == ""
}

test "the warning names the first mount at which any part of a heater may be near a wall" (
  seed: u32,
) {
  var rng = random.new(seed)
  room = any_room(edit rng)
  var drawn = House { ..small_house(), room, patch_size: between(edit rng, 0.1, 1.0) }
  drawn.heaters[1].length = between(edit rng, 0.0, 2.0)
  var near_wall = List<Text>()
  for edit mount in drawn.mounts {
    (at, aim) = (any_element(edit rng, room).at, any_element(edit rng, room).at)
    mount.at = Position { across: at.x, along: at.y, up: at.z }
    mount.aim = Position { across: aim.x, along: aim.y, up: aim.z }
    mount.heaters.clear()
    for heater in drawn.heaters {
      if rng.below(3) == 0 { continue }
      mount.heaters.push(heater.name)
      (start, end) = ends(mount, heater)
      for step in 0..=10 {
        point = start.toward(end, F64(step) / 10.0)
        gaps = [point.x, point.y, room.width - point.x, room.length - point.y]
        if gaps.any(gap => gap < drawn.patch_size - 1e-9) { near_wall.push(mount.name) }
      }
    }
  }

  expect line(for_house(drawn)) == (near_wall.first().map(name => wall_warning(name)) else "")
}
