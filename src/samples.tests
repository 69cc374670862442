// Fixed rooms, houses and messages that the tests of several modules share.
import ./geometry { Line, Vec }
import ./house { House, Mount }
import ./room { Reflectances, Room }

// Each slope of its roof is 5 m from eave to ridge.
pub const hall = Room {
  width: 8.0,
  length: 12.0,
  wall_height: 2.0,
  ridge_height: 5.0,
  reflectance: Reflectances { floor: 0.2, walls: 0.3, roof: 0.4 },
}

// Returns the line of a heater that has no length.
pub fn lamp_at(centre: Vec) -> Line { Line { centre, direction: Vec(0.0, 1.0, 0.0), reach: 0.0 } }

pub const patch_warning =
  "The patches are too large to trust these figures. Try a smaller patch_size.\n"

pub fn wall_warning(mount: Str) -> Text {
  "Mount \"{mount}\" is too near a wall to trust the peaks. Try a smaller patch_size.\n"
}

const small_bytes: [u8] = embed "../test/small.json"

pub fn small_file() -> Text { small_bytes.utf8_lossy() }

pub fn small_house() -> House {
  house.parse(small_bytes) catch e { panic("{e.message}") }
}

// Returns the small house's file with one change.
pub fn small_file_with(before: Str, after: Str) -> Text {
  require small_file().count(before) == 1

  small_file().replace(before, after)
}

// Returns the small house's file with one layout of the committee's own.
pub fn small_file_proposing(heaters: Str) -> Text {
  small_file_with(
    `"protected"`,
    `"layouts": [{"name": "Ours", "heaters": {` + heaters + `}}], "protected"`,
  )
}

const nights_bytes: [u8] = embed "../examples/nights.json"

// Returns a house with five mounts, and four kinds of night.
pub fn nights_house() -> House {
  house.parse(nights_bytes) catch e { panic("{e.message}") }
}

// Returns that house's file with one change.
pub fn nights_file_with(before: Str, after: Str) -> Text {
  require nights_bytes.utf8_lossy().count(before) == 1

  nights_bytes.utf8_lossy().replace(before, after)
}
