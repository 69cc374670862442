// Fixed rooms, houses and messages that the tests of several modules share.
import ./geometry { Line, Quad, Vec }
import ./house { Heater, House, Mount, Night, Position, Proposal }
import ./house_file
import ./room { Reflectances, Room }
import ./surface { Span, Surface }
import ./units { Limit }

// Each slope of its roof is 5 m from eave to ridge.
pub const hall = Room {
  width: 8.0,
  length: 12.0,
  wall_height: 2.0,
  ridge_height: 5.0,
  reflectance: Reflectances { floor: 0.2, walls: 0.3, roof: 0.4 },
}

// Returns the line of a heater that has no length.
pub fn lamp_at(centre: Vec) -> Line { Line { centre, direction: Vec(0.0, 1.0, 0.0), reach: 0.0 } }

pub const large_patch_warning =
  "The patches are too large to trust these figures. Try a smaller patch_size.\n"

pub fn wall_warning(mount: Str) -> Text {
  "Mount \"{mount}\" is too near a wall to trust the peaks. Try a smaller patch_size.\n"
}

pub fn changed(file: Str, before: Str, after: Str) -> Text {
  require file.count(before) == 1

  file.replace(before, after)
}

const small_bytes: [u8] = embed "../test/small.json"

pub fn small_file() -> Text { small_bytes.utf8_lossy() }

pub fn small_house() -> House {
  house_file.parse(small_bytes) catch e { panic("{e.message}") }
}

// Returns the small house's file with one change.
pub fn small_file_with(before: Str, after: Str) -> Text { changed(small_file(), before, after) }

// Returns the small house's file with one layout of the committee's own.
pub fn small_file_proposing(heaters: Str) -> Text {
  small_file_with(
    `"protected"`,
    `"layouts": [{"name": "Ours", "heaters": {` + heaters + `}}], "protected"`,
  )
}

const nights_bytes: [u8] = embed "../examples/nights.json"

pub fn nights_file() -> Text { nights_bytes.utf8_lossy() }

// Returns a house with five mounts, and four kinds of night.
pub fn nights_house() -> House {
  house_file.parse(nights_bytes) catch e { panic("{e.message}") }
}

// Returns the small house with other mounts, two lengths of strip, and a need for more heat.
pub fn house_with(take mounts: List<Mount>) -> House {
  var small = House { ..small_house(), mounts }
  small.heaters[1] = Heater { name: "short", watts: 500, radiant_share: 0.7, length: 0.6 }
  small.heaters.push(Heater { name: "long", watts: 900, radiant_share: 0.7, length: 1.4 })
  small.sleeping.target = 40
  small.protected.truncate(1)
  small.protected[0].limit = 60
  small
}

pub fn overhead(name: Str, along: F64, take heaters: List<Text>) -> Mount {
  Mount { name, at: Position { across: 1.5, along, up: 2.5 }, heaters }
}

// Returns a house with one lamp, which hangs just below the eaves.
pub fn eave_house(across: F64, along: F64, patch_size: F64) -> House {
  eave = Mount { name: "eave", at: Position { across, along, up: 1.9 }, heaters: ["lamp"] }
  House { ..nights_house(), patch_size, mounts: [eave], nights: [] }
}

// Returns a house with two layouts of its own, which are both over a limit.
pub fn too_hot_house() -> House {
  var given = nights_house()
  given.protected[0].limit = 45
  given.nights = [
    Night { name: "Tangihanga", count: 20, areas: ["left", "right"] },
    Night { name: "Wānanga", count: 40, areas: ["left"], keep_percent: 80 },
  ]

  three: Map<Text, Text> =
    Map.of_pairs([("left front", "strip"), ("left back", "strip"), ("right back", "strip")])
  given.layouts = [
    Proposal { name: "What we have", heaters: three },
    Proposal { name: "One strip", heaters: Map.of_pairs([("right back", "strip")]) },
  ]

  given
}

// Returns a house whose own layout has two strips on the left, each of which is safe only alone.
pub fn either_strip_house() -> House {
  var given = too_hot_house()
  given.protected[0].limit = 10
  given.layouts.truncate(1)
  given.nights[1].keep_percent = 10
  given
}

pub fn whole_roof(limit: Limit) -> Surface { Surface { name: "Kōwhaiwhai", on: :roof, limit } }

pub fn block(name: Str, across: Span, along: Span, up: Span) -> Surface {
  Surface { name, on: :block, across, along, up, limit: 200 }
}

pub fn quads_of(surface: Surface, room: Room) -> List<Quad> {
  surface.faces(room).map(face => face.quad)
}
