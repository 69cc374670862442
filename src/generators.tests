// Random rooms, surfaces, studies and nights that the tests of several modules share.
import random
import ./exposure { Exposure }
import ./geometry { Element, Vec }
import ./guests { Guests }
import ./house { Heater, House, Mount, Position }
import ./quarter { Quarter }
import ./readings { Reading, Readings }
import ./room { Reflectances, Room }
import ./rows { Heat, lanes, row_of }
import ./samples { small_house }
import ./slow_models { score }
import ./study { Fitting, Layout, Study }
import ./surface { Site, Span, Surface }
import ./units { Flux }

pub fn between(edit rng: random.Rng, low: F64, high: F64) -> F64 {
  low + (high - low) * rng.float()
}

// One in four has a flat ceiling.
pub fn any_room(edit rng: random.Rng) -> Room {
  wall_height = between(edit rng, 1.0, 4.0)
  rise = if rng.below(4) == 0 { 0.0 } else { between(edit rng, 0.0, 4.0) }
  Room {
    width: between(edit rng, 2.0, 9.0),
    length: between(edit rng, 2.0, 14.0),
    wall_height,
    ridge_height: wall_height + rise,
    reflectance: Reflectances {
      floor: between(edit rng, 0.0, 0.95),
      walls: between(edit rng, 0.0, 0.95),
      roof: between(edit rng, 0.0, 0.95),
    },
  }
}

// Returns an element that's at least 5 cm inside the room, and faces any way.
pub fn any_element(edit rng: random.Rng, room: Room) -> Element {
  loop {
    at = Vec(room.width * rng.float(), room.length * rng.float(), room.ridge_height * rng.float())
    normal = Vec(rng.float() - 0.5, rng.float() - 0.5, rng.float() - 0.5).unit()
    if room.clearance(at) >= 0.05 { return Element { at, normal } }
  }
}

// Returns part of a length. Half are at one end of it, or a little short of one.
fn any_span(edit rng: random.Rng, whole: F64) -> Span {
  size = between(edit rng, 0.002, 0.7)
  gap = if rng.below(2) == 0 { 0.0 } else { between(edit rng, -9.0, -1.3).exp() }
  anywhere = between(edit rng, 0.0, whole - size)
  start = [gap, whole - gap - size, anywhere, anywhere][rng.below(4)]
  (start, min(start + size, whole))
}

// Returns a small surface, which is often at an edge of the room, or nearly.
pub fn any_surface(edit rng: random.Rng, room: Room, on: Site) -> Surface {
  loop {
    var surface = Surface { name: on.name, on, limit: 1 }
    height = if rng.below(2) == 0 { room.wall_height } else { room.ridge_height }
    if on.has_across { surface.across = any_span(edit rng, room.width) }
    if on.has_along { surface.along = any_span(edit rng, room.length) }
    if on.has_up { surface.up = any_span(edit rng, height) }
    if surface.fault(room) is none { return surface }
  }
}

// Returns random heat for each of the quarter's patches that `is_lit`. A patch that's cut in two
// has none in a pattern that's odd across the cut.
pub fn any_pattern(
  edit rng: random.Rng,
  quarter: Quarter,
  pattern: Int,
  is_lit: fn(Int) -> Bool,
) -> List<Heat> {
  List.filled_by(quarter.patches.size, i => {
    has_heat = is_lit(i) and Int(quarter.patches[i].cut) & pattern == 0
    row_of(0, lanes, _ => if has_heat { rng.float() - 0.5 } else { 0.0 })
  })
}

fn numbers(edit rng: random.Rng, rows: Size, columns: Size, below: Int) -> List<List<Int>> {
  List.filled_by(rows, _ => List.filled_by(columns, _ => Int(rng.below(below))))
}

// Returns a study whose heat is made up, and has no clashes. A small `scale` gives many ties.
pub fn any_study(edit rng: random.Rng, mount_count: Size, scale: Int) -> Study {
  var house = small_house(), fittings = List<Fitting>()
  house.heaters = [("a", 0.0), ("b", 0.5), ("c", 1.0)].map(((name, length)) => {
    Heater { name, watts: 100 * (1 + rng.below(5)), radiant_share: 1.0, length }
  })

  house.supply_watts = 1 + rng.below(1500)
  house.sleeping.target = Flux.units(1 + rng.below(2 * scale))
  for edit surface in house.protected { surface.limit = Flux.units(1 + rng.below(5 * scale)) }

  house.mounts.clear()
  for mount in 0..mount_count {
    var heaters = List<Text>()
    for heater in 0..3 {
      if rng.below(3) == 0 { continue }
      heaters.push(house.heaters[heater].name)
      fittings.push(Fitting { mount, heater })
    }

    at = Position {
      across: 1.0 + 0.1 * F64(mount % 20),
      along: 2.0,
      up: 1.0 + 0.1 * F64(mount / 20),
    }

    house.mounts.push(Mount { name: "m{mount}", at, heaters })
  }

  patches = if rng.below(2) == 0 { 2 } else { 37 }
  floors = numbers(edit rng, fittings.size, patches, scale)
  exposures = List.filled_by(2, _ => {
    readings =
      numbers(edit rng, fittings.size, 3, scale).map(row => Readings.of(row.map(n => Reading(n))))
    Exposure { gauge_count: 3, readings, means: List.filled(fittings.size, 0) }
  })

  Study { house, fittings, floors, sleeping: List.filled_by(patches, i => i), exposures }
}

// Returns the same study, with nothing protected.
pub fn unprotected(study: Study) -> Study {
  Study { ..study, house: House { ..study.house, protected: [] }, exposures: [] }
}

// Moves the mounts close together, and turns some. They're on a grid, so that many heaters touch,
// or are exactly 5 cm apart.
pub fn crowd(edit rng: random.Rng, edit mounts: [Mount]) {
  for edit mount in mounts {
    mount.at = Position {
      across: 1.5 + 0.05 * F64(rng.below(2)),
      along: 2.0 + 0.05 * F64(rng.below(2)) + 0.25 * F64(rng.below(6)),
      up: 2.0 + 0.025 * F64(rng.below(3)),
    }

    anywhere = Position { across: 4.0 * rng.float(), along: 6.0 * rng.float(), up: 0.0 }
    mount.aim = match rng.below(4) {
      0 => anywhere
      1 => Position { ..anywhere, across: mount.at.across }
      else => none
    }
  }
}

// Returns a layout that fills most of a made-up study's mounts, and gives the study a supply for
// it. It may be over a limit.
pub fn any_layout(edit rng: random.Rng, edit study: Study) -> Layout {
  var layout = Layout()
  for mount in 0..study.house.mounts.size {
    allowed = List
      .filled_by(study.fittings.size, f => Size(f))
      .filter(f => study.fittings[f].mount == mount)
    if rng.choice(allowed) is some(f) { layout.push(f) }
  }

  study.house.supply_watts = max(score(study, layout).0, 1)
  layout
}

// Returns guests on some of a made-up study's patches. Their target is often above the house's.
pub fn any_guests(edit rng: random.Rng, study: Study, scale: Int) -> Guests {
  var patches = copy study.sleeping
  rng.shuffle(edit patches)
  patches.truncate(1 + rng.below(patches.size))
  Guests {
    patches,
    target: Flux.units(1 + rng.below(min(4 * scale, 60_000))),
    keep_percent: [1, 50, 90, 100, 1 + rng.below(100), 1 + rng.below(100)][rng.below(6)],
  }
}

// Returns the guests of a night on which a made-up study's house is full.
pub fn full_house(study: Study) -> Guests {
  Guests { patches: study.sleeping, target: study.house.sleeping.target, keep_percent: 100 }
}

// Returns some of a layout's heaters, which are safe together.
pub fn any_safe_part(edit rng: random.Rng, study: Study, layout: [Size]) -> Layout {
  var part = Layout()
  for f in layout {
    if rng.below(3) == 0 and score(study, part + [f]).2 <= 1.0 { part.push(f) }
  }

  part
}
