// Inputs and helpers that the tests of several modules share.
import math
import random
import ./geometry { Element, Line, Vec }
import ./house { Guests, Heater, House, Mount, Position }
import ./readings { Reading, Readings }
import ./study { Exposure, Fitting, Layout, Study }
import ./units { Flux }
import ./plain
import ./quarter { Quarter }
import ./room { Patch, Reflectances, Room }
import ./rows { Heat, lanes, row_of }
import ./scene { Source }
import ./surface { Site, Span, Surface }

// Each slope of its roof is 5 m from eave to ridge.
pub const hall = Room {
  width: 8.0,
  length: 12.0,
  wall_height: 2.0,
  ridge_height: 5.0,
  reflectance: Reflectances { floor: 0.2, walls: 0.3, roof: 0.4 },
}

pub fn between(edit rng: random.Rng, low: F64, high: F64) -> F64 {
  low + (high - low) * rng.float()
}

// Returns the line of a heater that has no length.
pub fn lamp_at(centre: Vec) -> Line { Line { centre, direction: Vec(0.0, 1.0, 0.0), reach: 0.0 } }

// One in four has a flat ceiling.
pub fn any_room(edit rng: random.Rng) -> Room {
  wall_height = between(edit rng, 1.0, 4.0)
  rise = if rng.below(4) == 0 { 0.0 } else { between(edit rng, 0.0, 4.0) }
  Room {
    width: between(edit rng, 2.0, 9.0),
    length: between(edit rng, 2.0, 14.0),
    wall_height,
    ridge_height: wall_height + rise,
    reflectance: Reflectances {
      floor: between(edit rng, 0.0, 0.95),
      walls: between(edit rng, 0.0, 0.95),
      roof: between(edit rng, 0.0, 0.95),
    },
  }
}

// Returns an element that's at least 5 cm inside the room, and faces any way.
pub fn any_element(edit rng: random.Rng, room: Room) -> Element {
  loop {
    at = Vec(room.width * rng.float(), room.length * rng.float(), room.ridge_height * rng.float())
    normal = Vec(rng.float() - 0.5, rng.float() - 0.5, rng.float() - 0.5).unit()
    if room.clearance(at) >= 0.05 { return Element { at, normal } }
  }
}

// Returns part of a length. Half are at one end of it, or a little short of one.
fn any_span(edit rng: random.Rng, whole: F64) -> Span {
  size = between(edit rng, 0.002, 0.7)
  gap = if rng.below(2) == 0 { 0.0 } else { between(edit rng, -9.0, -1.3).exp() }
  anywhere = between(edit rng, 0.0, whole - size)
  start = [gap, whole - gap - size, anywhere, anywhere][rng.below(4)]
  (start, min(start + size, whole))
}

// Returns a small surface, which is often at an edge of the room, or nearly.
pub fn any_surface(edit rng: random.Rng, room: Room, on: Site) -> Surface {
  loop {
    var surface = Surface { name: on.name, on, limit: 1 }
    height = if rng.below(2) == 0 { room.wall_height } else { room.ridge_height }
    if on.has_across { surface.across = any_span(edit rng, room.width) }
    if on.has_along { surface.along = any_span(edit rng, room.length) }
    if on.has_up { surface.up = any_span(edit rng, height) }
    if surface.fault(room) is none { return surface }
  }
}

pub const patch_warning =
  "The patches are too large to trust these figures. Try a smaller patch_size.\n"

pub fn wall_warning(mount: Str) -> Text {
  "Mount \"{mount}\" is too near a wall to trust the peaks. Try a smaller patch_size.\n"
}

const small_bytes: [u8] = embed "../test/small.json"

pub fn small_file() -> Text { small_bytes.utf8_lossy() }

pub fn small_house() -> House {
  house.parse(small_bytes) catch e { panic("{e.message}") }
}

// Returns the small house's file with one change.
pub fn small_file_with(before: Str, after: Str) -> Text {
  require small_file().count(before) == 1

  small_file().replace(before, after)
}

const nights_bytes: [u8] = embed "../examples/nights.json"

// Returns a house with five mounts, and four kinds of night.
pub fn nights_house() -> House {
  house.parse(nights_bytes) catch e { panic("{e.message}") }
}

// Returns that house's file with one change.
pub fn nights_file_with(before: Str, after: Str) -> Text {
  require nights_bytes.utf8_lossy().count(before) == 1

  nights_bytes.utf8_lossy().replace(before, after)
}

// Returns the direct heat at one point, in W/m² for each radiant watt, by the inverse-square law.
pub fn direct_heat(source: Source, point: Element) -> F64 {
  total = source.emitters.sum(emitter => {
    ray = point.at.minus(emitter.at)
    cosines = max(ray.unit().dot(emitter.normal), 0.0) * max(-ray.unit().dot(point.normal), 0.0)
    cosines / (math.pi * ray.dot(ray))
  })

  total / F64(source.emitters.size)
}

// Returns the small house's file with one layout of the committee's own.
pub fn small_file_proposing(heaters: Str) -> Text {
  small_file_with(
    `"protected"`,
    `"layouts": [{"name": "Ours", "heaters": {` + heaters + `}}], "protected"`,
  )
}

// Returns random heat for each of the quarter's patches that `is_lit`. A patch that's cut in two
// has none in a pattern that's odd across the cut.
pub fn any_pattern(
  edit rng: random.Rng,
  quarter: Quarter,
  pattern: Int,
  is_lit: fn(Int) -> Bool,
) -> List<Heat> {
  List.filled_by(quarter.patches.size, i => {
    has_heat = is_lit(i) and Int(quarter.patches[i].cut) & pattern == 0
    row_of(0, lanes, _ => if has_heat { rng.float() - 0.5 } else { 0.0 })
  })
}

// Checks what a pattern's reflection brings to an element, against the plain sum over every patch
// of the whole room.
pub fn expect_plain_reflection(
  quarter: Quarter,
  patches: [Patch],
  pattern: Int,
  heat: [Heat],
  at: Element,
  arriving: Heat,
) {
  var expected = [0.0; lanes]
  for patch in patches {
    (image, index) = quarter.locate(patch.quad.centre())
    sign = if u8(image & pattern).count_ones() == 1 { -1.0 } else { 1.0 }
    share = sign * patch.reflectance * plain.view_factor(at, patch.quad)
    for k in 0..lanes { expected[k] += share * F64(heat[index][k]) }
  }

  for k in 0..lanes { expect F64(arriving[k]).is_near(expected[k], 3e-6) }
}

fn numbers(edit rng: random.Rng, rows: Size, columns: Size, below: Int) -> List<List<Int>> {
  List.filled_by(rows, _ => List.filled_by(columns, _ => Int(rng.below(below))))
}

// Returns a study whose heat is made up, and has no clashes. A small `scale` gives many ties.
pub fn any_study(edit rng: random.Rng, mount_count: Size, scale: Int) -> Study {
  var house = small_house(), fittings = List<Fitting>()
  house.heaters = [("a", 0.0), ("b", 0.5), ("c", 1.0)].map(((name, length)) => {
    Heater { name, watts: 100 * (1 + rng.below(5)), radiant_share: 1.0, length }
  })

  house.supply_watts = 1 + rng.below(1500)
  house.sleeping.target = Flux.units(1 + rng.below(2 * scale))
  for edit surface in house.protected { surface.limit = Flux.units(1 + rng.below(5 * scale)) }

  house.mounts.clear()
  for mount in 0..mount_count {
    var heaters = List<Text>()
    for heater in 0..3 {
      if rng.below(3) == 0 { continue }
      heaters.push(house.heaters[heater].name)
      fittings.push(Fitting { mount, heater })
    }

    at = Position {
      across: 1.0 + 0.1 * F64(mount % 20),
      along: 2.0,
      up: 1.0 + 0.1 * F64(mount / 20),
    }

    house.mounts.push(Mount { name: "m{mount}", at, heaters })
  }

  patches = if rng.below(2) == 0 { 2 } else { 37 }
  floors = numbers(edit rng, fittings.size, patches, scale)
  exposures = List.filled_by(2, _ => {
    readings =
      numbers(edit rng, fittings.size, 3, scale).map(row => Readings.of(row.map(n => Reading(n))))
    Exposure { gauge_count: 3, readings, means: [] }
  })

  Study { house, fittings, floors, sleeping: List.filled_by(patches, i => i), exposures }
}

// Returns the same study, with nothing protected.
pub fn unprotected(study: Study) -> Study {
  Study { ..study, house: House { ..study.house, protected: [] }, exposures: [] }
}

// Moves the mounts close together, and turns some. They're on a grid, so that many heaters touch,
// or are exactly 5 cm apart.
pub fn crowd(edit rng: random.Rng, edit mounts: [Mount]) {
  for edit mount in mounts {
    mount.at = Position {
      across: 1.5 + 0.05 * F64(rng.below(2)),
      along: 2.0 + 0.05 * F64(rng.below(2)) + 0.25 * F64(rng.below(6)),
      up: 2.0 + 0.025 * F64(rng.below(3)),
    }

    anywhere = Position { across: 4.0 * rng.float(), along: 6.0 * rng.float(), up: 0.0 }
    mount.aim = match rng.below(4) {
      0 => anywhere
      1 => Position { ..anywhere, across: mount.at.across }
      else => none
    }
  }
}

// Returns a heater's ends. It lies level and square to its aim, or else along the house.
pub fn ends(mount: Mount, heater: Heater) -> (Vec, Vec) {
  aim = mount.aim else mount.at
  bearing = (aim.along - mount.at.along).atan2(aim.across - mount.at.across)
  half = Vec(-bearing.sin(), bearing.cos(), 0.0).times(heater.length / 2.0)
  (mount.at.vec().minus(half), mount.at.vec().plus(half))
}

fn gap_to(point: Vec, line: (Vec, Vec)) -> F64 {
  (start, end) = line
  way = end.minus(start)
  if point.minus(start).dot(way) <= 0.0 { return point.distance(start) }
  if point.minus(end).dot(way) >= 0.0 { return point.distance(end) }
  point.minus(start).cross(way).length() / way.length()
}

// Returns whether, seen from above, one line's ends are plainly on opposite sides of the other.
fn straddles(one: (Vec, Vec), other: (Vec, Vec)) -> Bool {
  way = other.1.minus(other.0)
  way.cross(one.0.minus(other.0)).z * way.cross(one.1.minus(other.0)).z < -1e-20
}

// Two level lines are nearest where one passes over the other, or else at an end.
pub fn are_too_close(one: (Vec, Vec), other: (Vec, Vec)) -> Bool {
  var gaps: List<F64> = [
    gap_to(one.0, other),
    gap_to(one.1, other),
    gap_to(other.0, one),
    gap_to(other.1, one),
  ]
  if straddles(one, other) and straddles(other, one) { gaps.push((one.0.z - other.0.z).abs()) }
  gaps.any(gap => gap < 0.05 - 1e-9)
}

// Returns whether two fittings can be in one layout.
pub fn go_together(study: Study, f: Size, g: Size) -> Bool {
  (house, one, other) = (study.house, study.fittings[f], study.fittings[g])
  one.mount != other.mount
    and not are_too_close(
      ends(house.mounts[one.mount], house.heaters[one.heater]),
      ends(house.mounts[other.mount], house.heaters[other.heater]),
    )
}

// Returns a layout's watts, shortfall and strain, straight from their definitions.
pub fn score(study: Study, layout: [Size]) -> (Int, Int, F64) {
  watts = layout.sum(f => study.house.heaters[study.fittings[f].heater].watts)
  shortfall = study.sleeping.sum(patch => {
    max(study.house.sleeping.target.units - layout.sum(f => study.floors[f][patch]), 0)
  })

  var strain = 0.0
  for s, exposure in study.exposures {
    for gauge in 0..exposure.gauge_count {
      heat = layout.sum(f => exposure.readings[f].at(gauge))
      strain = max(strain, F64(heat) / F64(study.house.protected[s].limit.units))
    }
  }

  (watts, shortfall, strain)
}

pub fn best_scores_of_all(study: Study) -> List<(Int, Int, F64)> {
  var layouts: List<Layout> = [study.kept]
  for f in 0..study.fittings.size {
    open = layouts.filter(layout => layout.all(used => go_together(study, used, f)))
    for layout in open { layouts.push(layout + [f]) }
  }

  var best: List<(Int, Int, F64)> = [score(study, study.kept)]
  for (watts, shortfall, strain) in layouts.map(layout => score(study, layout)).sorted_by(s => s) {
    is_safe = watts <= study.house.supply_watts and strain <= 1.0
    if is_safe and shortfall < best[best.size - 1].1 { best.push((watts, shortfall, strain)) }
  }

  best[1..].reversed()
}

// Returns a layout that fills most of a made-up study's mounts, and gives the study a supply for
// it. It may be over a limit.
pub fn any_layout(edit rng: random.Rng, edit study: Study) -> Layout {
  var layout = Layout()
  for mount in 0..study.house.mounts.size {
    allowed = List
      .filled_by(study.fittings.size, f => Size(f))
      .filter(f => study.fittings[f].mount == mount)
    if rng.choice(allowed) is some(f) { layout.push(f) }
  }

  study.house.supply_watts = max(score(study, layout).0, 1)
  layout
}

// Returns guests on some of a made-up study's patches. Their target is often above the house's.
pub fn any_guests(edit rng: random.Rng, study: Study, scale: Int) -> Guests {
  var patches = copy study.sleeping
  rng.shuffle(edit patches)
  patches.truncate(1 + rng.below(patches.size))
  Guests {
    patches,
    target: Flux.units(1 + rng.below(min(4 * scale, 60_000))),
    keep_percent: [1, 50, 90, 100, 1 + rng.below(100), 1 + rng.below(100)][rng.below(6)],
  }
}

// How a choice of heaters does on one night.
pub data NightScore { is_warm_enough: Bool, watts: Int, shortfall: Int, strain: F64 }

// Scores a choice straight from the definitions.
pub fn night_score(study: Study, layout: [Size], guests: Guests, on: [Size]) -> NightScore {
  (watts, _, strain) = score(study, on)
  var is_warm_enough = true, shortfall = 0
  for patch in guests.patches {
    (heat, whole) = (on.sum(f => study.floors[f][patch]), layout.sum(f => study.floors[f][patch]))
    if 100 * heat < guests.keep_percent * min(guests.target.units, whole) { is_warm_enough = false }
    shortfall += max(guests.target.units - heat, 0)
  }

  NightScore { is_warm_enough, watts, shortfall, strain }
}

// Returns some of a layout's heaters, which are safe together.
pub fn any_safe_part(edit rng: random.Rng, study: Study, layout: [Size]) -> Layout {
  var part = Layout()
  for f in layout {
    if rng.below(3) == 0 and score(study, part + [f]).2 <= 1.0 { part.push(f) }
  }

  part
}

// Returns a made-up study with at most one fitting at each mount, some of which are kept.
pub fn any_study_keeping(edit rng: random.Rng, mount_count: Size, scale: Int) -> Study {
  var study = any_study(edit rng, mount_count, scale)
  layout = any_layout(edit rng, edit study)
  narrow = Study {
    ..study,
    fittings: layout.map(f => study.fittings[f]),
    floors: layout.map(f => study.floors[f]),
    exposures: study.exposures.map(exposure => {
      Exposure { ..exposure, readings: layout.map(f => exposure.readings[f]) }
    }),
  }

  kept = any_safe_part(edit rng, narrow, List.filled_by(layout.size, f => Size(f)))
  Study { ..narrow, kept }
}

// Returns the score of the best choice that has the `kept` heaters on, by trying every one.
pub fn best_night_score(
  study: Study,
  layout: [Size],
  guests: Guests,
  kept: [Size] = [],
) -> NightScore {
  var choices: List<Layout> = [[]]
  for f in layout { choices.append(choices.map(on => on + [f])) }
  choices.retain(on => kept.all(f => on.has(f)))

  safe = choices.map(on => night_score(study, layout, guests, on)).filter(s => s.strain <= 1.0)
  warm = safe.filter(s => s.is_warm_enough)
  warm.min_by(s => (s.watts, s.shortfall, s.strain))
    else safe.min_by(s => (s.shortfall, s.watts, s.strain))
    else panic("it's safe to leave every other heater off")
}
