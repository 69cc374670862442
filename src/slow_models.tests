// Slow, plain versions of what the program works out, for the tests to compare it with. They follow
// the definitions, and mustn't call the code that they check.
import math
import ./geometry { Element, Vec }
import ./guests { Guests }
import ./house { Heater, Mount }
import ./plain
import ./quarter { Quarter }
import ./room { Patch }
import ./rows { Heat, lanes }
import ./scene { Source }
import ./study { Layout, Study }

// Returns the direct heat at one point, in W/m² for each radiant watt, by the inverse-square law.
pub fn direct_heat(source: Source, point: Element) -> F64 {
  total = source.emitters.sum(emitter => {
    ray = point.at.minus(emitter.at)
    cosines = max(ray.unit().dot(emitter.normal), 0.0) * max(-ray.unit().dot(point.normal), 0.0)
    cosines / (math.pi * ray.dot(ray))
  })

  total / F64(source.emitters.size)
}

// Checks what a pattern's reflection brings to an element, against the plain sum over every patch
// of the whole room.
pub fn expect_plain_reflection(
  quarter: Quarter,
  patches: [Patch],
  pattern: Int,
  heat: [Heat],
  at: Element,
  arriving: Heat,
) {
  var expected = [0.0; lanes]
  for patch in patches {
    (image, index) = quarter.locate(patch.quad.centre())
    sign = if u8(image & pattern).count_ones() == 1 { -1.0 } else { 1.0 }
    share = sign * patch.reflectance * plain.view_factor(at, patch.quad)
    for k in 0..lanes { expected[k] += share * F64(heat[index][k]) }
  }

  for k in 0..lanes { expect F64(arriving[k]).is_near(expected[k], 3e-6) }
}

// Returns a heater's ends. It lies level and square to its aim, or else along the house.
pub fn ends(mount: Mount, heater: Heater) -> (Vec, Vec) {
  aim = mount.aim else mount.at
  bearing = (aim.along - mount.at.along).atan2(aim.across - mount.at.across)
  half = Vec(-bearing.sin(), bearing.cos(), 0.0).times(heater.length / 2.0)
  (mount.at.vec().minus(half), mount.at.vec().plus(half))
}

fn gap_to(point: Vec, line: (Vec, Vec)) -> F64 {
  (start, end) = line
  way = end.minus(start)
  if point.minus(start).dot(way) <= 0.0 { return point.distance(start) }
  if point.minus(end).dot(way) >= 0.0 { return point.distance(end) }
  point.minus(start).cross(way).length() / way.length()
}

// Returns whether, seen from above, one line's ends are plainly on opposite sides of the other.
fn straddles(one: (Vec, Vec), other: (Vec, Vec)) -> Bool {
  way = other.1.minus(other.0)
  way.cross(one.0.minus(other.0)).z * way.cross(one.1.minus(other.0)).z < -1e-20
}

// Two level lines are nearest where one passes over the other, or else at an end.
pub fn are_too_close(one: (Vec, Vec), other: (Vec, Vec)) -> Bool {
  var gaps: List<F64> = [
    gap_to(one.0, other),
    gap_to(one.1, other),
    gap_to(other.0, one),
    gap_to(other.1, one),
  ]
  if straddles(one, other) and straddles(other, one) { gaps.push((one.0.z - other.0.z).abs()) }
  gaps.any(gap => gap < 0.05 - 1e-9)
}

// Returns whether two fittings can be in one layout.
pub fn go_together(study: Study, f: Size, g: Size) -> Bool {
  (house, one, other) = (study.house, study.fittings[f], study.fittings[g])
  one.mount != other.mount
    and not are_too_close(
      ends(house.mounts[one.mount], house.heaters[one.heater]),
      ends(house.mounts[other.mount], house.heaters[other.heater]),
    )
}

// Returns a layout's watts, shortfall and strain, straight from their definitions.
pub fn score(study: Study, layout: [Size]) -> (Int, Int, F64) {
  watts = layout.sum(f => study.house.heaters[study.fittings[f].heater].watts)
  shortfall = study.sleeping.sum(patch => {
    max(study.house.sleeping.target.units - layout.sum(f => study.floors[f][patch]), 0)
  })

  var strain = 0.0
  for s, exposure in study.exposures {
    for gauge in 0..exposure.gauge_count {
      heat = layout.sum(f => exposure.readings[f].at(gauge))
      strain = max(strain, F64(heat) / F64(study.house.protected[s].limit.units))
    }
  }

  (watts, shortfall, strain)
}

// Returns the best score at each cost, warmest first, by trying every layout that has the `kept`
// fittings. With `among`, it tries only those fittings.
pub fn best_scores_of_all(
  study: Study,
  among: Layout? = none,
  kept: Layout = [],
) -> List<(Int, Int, F64)> {
  var layouts: List<Layout> = [kept]
  for f in 0..study.fittings.size {
    if among is some(usable) and not usable.has(f) { continue }
    open = layouts.filter(layout => layout.all(used => go_together(study, used, f)))
    for layout in open { layouts.push(layout + [f]) }
  }

  var best: List<(Int, Int, F64)> = [score(study, kept)]
  for (watts, shortfall, strain) in layouts.map(layout => score(study, layout)).sorted_by(s => s) {
    is_safe = watts <= study.house.supply_watts and strain <= 1.0
    if is_safe and shortfall < best[best.size - 1].1 { best.push((watts, shortfall, strain)) }
  }

  best[1..].reversed()
}

// How a choice of heaters does on one night.
pub data NightScore { is_warm_enough: Bool, watts: Int, shortfall: Int, strain: F64 }

// Scores a choice straight from the definitions.
pub fn night_score(study: Study, layout: [Size], guests: Guests, on: [Size]) -> NightScore {
  (watts, _, strain) = score(study, on)
  var is_warm_enough = true, shortfall = 0
  for patch in guests.patches {
    (heat, whole) = (on.sum(f => study.floors[f][patch]), layout.sum(f => study.floors[f][patch]))
    if 100 * heat < guests.keep_percent * min(guests.target.units, whole) { is_warm_enough = false }
    shortfall += max(guests.target.units - heat, 0)
  }

  NightScore { is_warm_enough, watts, shortfall, strain }
}

// Returns the score of the best choice that has the `kept` heaters on, by trying every one.
pub fn best_night_score(
  study: Study,
  layout: [Size],
  guests: Guests,
  kept: [Size] = [],
) -> NightScore {
  var choices: List<Layout> = [[]]
  for f in layout { choices.append(choices.map(on => on + [f])) }
  choices.retain(on => kept.all(f => on.has(f)))

  safe = choices.map(on => night_score(study, layout, guests, on)).filter(s => s.strain <= 1.0)
  warm = safe.filter(s => s.is_warm_enough)
  warm.min_by(s => (s.watts, s.shortfall, s.strain))
    else safe.min_by(s => (s.shortfall, s.watts, s.strain))
    else panic("it's safe to leave every other heater off")
}
