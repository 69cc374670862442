// The committee's rules for a layout, and the proved check of them. The search only proposes.
import ./exposure { Exposure }
import ./house { clash, min_clearance }
import ./readings { Reading, block_size }
import ./study { Study }

// Each heater is at a mount that allows it, and no mount has two.
pub spec fn is_allowed(study: Study, layout: [Size]) -> Bool {
  every i, f in layout {
    fitting = study.fittings[f]
    study.house.mounts[fitting.mount].heaters.has(study.house.heaters[fitting.heater].name)
      and every j in 0..i { study.fittings[layout[j]].mount != fitting.mount }
  }
}

// No heater is within 5 cm of the room's faces, a protected block or another heater.
pub spec fn is_spaced(study: Study, layout: [Size]) -> Bool {
  opaque
  every i, f in layout {
    (room, line) = (study.house.room, study.line(f))
    not room.crowds(line, min_clearance)
      and every surface in study.house.protected { not surface.crowds(room, line, min_clearance) }
      and every j in 0..i { not clash(study.line(layout[j]), line) }
  }
}

pub spec fn total_watts(study: Study, layout: [Size]) -> Int {
  layout.sum(f => study.house.heaters[study.fittings[f].heater].watts)
}

pub spec fn is_within_supply(study: Study, layout: [Size]) -> Bool {
  total_watts(study, layout) <= study.house.supply_watts
}

// A layout's total at a gauge.
pub spec fn heat_at(exposure: Exposure, layout: [Size], gauge: Size) -> Int {
  layout.sum(f => exposure.readings[f].at(gauge))
}

// At every gauge of every protected surface, the heaters together stay within its limit.
pub spec fn is_within_limits(study: Study, layout: [Size]) -> Bool {
  every s, exposure in study.exposures {
    every gauge in 0..exposure.gauge_count {
      heat_at(exposure, layout, gauge) <= study.house.protected[s].limit.units
    }
  }
}

// The layout keeps every rule but the surfaces' limits.
pub spec fn can_be_hung(study: Study, layout: [Size]) -> Bool {
  layout.all(f => f < study.fittings.size)
    and is_allowed(study, layout)
    and is_spaced(study, layout)
    and is_within_supply(study, layout)
}

pub spec fn is_safe(study: Study, layout: [Size]) -> Bool {
  can_be_hung(study, layout) and is_within_limits(study, layout)
}

pub fn watts(study: Study, layout: [Size]) -> Int {
  layout.sum(f => study.house.heaters[study.fittings[f].heater].watts)
}

pub data Peak { gauge: Size, heat: Int }

// Returns a surface's hottest gauge, if that reads more than `floor`.
pub fn peak_above(exposure: Exposure, layout: [Size], floor: Int) -> Peak? {
  require layout.all(f => f < exposure.readings.size)
  claim if result is some(hottest) {
    hottest.gauge < exposure.gauge_count
      and hottest.heat == heat_at(exposure, layout, hottest.gauge)
      and hottest.heat > floor
  }

  claim every gauge in 0..exposure.gauge_count {
    heat_at(exposure, layout, gauge) <= (result?.heat else floor)
  }

  var hottest: Peak? = none, most = floor
  for block, ceiling in ceilings(exposure, layout) {
    invariant most == (hottest?.heat else floor)
    invariant every gauge in 0..min(block * block_size, exposure.gauge_count) {
      heat_at(exposure, layout, gauge) <= most
    }

    // This is why a block can be skipped.
    prove every gauge in block * block_size..(block + 1) * block_size {
      heat_at(exposure, layout, gauge) <= ceiling
    } by {
      // No drop is negative, so no total is above the ceiling.
      below_ceiling(exposure, layout, block, gauge)
    }

    if ceiling <= most { continue }
    peak = block_peak(exposure, layout, block, ceiling)
    if peak.heat > most { (hottest, most) = (peak, peak.heat) }
  }

  hottest
}

// A total is its block's ceiling, less the total of its drops.
proof fn below_ceiling(exposure: Exposure, layout: [Size], block: Size, gauge: Size) {
  require layout.all(f => f < exposure.readings.size), gauge / block_size == block
  require block < exposure.gauge_count.ceil_div(block_size)
  claim heat_at(exposure, layout, gauge)
    == layout.sum(f => exposure.readings[f].tops[block])
      - layout.sum(f => exposure.readings[f].drops(block)[gauge % block_size])
  claim heat_at(exposure, layout, gauge) <= layout.sum(f => exposure.readings[f].tops[block])
}

// Returns a bound for each block of gauges.
simd fn ceilings(exposure: Exposure, layout: [Size]) -> List<Int> {
  require layout.all(f => f < exposure.readings.size)
  claim result.size == exposure.gauge_count.ceil_div(block_size)
  claim every block, ceiling in result {
    ceiling == layout.sum(f => exposure.readings[f].tops[block])
  }

  count = exposure.gauge_count.ceil_div(block_size)
  var sums = List.filled(count, 0)
  for f in layout { add_each(edit sums, exposure.readings[f].tops) }

  sums
}

inline fn add_each(edit sums: [Int], values: [Reading]) {
  require sums.size == values.size
  claim every k in 0..sums.size { sums[k] == (old sums)[k] + values[k] }

  for k, value in values { sums[k] += value }
}

// Returns the hottest gauge of the block that has this ceiling.
simd fn block_peak(exposure: Exposure, layout: [Size], block: Size, ceiling: Int) -> Peak {
  require layout.all(f => f < exposure.readings.size), block * block_size < exposure.gauge_count
  proved require ceiling == layout.sum(f => exposure.readings[f].tops[block])
  claim result.gauge < exposure.gauge_count
  claim result.heat == heat_at(exposure, layout, result.gauge)
  claim every gauge in block * block_size..min((block + 1) * block_size, exposure.gauge_count) {
    heat_at(exposure, layout, gauge) <= result.heat
  }

  var drops = [0; block_size]
  for i, f in layout {
    invariant every k in 0..block_size {
      drops[k] == layout[..i].sum(g => exposure.readings[g].drops(block)[k])
    }

    add_each(edit drops, exposure.readings[f].drops(block))
  }

  first = block * block_size
  prove every gauge in first..first + block_size {
    heat_at(exposure, layout, gauge) == ceiling - drops[gauge - first]
  } by {
    below_ceiling(exposure, layout, block, gauge)
  }

  var least: Size = 0
  for k in 1..min(block_size, exposure.gauge_count - first) {
    invariant least < k and every earlier in 0..k { drops[least] <= drops[earlier] }

    if drops[k] < drops[least] { least = k }
  }

  Peak { gauge: first + least, heat: ceiling - drops[least] }
}

// Returns a surface's hottest gauge.
pub fn peak(exposure: Exposure, layout: [Size]) -> Peak {
  require layout.all(f => f < exposure.readings.size)
  claim result.gauge < exposure.gauge_count
  claim result.heat == layout.sum(f => exposure.readings[f].at(result.gauge))
  claim every gauge in 0..exposure.gauge_count {
    layout.sum(f => exposure.readings[f].at(gauge)) <= result.heat
  }

  first = Peak { gauge: 0, heat: layout.sum(f => exposure.readings[f].at(0)) }
  peak_above(exposure, layout, first.heat) else first
}

pub fn keeps_limits(study: Study, layout: [Size]) -> Bool {
  require layout.all(f => f < study.fittings.size)
  claim result == is_within_limits(study, layout)

  for s, exposure in study.exposures {
    if peak_above(exposure, layout, study.house.protected[s].limit.units) is not none {
      return false
    }
  }

  true
}

fn is_crowded(study: Study, layout: [Size]) -> Bool {
  require layout.all(f => f < study.fittings.size)
  claim result == not is_spaced(study, layout)

  for i, f in layout {
    (room, line) = (study.house.room, study.line(f))
    if room.crowds(line, min_clearance) { return true }
    if study.house.protected.any(surface => surface.crowds(room, line, min_clearance)) {
      return true
    }

    for j in 0..i {
      if clash(study.line(layout[j]), line) { return true }
    }
  }

  false
}

pub type Breach = not_allowed | too_close | over_supply | too_hot(surface: Size, gauge: Size)

// Returns the first rule that a layout breaks.
pub fn breach(study: Study, layout: [Size]) -> Breach? {
  claim (result is none) == is_safe(study, layout)
  claim if result is some(:too_hot(_, _)) {
    can_be_hung(study, layout) and not is_within_limits(study, layout)
  }

  house = study.house
  if not layout.all(f => f < study.fittings.size) { return :not_allowed }
  for i, f in layout {
    fitting = study.fittings[f]
    if not house.mounts[fitting.mount].heaters.has(house.heaters[fitting.heater].name) {
      return :not_allowed
    }

    for j in 0..i {
      if study.fittings[layout[j]].mount == fitting.mount { return :not_allowed }
    }
  }

  if is_crowded(study, layout) { return :too_close }
  if watts(study, layout) > house.supply_watts { return :over_supply }

  // Only the limits are left, so a layout that's too hot breaks no other rule.
  prove can_be_hung(study, layout)
  for surface, exposure in study.exposures {
    if peak_above(exposure, layout, house.protected[surface].limit.units) is some(hottest) {
      return :too_hot(surface, hottest.gauge)
    }
  }

  none
}
