// The committee's rules for a layout, and the proved check of them. The search only proposes.
import ./readings { block_size }
import ./study { Exposure, Study }

// Each heater is at a mount that allows it, and no mount has two.
pub spec fn is_allowed(study: Study, layout: [Size]) -> Bool {
  every i, f in layout {
    fitting = study.fittings[f]
    study.house.mounts[fitting.mount].heaters.has(study.house.heaters[fitting.heater].name)
      and every j in 0..i { study.fittings[layout[j]].mount != fitting.mount }
  }
}

pub spec fn is_within_supply(study: Study, layout: [Size]) -> Bool {
  layout.sum(f => study.house.heaters[study.fittings[f].heater].watts) <= study.house.supply_watts
}

// At every gauge of every protected surface, the heaters together stay within its limit.
pub spec fn is_within_limits(study: Study, layout: [Size]) -> Bool {
  every s, exposure in study.exposures {
    every gauge in 0..exposure.gauge_count {
      layout.sum(f => exposure.readings[f].at(gauge)) <= study.house.protected[s].limit.units
    }
  }
}

pub spec fn is_safe(study: Study, layout: [Size]) -> Bool {
  layout.all(f => f < study.fittings.size)
    and is_allowed(study, layout)
    and is_within_supply(study, layout)
    and is_within_limits(study, layout)
}

pub fn watts(study: Study, layout: [Size]) -> Int {
  layout.sum(f => study.house.heaters[study.fittings[f].heater].watts)
}

pub data Peak { gauge: Size, heat: Int }

// Returns a surface's hottest gauge, if that reads more than `floor`.
pub fn peak_above(exposure: Exposure, layout: [Size], floor: Int) -> Peak? {
  require layout.all(f => f < exposure.readings.size)

  var hottest: Peak? = none, most = floor
  for block, ceiling in ceilings(exposure, layout) {
    if ceiling <= most { continue }
    drops = total_drops(exposure, layout, block)
    first = block * block_size
    for k in 0..min(block_size, exposure.gauge_count - first) {
      if ceiling - drops[k] > most {
        most = ceiling - drops[k]
        hottest = Peak { gauge: first + k, heat: most }
      }
    }
  }

  hottest
}

// Returns a bound for each block of gauges.
simd fn ceilings(exposure: Exposure, layout: [Size]) -> List<Int> {
  var sums = List.filled(exposure.gauge_count.ceil_div(block_size), 0)
  for f in layout {
    for block, top in exposure.readings[f].tops[..sums.size] { sums[block] += top }
  }

  sums
}

simd fn total_drops(exposure: Exposure, layout: [Size], block: Size) -> [Int; block_size] {
  var sums = [0; block_size]
  for f in layout {
    drops = exposure.readings[f].drops(block)
    for k in 0..block_size { sums[k] += drops[k] }
  }

  sums
}

// Returns a surface's hottest gauge.
pub fn peak(exposure: Exposure, layout: [Size]) -> Peak {
  require layout.all(f => f < exposure.readings.size)
  tested claim result.gauge < exposure.gauge_count
  tested claim result.heat == layout.sum(f => exposure.readings[f].at(result.gauge))
  tested claim every gauge in 0..exposure.gauge_count {
    layout.sum(f => exposure.readings[f].at(gauge)) <= result.heat
  }

  first = Peak { gauge: 0, heat: layout.sum(f => exposure.readings[f].at(0)) }
  peak_above(exposure, layout, first.heat) else first
}

pub type Breach = not_allowed | over_supply | too_hot(surface: Size, gauge: Size)

// Returns the first rule that a layout breaks.
pub fn breach(study: Study, layout: [Size]) -> Breach? {
  tested claim (result is none) == is_safe(study, layout)

  house = study.house
  if not layout.all(f => f < study.fittings.size) { return :not_allowed }
  for i, f in layout {
    fitting = study.fittings[f]
    if not house.mounts[fitting.mount].heaters.has(house.heaters[fitting.heater].name) {
      return :not_allowed
    }

    for j in 0..i {
      if study.fittings[layout[j]].mount == fitting.mount { return :not_allowed }
    }
  }

  if watts(study, layout) > house.supply_watts { return :over_supply }
  for surface, exposure in study.exposures {
    if peak_above(exposure, layout, house.protected[surface].limit.units) is some(hottest) {
      return :too_hot(surface, hottest.gauge)
    }
  }

  none
}
