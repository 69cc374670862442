// The committee's rules for a layout, and the proved check of them. The search only proposes.
import ./study { Exposure, Study }

// Each heater is at a mount that allows it, and no mount has two.
pub spec fn is_allowed(study: Study, layout: [Size]) -> Bool {
  every i, f in layout {
    fitting = study.fittings[f]
    study.house.mounts[fitting.mount].heaters.has(study.house.heaters[fitting.heater].name)
      and every j in 0..i { study.fittings[layout[j]].mount != fitting.mount }
  }
}

pub spec fn is_within_supply(study: Study, layout: [Size]) -> Bool {
  layout.sum(f => study.house.heaters[study.fittings[f].heater].watts) <= study.house.supply_watts
}

// At every gauge of every protected surface, the heaters together stay within its limit.
pub spec fn is_within_limits(study: Study, layout: [Size]) -> Bool {
  every s, exposure in study.exposures {
    every gauge in 0..exposure.gauge_count {
      layout.sum(f => exposure.readings[f][gauge]) <= study.house.protected[s].limit.units
    }
  }
}

pub spec fn is_safe(study: Study, layout: [Size]) -> Bool {
  layout.all(f => f < study.fittings.size)
    and is_allowed(study, layout)
    and is_within_supply(study, layout)
    and is_within_limits(study, layout)
}

pub fn watts(study: Study, layout: [Size]) -> Int {
  layout.sum(f => study.house.heaters[study.fittings[f].heater].watts)
}

pub data Peak { gauge: Size, heat: Int }

// Returns a surface's hottest gauge.
pub fn peak(exposure: Exposure, layout: [Size]) -> Peak {
  require layout.all(f => f < exposure.readings.size)
  claim result.gauge < exposure.gauge_count
  claim result.heat == layout.sum(f => exposure.readings[f][result.gauge])
  claim every gauge in 0..exposure.gauge_count {
    layout.sum(f => exposure.readings[f][gauge]) <= result.heat
  }

  var hottest = Peak { gauge: 0, heat: layout.sum(f => exposure.readings[f][0]) }
  for gauge in 1..exposure.gauge_count {
    heat = layout.sum(f => exposure.readings[f][gauge])
    if heat > hottest.heat { hottest = Peak { gauge, heat } }
  }

  hottest
}

pub type Breach = not_allowed | over_supply | too_hot(surface: Size, gauge: Size)

// Returns the first rule that a layout breaks.
pub fn breach(study: Study, layout: [Size]) -> Breach? {
  claim (result is none) == is_safe(study, layout)

  house = study.house
  if not layout.all(f => f < study.fittings.size) { return :not_allowed }
  for i, f in layout {
    fitting = study.fittings[f]
    if not house.mounts[fitting.mount].heaters.has(house.heaters[fitting.heater].name) {
      return :not_allowed
    }

    for j in 0..i {
      if study.fittings[layout[j]].mount == fitting.mount { return :not_allowed }
    }
  }

  if watts(study, layout) > house.supply_watts { return :over_supply }
  for surface, exposure in study.exposures {
    hottest = peak(exposure, layout)
    if hottest.heat > house.protected[surface].limit.units {
      return :too_hot(surface, hottest.gauge)
    }
  }

  none
}
