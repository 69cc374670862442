import random
import ./generators { any_study }
import ./slow_models { score }

test "the zones hold every allowed layout once" (seed: u32) {
  var rng = random.new(seed)
  var study = any_study(edit rng, 9, 100)
  study.house.supply_watts = 1_000_000
  zones = Zones(Brief.for_house(study))
  var ways = 1, expected = 1
  for zone in zones.all {
    layouts = List.filled_by(zone.arrangements.size, a => zone.fittings(a).sorted())
    expect Set.of(layouts).size == layouts.size
    expect layouts.all(
      layout => Set.of(layout.map(f => study.fittings[f].mount)).size == layout.size
    )
    ways *= layouts.size
  }

  for mount in 0..9 {
    expected *= 1 + List.filled_by(study.fittings.size, f => f).count(f => {
      study.fittings[f].mount == mount and study.floors[f].any(heat => heat > 0)
    })
  }

  expect ways == expected
}

test "the cells never overstate a layout's shortfall" (seed: u32) {
  var rng = random.new(seed)
  var study = any_study(edit rng, 8, 30_000)
  study.sleeping = study.sleeping.repeat(1 + rng.below(20))
  zones = Zones(Brief.for_house(study))
  picks = zones.all.map(zone => rng.below(zone.arrangements.size))
  var shortfall = 0, layout = Layout()
  for z, zone in zones.all { layout.append(zone.fittings(picks[z])) }
  for b, need in zones.need {
    for k in 0..bundle_size {
      var heat = 0
      for z, zone in zones.all { heat += zone.heat[picks[z] * zones.need.size + b][k] }
      shortfall += max(Int(need[k]) - heat, 0)
    }
  }

  expect shortfall * zones.unit <= score(study, layout).1
}
