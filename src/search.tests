import random
import ./exposure { Exposure }
import ./generators {
  any_layout, any_room, any_safe_part, any_study, between, crowd, full_house, unprotected,
}
import ./geometry { Element }
import ./house { Heater, Mount, Position }
import ./house_file
import ./plain
import ./samples { quads_of, small_file_proposing, small_house }
import ./scene { Scene }
import ./slow_models { best_scores_of_all, direct_heat, score }
import ./study { Fitting }
import ./surface { Surface }
import ./units { Flux }

// Returns the first, and then each time the next that saves a tenth or more.
fn spaced(scores: [(Int, Int, F64)]) -> List<(Int, Int, F64)> {
  var chosen = List<(Int, Int, F64)>()
  for each in scores {
    if chosen.last() is some(dearer) and 10 * each.0 > 9 * dearer.0 { continue }
    chosen.push(each)
  }

  chosen
}

fn expect_best(brief: Brief, best: [(Int, Int, F64)]) {
  outcome = recommend(brief, 1000, 1_000_000)
  expect outcome.is_complete
  expect outcome.layouts.map(layout => score(brief.study, layout)) == spaced(best)
  expect stepwise.propose(brief, 1_000_000).layouts.map(layout => score(brief.study, layout))
    == best
}

fn expect_best_of_all(study: Study) {
  expect_best(Brief.for_house(study), best_scores_of_all(study))
}

fn recommend_for(study: Study, count: Size, max_trials: Size) -> Outcome {
  recommend(Brief.for_house(study), count, max_trials)
}

type Kind = usual | crowded | keeping | nothing_protected

test "in every kind of study, the searches find what trying every layout finds" (seed: u32) {
  var rng = random.new(seed)
  kind = each(Kind.all)
  for scale in [2, 5, 30_000] {
    mount_count = if kind is :crowded {
      6
    } else {
      rng.below(if kind is :keeping { 9 } else { 7 })
    }

    var study = any_study(edit rng, mount_count, scale)
    match kind {
      :usual => expect_best_of_all(study)
      :nothing_protected => expect_best_of_all(unprotected(study))
      :crowded => {
        crowd(edit rng, edit study.house.mounts)
        expect_best_of_all(study)
      }
      :keeping => {
        layout = any_layout(edit rng, edit study)
        kept = any_safe_part(edit rng, study, layout)
        brief = Brief.for_night(study, layout, full_house(study), kept)
        expect_best(brief, best_scores_of_all(study, among: layout, kept))
      }
    }
  }
}

test "in a real house, the searches find what trying every layout finds" {
  expect_best_of_all(Study(small_house()))
}

test "the two searches agree on houses with too many layouts to try" (seed: u32) {
  var rng = random.new(seed)
  var study = any_study(edit rng, 16, 3000)
  if each(false, true) { crowd(edit rng, edit study.house.mounts) }
  study.house.supply_watts += 200
  brief = Brief.for_house(study)
  (by_zones, by_steps) = (zoned.propose(brief, 3, 10_000_000), stepwise.propose(brief, 10_000_000))
  expect by_zones.is_complete and by_steps.is_complete
  expect by_zones.layouts.map(layout => score(study, layout))
    == shortlist(study, by_steps.layouts, 3).map(layout => score(study, layout))
}

test "a few heaters among very many mounts take few trials" {
  var rng = random.new(1)
  var study = any_study(edit rng, 100, 3000)
  for edit heater in study.house.heaters { heater.watts = 100 }
  study.house.supply_watts = 200
  expect recommend_for(study, 3, 100_000).is_complete
}

test "three brands of the same lamp don't cut the search short" {
  var small = small_house()
  small.heaters = ["a", "b", "c"].map(name => Heater { name, watts: 300, radiant_share: 0.8 })
  small.mounts = List.filled_by(8, i => Mount {
    name: "m{i}",
    at: Position { across: 1.5, along: 1.0 + 0.5 * F64(i), up: 2.5 },
    heaters: ["a", "b", "c"],
  })

  expect recommend_for(Study(small), 3, 10_000).is_complete
}

// Allows one of the heaters under a second name too, at about half of its mounts.
fn with_brand(edit rng: random.Rng, study: Study) -> Study {
  var house = copy study.house, fittings = copy study.fittings, floors = copy study.floors
  var exposures = copy study.exposures
  (original, heater) = (rng.below(3), house.heaters.size)
  name = "brand {heater}"
  house.heaters.push(Heater { ..house.heaters[original], name })
  for f, fitting in study.fittings {
    if fitting.heater != original or rng.below(2) == 0 { continue }
    house.mounts[fitting.mount].heaters.push(name)
    fittings.push(Fitting { ..fitting, heater })
    floors.push(floors[f])
    for edit exposure in exposures {
      (readings, means) = (exposure.readings + [exposure.readings[f]], exposure.means + [0])
      exposure = Exposure { ..exposure, readings, means }
    }
  }

  Study { house, fittings, floors, sleeping: study.sleeping, exposures }
}

test "other names for the same heaters change neither search's answer, nor its trials" (seed: u32) {
  var rng = random.new(seed)
  study = any_study(edit rng, 8, 3000)
  var branded = copy study
  for _ in 0..4 { branded = with_brand(edit rng, branded) }
  (with_brands, without) = (Brief.for_house(branded), Brief.for_house(study))
  for trials in [30, 300, 3000, 30_000] {
    expect zoned.propose(with_brands, 3, trials) == zoned.propose(without, 3, trials)
    expect stepwise.propose(with_brands, trials) == stepwise.propose(without, trials)
  }
}

test "each layout that's shown saves at least a tenth on the one before" {
  var study = Study(small_house())
  for edit surface in study.house.protected { surface.limit = 1000 }
  study.house.supply_watts = 1500
  study.house.heaters[0].watts = 1351
  expect recommend_for(study, 3, 1000).layouts.map(layout => rules.watts(study, layout)) == [1500]
  study.house.heaters[0].watts = 1350
  expect recommend_for(study, 3, 1000).layouts.map(layout => rules.watts(study, layout))
    == [1500, 1350]
  expect recommend_for(study, 1, 1000).layouts.size == 1
}

test "a search for layouts that runs out of trials says so, unless it has the best" (
  seed: u32,
  trials: u8,
) {
  var rng = random.new(seed)
  var study = any_study(edit rng, 5, 100)
  if each(false, true) { crowd(edit rng, edit study.house.mounts) }
  outcome = recommend_for(study, 1000, trials)
  scores = outcome.layouts.map(layout => score(study, layout))
  expect scores.all(((watts, _, strain)) => watts <= study.house.supply_watts and strain <= 1.0)
  if outcome.is_complete { expect scores == spaced(best_scores_of_all(study)) }
}

expect not recommend_for(Study(small_house()), 3, 6).is_complete

test "with no trials at all, the committee's own layout is recommended only if it's safe" {
  safe = Study(house_file.parse(small_file_proposing(`"back": "lamp", "front": "strip"`)))
  expect recommend_for(safe, 3, 0).layouts == [[1, 2]]

  too_hot = Study(house_file.parse(small_file_proposing(`"back": "strip", "front": "lamp"`)))
  expect recommend_for(too_hot, 3, 0).layouts.is_empty()
}

// Returns the hottest of many points on a surface, by the plain calculation. It uses no tile or
// gauge.
fn hottest_point(edit rng: random.Rng, study: Study, layout: Layout, surface: Size) -> F64 {
  house = study.house
  probes = quads_of(house.protected[surface], house.room).flat_map(face => {
    List.filled_by(40, _ => Element { ..face.centre(), at: face.point(rng.float(), rng.float()) })
  })

  fittings = layout.map(f => study.fittings[f])
  sources = fittings.map(used => house.mounts[used.mount].source(house.heaters[used.heater]))
  var heats = List.filled(probes.size, 0.0)
  for i, totals in plain.solve(Scene {
    room: house.room,
    patch_size: house.patch_size,
    sources,
    probes: [probes],
  }) {
    heater = house.heaters[fittings[i].heater]
    for p, probe in probes {
      per_watt = totals.probes[p] + direct_heat(sources[i], probe)
      heats[p] += F64(heater.watts) * heater.radiant_share * per_watt
    }
  }

  heats.max() else panic("a surface has a face")
}

test "wherever heaters hang and point, no part of a carving gets more than its limit" {
  set_time_limit(120s)
  var rng = random.new(each(0..200)), small = small_house()
  small.room.reflectance = any_room(edit rng).reflectance
  small.protected[0].up = (0.0, 2.0)

  // These often get nothing but reflections.
  small.protected.push(Surface { name: "Heke", on: :roof, along: (2.9, 3.2), limit: 1 })
  small.protected.push(Surface { name: "Papaka", on: :right_wall, up: (0.0, 0.3), limit: 1 })
  for edit mount in small.mounts {
    (across, along) = (between(edit rng, 0.3, 3.7), between(edit rng, 2.0, 5.0))
    mount.at = Position { across, along, up: between(edit rng, 0.5, 2.0) }
    mount.aim = Position { across: 4.0 * rng.float(), along: 6.0 * rng.float(), up: 0.0 }
  }

  // Each limit is lowered until the warmest layout only just keeps it.
  for edit surface in small.protected { surface.limit = 10_000 }
  var study = Study(small)
  warmest = recommend_for(study, 1, 1000).layouts[0]
  for s, exposure in copy study.exposures {
    study.house.protected[s].limit = Flux.units(rules.peak(exposure, warmest).heat)
  }

  expect recommend_for(study, 1, 1000).layouts[0] == warmest
  for s, surface in study.house.protected {
    expect 100.0 * hottest_point(edit rng, study, warmest, s) <= F64(surface.limit.units)
  }
}
