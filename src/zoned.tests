import ./generators { any_layout, any_safe_part, any_study, crowd, full_house, unprotected }
import ./slow_models { best_scores_of_all, score }
import ./study { Study }

// Small zones make these few mounts take the paths that a large house does.
test "for every number of watts, the zoned search finds what trying every layout finds" (
  seed: u32,
) {
  var rng = random.new(seed)
  is_crowded = each(false, true)
  for scale in [2, 5, 30_000] {
    mount_count = rng.below(7)
    var study = any_study(edit rng, mount_count, scale)
    if is_crowded { crowd(edit rng, edit study.house.mounts) }
    (brief, best) = (Brief.for_house(study), best_scores_of_all(study))
    for max_arrangements in [1, 16] {
      var search = Search(brief, Zones(brief, max_arrangements)), budget = study.house.supply_watts
      for expected in best {
        expect search.find_warmest(budget, 1_000_000)
        expect score(study, search.best.layout) == expected
        budget = expected.0 - 1
      }
    }
  }
}

test "the zoned search finds the best with uneven watts, and more gauges than fill a bundle" (
  seed: u32,
) {
  var rng = random.new(seed)
  var study = any_study(edit rng, 5, 1000)
  for edit heater in study.house.heaters { heater.watts += rng.below(100) }
  brief = Brief.for_house(study)
  var search = Search(brief, Zones(brief, 4))
  for gauge in 0..40 { search.loads.add(search.zones, (9, gauge), 1, _ => 0) }

  expect search.find_warmest(study.house.supply_watts, 1_000_000)
  expect score(study, search.best.layout)
    == (best_scores_of_all(study).first() else score(study, []))
}

test "the zoned search finds the best around kept heaters, even if those reach the target" (
  seed: u32,
) {
  var rng = random.new(seed)
  for scale in [2, 5, 30_000] {
    var study = any_study(edit rng, 8, scale)
    layout = any_layout(edit rng, edit study)
    kept = any_safe_part(edit rng, study, layout)
    brief = Brief.for_night(study, layout, full_house(study), kept)
    best = best_scores_of_all(study, among: layout, kept).first() else score(study, kept)
    for max_arrangements in [1, 4] {
      var search = Search(brief, Zones(brief, max_arrangements))
      expect search.find_warmest(study.house.supply_watts, 1_000_000)
      expect score(study, search.best.layout) == best
      expect kept.all(f => search.best.layout.has(f))
    }
  }
}

fn trials_taken(study: Study) -> Int {
  brief = Brief.for_house(study)
  var search = Search(brief, Zones(brief))
  expect search.find_warmest(study.house.supply_watts, 10_000_000)
  10_000_000 - search.trials_left
}

// Any three of the heaters reach the target, and no two do, so thousands of layouts tie.
test "the zoned search takes about as few trials with nothing protected as with loose limits" {
  var rng = random.new(each(0..5))
  var study = any_study(edit rng, 24, 1000)
  for edit heater in study.house.heaters { heater.watts = 100 }
  for edit floor in study.floors {
    for edit heat in floor { heat = 1000 + rng.below(400) }
  }

  (study.house.supply_watts, study.house.sleeping.target) = (1000, 30)
  for edit surface in study.house.protected { surface.limit = 100 }
  expect trials_taken(unprotected(study)) <= 2 * trials_taken(study)
}
