import random
import ./generators { any_guests, any_layout, any_study, full_house }
import ./house { Heater }
import ./samples { small_house }
import ./slow_models { night_score, score }

test "a search passes over a heater only where one just like it is allowed too" {
  var small = small_house()
  lamp = copy small.heaters[0]
  small.heaters = [
    lamp,
    Heater { ..lamp, name: "same" },
    Heater { ..lamp, name: "watts", watts: 601 },
    Heater { ..lamp, name: "share", radiant_share: 0.81 },
    Heater { ..lamp, name: "length", length: 0.2 },
  ]

  small.mounts.truncate(2)
  small.mounts[0].heaters = ["lamp", "same", "watts", "share", "length"]
  small.mounts[1].heaters = ["same"]
  study = Study(small)
  expect Brief.for_house(study).addable() == [0, 2, 3, 4, 5]
}

test "a night's search may add just the layout's heaters that aren't kept" {
  study = Study(small_house())
  brief = Brief.for_night(study, [0, 2, 4], full_house(study), kept: [4, 0])
  expect brief.kept == [0, 4] and brief.addable() == [2]
}

test "a brief scores a layout by its own patches and target" (seed: u32) {
  var rng = random.new(seed)
  scale = each(2, 30_000)
  var study = any_study(edit rng, 6, scale)
  layout = any_layout(edit rng, edit study)
  guests = any_guests(edit rng, study, scale)
  (watts, shortfall, _) = score(study, layout)
  expect Brief.for_house(study).score(layout) == Score { watts, shortfall }
  expect Brief.for_night(study, layout, guests, kept: []).score(layout)
    == Score { watts, shortfall: night_score(study, layout, guests, layout).shortfall }
}
