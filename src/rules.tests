import random
import ./generators { any_study, crowd }
import ./house { Position }
import ./readings { Readings }
import ./samples { small_house }
import ./slow_models { go_together }
import ./units { Flux }

// The small house's fittings.
const front_lamp = 0
const front_strip = 1
const back_lamp = 2
const back_strip = 3

test "a heater needs a mount of its own that allows it" {
  var study = Study(small_house())
  expect breach(study, []) is none and breach(study, [back_lamp, front_strip]) is none
  expect breach(study, [front_lamp, back_lamp, front_strip]) == :not_allowed
  expect breach(study, [front_lamp, front_lamp]) == :not_allowed
  expect breach(study, [5]) == :not_allowed

  study.house.mounts[0].heaters = ["lamp"]
  expect breach(study, [front_strip]) == :not_allowed
}

test "two heaters pass exactly when their lines are 5 cm or more apart" (seed: u32) {
  var rng = random.new(seed)
  var study = any_study(edit rng, 6, 1)
  study.house.supply_watts = 1000
  crowd(edit rng, edit study.house.mounts)
  for f in 0..study.fittings.size {
    for g in 0..study.fittings.size {
      expect (breach(study, [f, g]) is none) == go_together(study, f, g)
    }
  }
}

test "a strip fails where its end is too near a wall or a block, though a lamp passes" {
  var study = Study(small_house())
  study.house.mounts[0].at = Position { across: 2.0, along: each(0.19, 5.21), up: 0.3 }
  expect breach(study, [front_strip]) == :too_close and breach(study, [front_lamp]) is none
}

test "the supply can be used to the last watt, and no further" {
  var study = Study(small_house())
  for edit surface in study.house.protected { surface.limit = 1000 }
  study.house.supply_watts = 3000
  expect breach(study, [front_strip, back_strip]) is none
  study.house.supply_watts = 2999
  expect breach(study, [front_strip, back_strip]) == :over_supply
}

test "two heaters that are each safe can break a limit together" {
  var study = Study(small_house())
  hottest = peak(study.exposures[1], [front_lamp, back_lamp])
  study.house.protected[1].limit = Flux.units(hottest.heat)
  expect breach(study, [front_lamp, back_lamp]) is none

  study.house.protected[1].limit = Flux.units(hottest.heat - 1)
  expect breach(study, [front_lamp]) is none and breach(study, [back_lamp]) is none
  expect breach(study, [front_lamp, back_lamp]) == :too_hot(1, hottest.gauge)
}

test "the peak is the first gauge with the highest total" (seed: u32) {
  var rng = random.new(seed)
  (gauge_count, scale) = (1 + rng.below(300), 1 << rng.below(40))
  all = List.filled_by(3, _ => List.filled_by(gauge_count, _ => Reading(rng.below(scale))))
  exposure = Exposure { gauge_count, readings: all.map(row => Readings.of(row)), means: [0, 0, 0] }
  totals = List.filled_by(gauge_count, gauge => all[0][gauge] + all[2][gauge])
  hottest = peak(exposure, [0, 2])
  expect hottest.heat == totals.max() and hottest.gauge == totals.find(hottest.heat)
  expect peak_above(exposure, [0, 2], hottest.heat) is none
  expect peak_above(exposure, [0, 2], hottest.heat - 1) == hottest
}
