import random
import ./generators { any_guests, any_layout, any_safe_part, any_study }
import ./guests { Guests }
import ./samples { small_house }
import ./slow_models { best_night_score, night_score }
import ./study { Study }

fn propose_for(study: Study, layout: Layout, guests: Guests, kept: Layout = []) -> Outcome {
  propose(Brief.for_night(study, layout, guests, kept), guests.keep_percent, 1_000_000)
}

test "the cheapest choice is what trying every one finds, with or without kept heaters" (
  seed: u32,
) {
  var rng = random.new(seed)
  is_keeping = each(false, true)
  for scale in [2, 5, 30_000] {
    mount_count = rng.below(9)
    var study = any_study(edit rng, mount_count, scale)
    layout = any_layout(edit rng, edit study)
    guests = any_guests(edit rng, study, scale)
    kept: Layout = if is_keeping { any_safe_part(edit rng, study, layout) } else { [] }
    (outcome, best) =
      (propose_for(study, layout, guests, kept), best_night_score(study, layout, guests, kept))
    expect outcome.is_complete and outcome.layouts.all(on => kept.all(f => on.has(f)))
    expect outcome.layouts.map(on => night_score(study, layout, guests, on))
      == if best.is_warm_enough { [best] } else { [] }
  }
}

test "exactly the promised share is enough, and a hundredth less isn't" {
  // The two lamps give 10.00 and 10.01 W/m² together, of which 90% is 9.00 and 9.009.
  (other, expected) = each((100, 1), (101, 2))
  var study = Study(small_house())
  (study.floors[0][0], study.floors[2][0]) = (900, other)
  guests = Guests { patches: [0], target: 30, keep_percent: 90 }
  expect propose_for(study, [0, 2], guests).layouts[0].size == expected
}

test "everything stays off if the layout gives the guests nothing" {
  var study = Study(small_house())
  (study.floors[0][0], study.floors[2][0]) = (0, 0)
  guests = Guests { patches: [0], target: 30, keep_percent: 100 }
  expect propose_for(study, [0, 2], guests) == Outcome { layouts: [[]], is_complete: true }
}
