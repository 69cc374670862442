import random
import ./generators { any_layout, any_study, unprotected }
import ./slow_models { score }

test "the priority decides between a warmer layout and a cheaper one" {
  (warmer, cheaper) = (Score { watts: 900, shortfall: 1 }, Score { watts: 600, shortfall: 2 })
  expect warmer.beats(cheaper, :warmth) and not cheaper.beats(warmer, :warmth)
  expect cheaper.beats(warmer, :cost) and not warmer.beats(cheaper, :cost)
}

test "strain settles a tie, and nothing else" {
  priority = each(Priority.all)
  gentle = Score { watts: 600, shortfall: 5, strain: 0.2 }
  harsh = Score { ..gentle, strain: 0.9 }
  expect gentle.ties_with(harsh) and gentle.beats(harsh, priority)
  expect not harsh.beats(gentle, priority) and not gentle.beats(gentle, priority)
  for better in [Score { ..harsh, watts: 599 }, Score { ..harsh, shortfall: 4 }] {
    expect better.beats(gentle, priority) and not better.ties_with(gentle)
  }
}

test "the most strained gauge has the largest share of its limit of any" (seed: u32) {
  var rng = random.new(seed)
  var study = any_study(edit rng, 5, 100)
  layout = any_layout(edit rng, edit study)
  expect most_strained(study, layout, _ => false)?.share == score(study, layout).2
  expect most_strained(unprotected(study), layout, _ => false) is none
}

expect next_budget(1500) == 1350 and next_budget(1509) == 1358 and next_budget(1) == 0
