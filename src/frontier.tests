import random
import ./generators { any_layout, any_safe_part, any_study }
import ./slow_models { score }

test "a frontier has just the safe layouts that no other is as cheap and as warm as" (seed: u32) {
  var rng = random.new(seed)
  var study = any_study(edit rng, 6, 5)
  whole = any_layout(edit rng, edit study)
  offered = List.filled_by(8, _ => any_safe_part(edit rng, study, whole)) + [whole]
  brief = Brief.for_house(study)
  var frontier = Frontier(brief)
  frontier.offer_all(offered)

  var best = List<(Int, Int, F64)>(), to_beat = score(study, []).1
  for (watts, shortfall, strain) in offered.map(layout => score(study, layout)).sorted_by(s => s) {
    if strain > 1.0 or shortfall >= to_beat { continue }
    best.insert(0, (watts, shortfall, strain))
    to_beat = shortfall
  }

  expect frontier.layouts().map(layout => score(study, layout)) == best
}
