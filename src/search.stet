// Finds the layouts to recommend, by one of two searches.
//
// The zoned search is far quicker, unless the supply allows only a few heaters among very many
// mounts. The stepwise one suits those houses. If one is cut short, the other is tried too.
import ./brief { Brief }
import ./frontier { Frontier }
import ./ranking
import ./rules
import ./stepwise
import ./study { Layout, Outcome, Study }
import ./zoned

// With this many mounts for each heater that the supply could run, the stepwise search goes first.
const sparse = 8

// Each layout draws at least a tenth less than the one before.
spec fn get_cheaper(study: Study, layouts: [Layout]) -> Bool {
  every i in 1..layouts.size {
    10 * rules.total_watts(study, layouts[i]) <= 9 * rules.total_watts(study, layouts[i - 1])
  }
}

// Returns the warmest layout, and then each time the warmest that saves a tenth or more.
fn shortlist(study: Study, layouts: [Layout], count: Size) -> List<Layout> {
  require layouts.all(layout => layout.all(f => f < study.fittings.size))
  claim every layout in result { layouts.has(layout) }
  claim get_cheaper(study, result)

  var chosen = List<Layout>()
  for layout in layouts {
    if chosen.size == count { break }
    if chosen.last() is some(dearer) {
      if rules.watts(study, layout) > ranking.next_budget(rules.watts(study, dearer)) { continue }
    }

    chosen.push(layout)
  }

  chosen
}

fn suits_stepwise(study: Study) -> Bool {
  house = study.house
  house.heaters.all(heater => sparse * (house.supply_watts / heater.watts) <= house.mounts.size)
}

fn propose(brief: Brief, count: Size, max_trials: Size) -> Outcome {
  var known = List<Layout>()
  for is_stepwise in [suits_stepwise(brief.study), not suits_stepwise(brief.study)] {
    found = if is_stepwise {
      stepwise.propose(brief, max_trials)
    } else {
      zoned.propose(brief, count, max_trials)
    }

    if found.is_complete { return found }
    known.extend(found.layouts)
  }

  var best_of_both = Frontier(brief)
  best_of_both.offer_all(known)
  Outcome { layouts: best_of_both.layouts(), is_complete: false }
}

// Finds up to `count` layouts that are warmer than the kept heaters alone. Each search stops after
// `max_trials`.
pub fn recommend(brief: Brief, count: Size, max_trials: Size) -> Outcome {
  claim every layout in result.layouts { rules.is_safe(brief.study, layout) }
  claim get_cheaper(brief.study, result.layouts)

  (study, found) = (brief.study, propose(brief, count, max_trials))
  outcome = Outcome { ..found, layouts: shortlist(study, found.layouts, count) }
  for layout in outcome.layouts {
    if rules.breach(study, layout) is not none { panic("the search proposed an unsafe layout") }
  }

  outcome
}
