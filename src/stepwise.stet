// Finds the warmest safe layout for each running cost, by adding one heater at a time.
//
// Two facts let the search skip most layouts. Adding a heater never mends a broken rule. And a
// heater takes no more off the shortfall in a layout than it would in any part of that layout.
import ./brief { Brief }
import ./candidates { Candidate, candidates_for, find_gains, sort_by_value }
import ./frontier { Frontier }
import ./ranking { Score }
import ./study { Layout, Outcome }

type Search {
  brief: read Brief,
  clashes: List<Set<Size>>,
  // Layouts' watts differ by multiples of this.
  watt_step: Int,
  frontier: Frontier,
  trials_left: Int,
  is_complete: Bool = true,
}

simd fn still_needed(need: [u16], warmth: [u16]) -> List<u16> {
  require need.size == warmth.size

  var left = copy need
  for i, edit missing in left { missing -= min(missing, warmth[i]) }
  left
}

// Returns the candidates that would help this layout and may be safe in it, best value first.
fn Search.useful(
  edit self,
  layout: [Size],
  watts: Int,
  need: [u16],
  candidates: [Candidate],
) -> List<Candidate> {
  @trials_left -= candidates.size
  var useful = candidates.filter(candidate => {
    watts + candidate.watts <= @brief.study.house.supply_watts
      and layout.all(f => @brief.study.fittings[f].mount != candidate.mount)
  })

  // The candidates are already clear of the earlier heaters.
  if layout.last() is some(newest) and not @clashes[newest].is_empty() {
    useful.retain(candidate => not @clashes[newest].has(candidate.fitting))
  }

  @frontier.watchlist.keep_possible(layout, edit useful)
  find_gains(edit useful, need, @brief.warmth)
  useful.retain(candidate => candidate.gain > 0)
  sort_by_value(edit useful)
  useful
}

// Returns false if nothing that adds some of these candidates to a layout could join the frontier.
//
// It supposes that gains add up and that part of a heater can be bought. A second candidate at a
// mount counts only for what it gains beyond the first. For each layout on the frontier, it then
// asks whether that's enough to match it, with fewer watts than the next one takes.
fn Search.has_hope(self, watts: Int, shortfall: Int, candidates: [Candidate]) -> Bool {
  var counted = List.filled(@brief.study.house.mounts.size, 0), next = 0, spent = watts, gained = 0
  for i, rival in @frontier.best {
    budget = if @frontier.best.get(i + 1) is some(dearer) {
      dearer.score.watts - @watt_step
    } else if rival.score.shortfall == 0 {
      rival.score.watts
    } else {
      @brief.study.house.supply_watts
    }

    if budget <= watts { continue }
    var partial = 0
    while candidates.get(next) is some(candidate) {
      extra = max(candidate.gain - counted[candidate.mount], 0)
      price = extra * candidate.watts / candidate.gain
      if spent + price > budget {
        partial = ((budget - spent) * candidate.gain).ceil_div(candidate.watts)
        break
      }

      counted[candidate.mount] += extra
      gained += extra
      spent += price
      next += 1
    }

    if shortfall - gained - partial <= rival.score.shortfall { return true }
  }

  false
}

// Offers the layouts that add some of the candidates to this one. Passing over the best
// candidate that's left takes one of the `detours`.
fn Search.explore(
  edit self,
  edit layout: Layout,
  watts: Int,
  shortfall: Int,
  need: [u16],
  candidates: [Candidate],
  detours: Int,
) {
  useful = @useful(layout, watts, need, candidates)
  for i, candidate in useful {
    if not @has_hope(watts, shortfall, useful[i..]) { return }
    if i > detours or @trials_left < 0 {
      @is_complete = false
      return
    }

    layout.push(candidate.fitting)
    (more_watts, less_short) = (watts + candidate.watts, shortfall - candidate.gain)
    @frontier.offer(layout, Score { watts: more_watts, shortfall: less_short })
    left = still_needed(need, @brief.warmth[candidate.fitting])
    @explore(edit layout, more_watts, less_short, left, useful[i + 1..], detours - i)
    _ = layout.pop()
  }
}

// Each layout is cheaper and cooler than the one before. A trial is one heater that's considered
// for one layout.
pub fn propose(brief: Brief, max_trials: Size) -> Outcome {
  (need, start) = (brief.need_with(brief.kept), brief.score(brief.kept))
  candidates = candidates_for(brief)

  var watt_step = 0
  for candidate in candidates { watt_step = watt_step.gcd(candidate.watts) }

  var search = Search {
    brief,
    clashes: brief.study.clashes(brief.fittings),
    watt_step,
    frontier: Frontier(brief),
    trials_left: max_trials,
  }

  // Narrow rounds come first. They find good layouts early, which lets later rounds skip more, and
  // leaves a good answer if the trials run out.
  var layout = copy brief.kept, detours = 0
  loop {
    search.is_complete = true
    search.explore(edit layout, start.watts, start.shortfall, need, candidates, detours)
    if search.is_complete or search.trials_left < 0 { break }
    detours = detours * 2 + 1
  }

  Outcome { layouts: search.frontier.layouts(), is_complete: search.is_complete }
}
