// Finds which of a layout's heaters keep one night's guests warm enough, for the fewest watts.
//
// Each heater is tried on, and then off. Few of the patches decide whether a choice is warm enough,
// so the search goes by the *cold* ones, which some choice has left too cold. It reads the rest
// only when those are all warm enough.
import cpu/simd512
import ./brief { Brief, need_left }
import ./candidates { Candidate, candidates_for, find_gains, sort_by_value }
import ./house { Percent }
import ./ranking { Found }
import ./rules
import ./study { Layout, Outcome }
import ./watchlist { Watchlist }

// The heat that some patches need, and what each fitting gives them, as far as the target.
data Patches { need: List<u16>, warmth: List<List<u16>> }

// Returns the patch that needs the largest share of all that the candidates could give it, or none
// if one needs more than that.
simd fn Patches.hardest(self, need: [u16], candidates: [Candidate]) -> Size? {
  simd512.enable()
  var most = List.filled(need.size, F32(0))
  for candidate in candidates {
    for p, heat in @warmth[candidate.fitting][..need.size] { most[p] += F32(heat) }
  }

  // The sums are exact until they're far above any need.
  var hardest: Size = 0, largest = F32(0)
  for p, missing in need {
    if F32(missing) > most[p] { return none }
    if F32(missing) > largest * most[p] { (hardest, largest) = (p, F32(missing) / most[p]) }
  }

  hardest
}

// Returns whether some of the candidates might meet a total need within a budget. It supposes that
// gains add up, and that part of a heater can be switched on. The best value has to come first.
fn has_hope(candidates: [Candidate], need: Int, budget: Int) -> Bool {
  var missing = need, watts_left = budget
  for candidate in candidates {
    if candidate.gain >= missing or candidate.watts >= watts_left {
      return missing * candidate.watts <= watts_left * candidate.gain
    }

    missing -= candidate.gain
    watts_left -= candidate.watts
  }

  false
}

type Search {
  brief: read Brief,
  // The heat that each patch is promised.
  due: List<u16>,
  cold: Patches,
  watchlist: Watchlist = Watchlist(),
  best: Found? = none,
  trials_left: Int,
}

fn Search.new(brief: Brief, keep_percent: Percent, max_trials: Size) -> Search {
  due = brief.need_with(brief.fittings).map(missing => {
    u16((keep_percent * (brief.target.units - missing)).ceil_div(100))
  })

  cold = Patches { need: [], warmth: List.filled(brief.warmth.size, []) }
  Search { brief, due, cold, trials_left: max_trials }
}

// Adds to the cold patches the one that a choice leaves farthest from warm enough. Returns false if
// the choice is warm enough everywhere.
fn Search.add_coldest(edit self, on: [Size]) -> Bool {
  need = need_left(@due, @brief.warmth, on)
  coldest = need.find_max_by(missing => missing) else panic("a night has a patch that's slept on")
  if need[coldest] == 0 { return false }

  @cold.need.push(@due[coldest])
  for f in @brief.fittings { @cold.warmth[f].push(@brief.warmth[f][coldest]) }
  true
}

// Keeps a choice that's warm enough, if it's safe and better than the best so far.
fn Search.offer(edit self, on: [Size]) {
  score = @brief.score(on)
  if @watchlist.challenge(@brief, on, score, @best?.score, :cost) is some(found) { @best = found }
}

// Drops the candidates that would cost too much or be too hot, and returns the position of the one
// to try next. Returns none if they can't meet the need as cheaply as the best choice does.
fn Search.next(self, on: [Size], need: [u16], edit candidates: List<Candidate>) -> Size? {
  budget = (@best?.score.watts else @brief.study.house.supply_watts) - rules.watts(@brief.study, on)
  candidates.retain(candidate => candidate.watts <= budget)
  @watchlist.keep_possible(on, edit candidates)
  hardest = try @cold.hardest(need, candidates)

  find_gains(edit candidates, need, @cold.warmth)
  sort_by_value(edit candidates)
  if not has_hope(candidates, need.sum(missing => Int(missing)), budget) { return none }
  candidates.find_max_by(candidate => @cold.warmth[candidate.fitting][hardest])
}

// Offers the choices that add some of the candidates to those that are on, unless the trials run
// out. Once a choice is warm enough, another heater would only cost more.
fn Search.explore(edit self, edit on: Layout, take candidates: List<Candidate>) {
  loop {
    @trials_left -= @brief.fittings.size
    if @trials_left < 0 { return }

    need = need_left(copy @cold.need, @cold.warmth, on)
    if need.all(missing => missing == 0) {
      if @add_coldest(on) { continue }
      @offer(on)
      return
    }

    next = @next(on, need, edit candidates) else return
    on.push(candidates.remove(next).fitting)
    @explore(edit on, copy candidates)
    _ = on.pop()
  }
}

// The outcome has the best choice that's safe and warm enough, if any was found. A trial is one
// heater that's considered for one choice.
pub fn propose(brief: Brief, keep_percent: Percent, max_trials: Size) -> Outcome {
  var search = Search(brief, keep_percent, max_trials), on = copy brief.kept

  // The whole layout is always warm enough, so even a short search has an answer if that's safe.
  search.offer(brief.fittings)
  search.explore(edit on, candidates_for(brief))
  Outcome {
    layouts: if search.best is some(best) { [best.layout] } else { [] },
    is_complete: search.trials_left >= 0,
  }
}
