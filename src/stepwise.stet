// Finds the warmest safe layout for each running cost, by adding one heater at a time.
//
// Two facts let the search skip most layouts. Adding a heater never mends a broken rule. And a
// heater takes no more off the shortfall in a layout than it would in any part of that layout.
import cpu/simd512
import ./brief { Brief }
import ./frontier { Frontier }
import ./ranking { Score }
import ./rules
import ./study { Layout, Outcome }

// A heater that could be added next, and what it would take off the shortfall.
data Choice { fitting: Size, mount: Size, watts: Int, gain: Int }

type Search {
  brief: read Brief,
  clashes: List<Set<Size>>,
  // Layouts' watts differ by multiples of this.
  watt_step: Int,
  frontier: Frontier,
  trials_left: Int,
  is_complete: Bool = true,
}

// Returns how much of a need some warmth meets, added up over the patches.
pub simd fn gain_from(need: [u16], warmth: [u16]) -> Int {
  require need.size == warmth.size, need.size <= 1 << 16

  simd512.enable()
  var gain: u32 = 0
  for i, missing in need { gain = gain +% u32(min(missing, warmth[i])) }  // So few can't overflow.
  gain
}

simd fn still_needed(need: [u16], warmth: [u16]) -> List<u16> {
  require need.size == warmth.size

  var left = copy need
  for i, edit missing in left { missing -= min(missing, warmth[i]) }
  left
}

// Returns the candidates that would help this layout and may be safe in it, best value first.
fn Search.choices(
  edit self,
  layout: [Size],
  watts: Int,
  need: [u16],
  candidates: [Choice],
) -> List<Choice> {
  @trials_left -= candidates.size
  var choices = candidates.filter(choice => {
    watts + choice.watts <= @brief.study.house.supply_watts
      and layout.all(f => @brief.study.fittings[f].mount != choice.mount)
  })

  // The candidates are already clear of the earlier heaters.
  if layout.last() is some(newest) and not @clashes[newest].is_empty() {
    choices.retain(choice => not @clashes[newest].has(choice.fitting))
  }

  @frontier.watchlist.keep_possible(layout, edit choices, choice => choice.fitting)
  for edit choice in choices { choice.gain = gain_from(need, @brief.warmth[choice.fitting]) }
  choices.retain(choice => choice.gain > 0)
  choices.sort_with((a, b) => a.gain * b.watts > b.gain * a.watts)
  choices
}

// Returns false if nothing that adds some of these choices to a layout could be kept.
//
// It supposes that gains add up and that part of a heater can be bought. A second choice at a mount
// counts only for what it gains beyond the first. For each kept layout, it then asks whether that's
// enough to match it, with fewer watts than the next one takes.
fn Search.has_hope(self, watts: Int, shortfall: Int, choices: [Choice]) -> Bool {
  var counted = List.filled(@brief.study.house.mounts.size, 0), next = 0, spent = watts, gained = 0
  for i, rival in @frontier.best {
    budget = if @frontier.best.get(i + 1) is some(dearer) {
      dearer.score.watts - @watt_step
    } else if rival.score.shortfall == 0 {
      rival.score.watts
    } else {
      @brief.study.house.supply_watts
    }

    if budget <= watts { continue }
    var partial = 0
    while choices.get(next) is some(choice) {
      extra = max(choice.gain - counted[choice.mount], 0)
      price = extra * choice.watts / choice.gain
      if spent + price > budget {
        partial = ((budget - spent) * choice.gain).ceil_div(choice.watts)
        break
      }

      counted[choice.mount] += extra
      gained += extra
      spent += price
      next += 1
    }

    if shortfall - gained - partial <= rival.score.shortfall { return true }
  }

  false
}

// Offers the layouts that add some of the candidates to this one. Passing over the best choice
// that's left takes one of the `detours`.
fn Search.explore(
  edit self,
  edit layout: Layout,
  watts: Int,
  shortfall: Int,
  need: [u16],
  candidates: [Choice],
  detours: Int,
) {
  choices = @choices(layout, watts, need, candidates)
  for i, choice in choices {
    if not @has_hope(watts, shortfall, choices[i..]) { return }
    if i > detours or @trials_left < 0 {
      @is_complete = false
      return
    }

    layout.push(choice.fitting)
    (more_watts, less_short) = (watts + choice.watts, shortfall - choice.gain)
    @frontier.offer(layout, Score { watts: more_watts, shortfall: less_short })
    left = still_needed(need, @brief.warmth[choice.fitting])
    @explore(edit layout, more_watts, less_short, left, choices[i + 1..], detours - i)
    _ = layout.pop()
  }
}

// Each layout is cheaper and cooler than the one before. A trial is one heater that's considered
// for one layout.
pub fn propose(brief: Brief, max_trials: Size) -> Outcome {
  (study, need, start) = (brief.study, brief.need_with(brief.kept), brief.score(brief.kept))
  candidates = brief.addable().map(f => {
    Choice { fitting: f, mount: study.fittings[f].mount, watts: rules.watts(study, [f]), gain: 0 }
  })

  var watt_step = 0
  for choice in candidates { watt_step = watt_step.gcd(choice.watts) }

  var search = Search {
    brief,
    clashes: study.clashes(brief.fittings),
    watt_step,
    frontier: Frontier(brief),
    trials_left: max_trials,
  }

  // Narrow rounds come first. They find good layouts early, which lets later rounds skip more, and
  // leaves a good answer if the trials run out.
  var layout = copy brief.kept, detours = 0
  loop {
    search.is_complete = true
    search.explore(edit layout, start.watts, start.shortfall, need, candidates, detours)
    if search.is_complete or search.trials_left < 0 { break }
    detours = detours * 2 + 1
  }

  Outcome { layouts: search.frontier.layouts(), is_complete: search.is_complete }
}
