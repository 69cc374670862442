// Finds the warmest safe layout for a number of watts, by dividing and narrowing the zones'
// arrangements.
import parallel
import random
import ./branch { Branch, Goal, Loads, full_load }
import ./brief { Brief }
import ./ranking { Found, HotGauge, Score }
import ./rules
import ./study { Layout, Outcome }
import ./zones { Zones }

// Watts are compared in at most this many steps.
const max_watt_steps = 255

// When a layout is too hot, its worst gauge on this many surfaces is watched.
const watched_at_once = 3

type Search {
  brief: read Brief,
  zones: Zones,
  loads: Loads,
  watt_step: Int,
  // The rest are for one number of watts.
  budget: Int = 0,
  best: Found,
  // The best layout's arrangement in each zone, and whether it's one of the committee's own.
  picks: List<Size> = [],
  is_best_own: Bool = false,
  // Once the best layout reaches the target, cheaper ones are sought first, and then its equals.
  strain_to_match: F64? = none,
  trials_left: Int = 0,
  // This counts the changes to the goal and the gauges, after which a branch may narrow further.
  changes: Int = 0,
}

fn Search.new(brief: Brief, take zones: Zones) -> Search {
  var common = 0, dearest = 0
  for zone in zones.all {
    for arrangement in zone.arrangements { common = common.gcd(arrangement.watts) }
    dearest += zone.arrangements.map(arrangement => arrangement.watts).max() else 0
  }

  most_watts = min(dearest, brief.study.house.supply_watts)
  watt_step = max(max(common, 1), most_watts.ceil_div(max_watt_steps))
  loads = Loads(zones)
  Search { brief, zones, loads, watt_step, best: brief.only_kept() }
}

fn Search.goal(self) -> Goal {
  var goal = Goal {
    watts: if @best.score.shortfall == 0 { @best.score.watts - 1 } else { @budget },
    shortfall: @best.score.shortfall / @zones.unit,
    load: full_load,
    watt_step: @watt_step,
  }

  if @strain_to_match is some(strain) {
    goal.watts = @best.score.watts
    goal.load = u16((strain * F64(full_load)).ceil().to_int() else panic("a strain is a share"))
  }

  goal
}

fn Search.watch(edit self, hot: HotGauge) {
  readings = @brief.study.exposures[hot.surface].readings
  limit = @brief.study.house.protected[hot.surface].limit.units
  @loads.add(@zones, (hot.surface, hot.gauge), limit, f => readings[f].at(hot.gauge))
  @changes += 1
}

fn Search.keeps_limits(edit self, layout: [Size]) -> Bool {
  study = @brief.study
  peaks = parallel.filled_by(study.exposures.size, s => {
    rules.peak_above(study.exposures[s], layout, study.house.protected[s].limit.units)
  })

  var too_hot = List<HotGauge>()
  for s, peak in peaks {
    if peak is some(hottest) { too_hot.push(HotGauge(study, s, hottest)) }
  }

  too_hot.sort_by(hot => -hot.share)
  for hot in too_hot.first_items(watched_at_once) { @watch(hot) }
  too_hot.is_empty()
}

// Returns a layout's strain, and watches the gauge that has it.
fn Search.strain(edit self, layout: [Size]) -> F64 {
  worst = ranking.most_strained(@brief.study, layout, _ => false) else return 0.0
  @watch(worst)
  worst.share
}

// Keeps a layout if it's safe, and better than the best so far. Of two that are just as good, the
// committee's own stays, or else the one whose fittings come first.
fn Search.offer(edit self, take layout: Layout, take picks: List<Size>, is_own: Bool) {
  layout.sort()
  if rules.watts(@brief.study, layout) > @budget or layout == @best.layout { return }

  var score = @brief.score(layout)
  if @best.score.beats(score, :warmth) or not @keeps_limits(layout) { return }
  if score.ties_with(@best.score) {
    (strain, rival_strain) = (@strain(layout), @strain(@best.layout))
    score.strain = strain
    rival = Score { ..@best.score, strain: rival_strain }
    if rival.beats(score, :warmth) { return }
    if rival == score and (@is_best_own or layout > @best.layout) { return }
    if @strain_to_match is not none { @strain_to_match = strain }
  }

  (@best, @picks, @is_best_own) = (Found { layout, score }, picks, is_own)
  @changes += 1
}

fn Search.offer_own(edit self, layout: Layout) {
  picks: List<Size> = @zones.all.map(zone => {
    // The zone's part of the layout is the last arrangement that has nothing else.
    var pick: Size = 0
    for a, arrangement in zone.arrangements {
      if a > 0 and arrangement.earlier == pick and layout.has(arrangement.fitting) { pick = a }
    }

    pick
  })

  @offer(layout, picks, true)
}

fn Search.narrow(edit self, edit branch: Branch, first: Size) -> Bool {
  branch.narrow(first, @zones, @loads, @goal(), edit @trials_left)
}

// Offers every layout of a branch that might be better, unless the trials run out. If the branch
// has been narrowed, `narrowed_at` is what `changes` was then, and it's narrowed again only if
// there have been more.
fn Search.explore(edit self, take branch: Branch, narrowed_at: Int? = none) {
  if narrowed_at != @changes {
    branch.expect_cold_as_in(@zones, @picks)
    if not @narrow(edit branch, 0) { return }
  }

  if @trials_left < 0 { return }

  z = branch.undecided() else {
    picks: List<Size> = branch.open.map(open => open.arrangements[0])
    var layout = Layout()
    for i, zone in @zones.all { layout.append(zone.fittings(picks[i])) }
    @offer(layout, picks, false)
    return
  }

  var other = branch.split_off(z, @zones)
  var is_open = @narrow(edit branch, z), is_other_open = @narrow(edit other, z)
  if other.bound < branch.bound {
    swap(edit branch, edit other)
    swap(edit is_open, edit is_other_open)
  }

  changes = @changes
  if is_open { @explore(branch, narrowed_at: changes) }
  if is_other_open { @explore(other, narrowed_at: changes) }
}

// Explores the layouts that differ from the best only in some zones, for up to `max_trials`.
fn Search.vary(edit self, whole: Branch, free: [Size], max_trials: Int) {
  var branch = copy whole
  for z, pick in @picks {
    if not free.has(z) { branch.fix(z, @zones, pick) }
  }

  saved = max(@trials_left - max_trials, 0)
  @trials_left -= saved
  @explore(branch)
  @trials_left += saved
}

// Improves the best layout by varying `width` zones at a time, until that stops helping.
fn Search.polish(edit self, width: Size) {
  count = @zones.all.size
  var whole = Branch(@zones), rng = random.new(1), order = List.filled_by(count, z => Size(z))
  var idle = 0, allowance = @trials_left / 64
  loop {
    for one in 1..count {
      for other in 0..one {
        if idle == count * (count - 1) / 2 or @trials_left < 0 { return }
        rng.shuffle(edit order)
        var free: List<Size> = [one, other]
        free.extend(order.filter(z => z != one and z != other).first_items(width - 2))
        before = @best.score
        @vary(whole, free, allowance)
        idle += 1
        if @best.score.ties_with(before) { continue }

        idle = 1
        if not @narrow(edit whole, 0) { return }
      }
    }
  }
}

// Once the target is met, no cheaper layout counts unless it's met too, which leaves little to
// guide the way. So this warms up a cheaper one, and keeps it if that gets there.
fn Search.economize(edit self, width: Size) {
  budget = @budget
  while @best.score.shortfall == 0 and @best.layout != @brief.kept and @trials_left >= 0 {
    // The picks stay as they are, so it's the layout that met the target that's varied.
    met = (@best, @picks, @is_best_own)
    @budget = @best.score.watts - 1
    (@best, @is_best_own) = (@brief.only_kept(), false)
    @polish(width)
    if @best.score.shortfall > 0 {
      (@best, @picks, @is_best_own) = met
      break
    }
  }

  @budget = budget
}

// Returns whether the search was complete.
fn Search.find_warmest(edit self, budget: Int, max_trials: Size) -> Bool {
  (@budget, @trials_left, @strain_to_match) = (budget, max_trials, none)
  (@best, @picks, @is_best_own) = (@brief.only_kept(), List.filled(@zones.all.size, 0), false)

  // The committee's own layouts go in first, so that even a short search does as well as they do.
  for layout in @brief.own_layouts { @offer_own(layout) }

  // Changing a few zones at a time finds a good layout early. That lets the
  // whole search skip more, and leaves a good answer if the trials run out.
  var width = 2
  while width + width / 2 <= @zones.all.size {
    @polish(width)
    @economize(width)
    width *= 2
  }

  @explore(Branch(@zones))

  // With nothing protected, none of the best layout's equals has less strain.
  if @best.score.shortfall == 0 and not @brief.study.exposures.is_empty() {
    @strain_to_match = @strain(@best.layout)
    @explore(Branch(@zones))
  }

  @trials_left >= 0
}

// Finds the warmest layout, and then each time the warmest that saves a tenth or more. A trial is
// one arrangement of a zone that's considered for some layouts.
pub fn propose(brief: Brief, count: Size, max_trials: Size) -> Outcome {
  var search = Search(brief, Zones(brief)), chosen = List<Found>(), is_complete = true
  var budget = brief.study.house.supply_watts, trials: Int = max_trials
  while chosen.size < count {
    // Half of the trials are held back for any layouts that come after.
    allowed = if chosen.size + 1 < count { trials.ceil_div(2) } else { trials }
    if not search.find_warmest(budget, allowed) { is_complete = false }
    trials -= allowed - max(search.trials_left, 0)
    if search.best.layout == brief.kept { break }

    // A search that was cut short can be beaten by the next, cheaper one.
    chosen.retain(dearer => dearer.score.shortfall < search.best.score.shortfall)
    chosen.push(search.best)
    budget = ranking.next_budget(search.best.score.watts)
  }

  Outcome { layouts: chosen.map(found => found.layout), is_complete }
}
