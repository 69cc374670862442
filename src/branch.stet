// A set of layouts, given by the arrangements that are still open in each zone, and the narrowing
// of it.
//
// An arrangement is closed if it fails even with the best that's open elsewhere: the most heat at
// every cell, the least at every watched gauge, and the least cost for the watts that are left.
// Closing some makes that best less good, which closes more.
//
// A layout's shortfall is at least the sum of its zones' costs. At most cells, the owner is charged
// with the shortfall, as if the other zones gave their most. At a cell that's likely to be cold,
// the shortfall is instead taken as the need less the heat, so each zone earns what it gives. Any
// choice of such cells gives a true bound, and those of the best layout so far give a close one.
import masks
import cpu/simd512
import ./zones { Bundle, Zones, bundle_size, empty_bundle }

// A load is the heat at a gauge, rounded down, on a scale that has its limit at this.
pub const full_load = 60_000

// Each arrangement's load at the gauges that have ruled a layout out. It does for zones what a
// Watchlist does for single heaters.
//
// Clashes between zones are watched in the same way, in the first lanes. A fitting fills a lane of
// its own, which leaves no room for the slight load of any that it clashes with.
pub type Loads {
  clash_lanes: Size = 0,
  gauges: Set<(Size, Size)> = Set(),
  bundles: Size = 0,
  // For each zone, each arrangement's load at each gauge.
  by_zone: List<List<Bundle>>,
}

pub fn Loads.new(zones: Zones) -> Loads {
  var loads = Loads { by_zone: List.filled(zones.all.size, []) }
  for own, others in zones.clashes {
    if others.is_empty() { continue }
    loads.fill_next_lane(zones, f => if f == own {
      full_load
    } else if others.has(f) {
      1
    } else {
      0
    })

    loads.clash_lanes += 1
  }

  loads
}

// Starts to watch a surface's gauge. `heat` gives a fitting's reading there.
pub fn Loads.add(edit self, zones: Zones, gauge: (Size, Size), limit: Int, heat: fn(Int) -> Int) {
  if @gauges.has(gauge) { return }
  @fill_next_lane(zones, f => u16(min(min(heat(f), 2 * limit) * full_load / limit, 0xffff)))
  @gauges.add(gauge)
}

// `load` gives a fitting's load in that lane.
fn Loads.fill_next_lane(edit self, zones: Zones, load: fn(Int) -> u16) {
  used = @clash_lanes + @gauges.size
  (bundle, lane) = (used / bundle_size, used % bundle_size)
  if bundle == @bundles {
    @bundles += 1
    for z, zone in zones.all {
      var wider = List<Bundle>()
      for a in 0..zone.arrangements.size {
        wider.extend(@by_zone[z].chunk(a, bundle))
        wider.push(empty_bundle)
      }

      @by_zone[z] = wider
    }
  }

  var added = List.filled(zones.clashes.size, u16(0))
  for f in zones.fittings { added[f] = load(f) }
  for z, zone in zones.all {
    edit loads = @by_zone[z]
    for f in zone.kept {
      loads[bundle][lane] = loads[bundle][lane].saturating_add(added[f])
    }

    for a in 1..zone.arrangements.size {
      arrangement = zone.arrangements[a]
      before = loads[arrangement.earlier * @bundles + bundle][lane]
      loads[a * @bundles + bundle][lane] = before.saturating_add(added[arrangement.fitting])
    }
  }
}

// Returns the most that a layout may have in each lane, if it may have `load` at a gauge.
inline fn Loads.room(self, load: u16) -> List<Bundle> {
  var room = List.filled(@bundles, [load; bundle_size])
  for lane in 0..@clash_lanes { room[lane / bundle_size][lane % bundle_size] = full_load }
  room
}

// What a layout mustn't exceed. The shortfall is in the cells' units. Watts are compared in steps,
// in a way that never closes too much.
pub data Goal { watts: Int, shortfall: Int, load: u16, watt_step: Int }

// A zone's open arrangements, and bounds that hold for all of them.
pub type Open {
  pub readonly arrangements: List<u32>,
  most_heat: List<Bundle>,
  least_heat: List<Bundle>,
  least_load: List<Bundle> = [],
  fewest_watts: Int = 0,
  costs: Costs,
}

// The least cost is `base` plus one of `extra`, for up to each number of steps above the fewest
// watts. The last is 0, and holds for any more.
data Costs { base: Int, extra: List<u32> = [0] }

// A house's cells need less than this in all. Counting no more than it only lowers a bound.
const max_extra: u32 = 1 << 30

pub type Branch {
  pub readonly open: List<Open>,
  // The cells' need where they're taken as cold, and 0 elsewhere.
  cold: List<Bundle>,
  // Whether every zone's costs have been worked out for those.
  is_costed: Bool = false,
  // No layout here has a smaller shortfall, in the cells' units.
  pub readonly bound: Int = 0,
}

// Returns the branch that has every layout.
pub fn Branch.new(zones: Zones) -> Branch {
  nothing = List.filled(zones.need.size, empty_bundle)
  open = zones.all.map(zone => Open {
    arrangements: List.filled_by(zone.arrangements.size, a => u32(a)),
    most_heat: zones.need,
    least_heat: nothing,
    costs: Costs { base: 0 },
  })

  Branch { open, cold: nothing }
}

// Leaves a zone with just one arrangement, which needn't have been open.
pub fn Branch.fix(edit self, z: Size, zones: Zones, arrangement: Size) {
  heat = zones.all[z].heat.chunk(arrangement, zones.need.size)
  @open[z] = Open {
    arrangements: [u32(arrangement)],
    most_heat: heat.list(),
    least_heat: heat.list(),
    fewest_watts: zones.all[z].arrangements[arrangement].watts,
    costs: Costs { base: 0 },
  }

  @forget_costs()
}

// Takes the cells that a layout leaves short as the cold ones. `picks` has its arrangements.
pub simd fn Branch.expect_cold_as_in(edit self, zones: Zones, picks: [Size]) {
  var cold = copy zones.need
  for z, zone in zones.all { subtract(edit cold, zone.heat.chunk(picks[z], cold.size)) }
  for b, need in zones.need {
    edit bundle = cold[b]
    for k in 0..bundle_size {
      bundle[k] = if bundle[k] > 0 { need[k] } else { 0 }
    }
  }

  if cold == @cold { return }
  @cold = cold
  @forget_costs()
}

fn Branch.forget_costs(edit self) {
  for edit open in @open { open.costs = Costs { base: -Int(max_extra) } }
  @is_costed = false
}

// Returns the least extra cost of two sets of zones together, for up to `steps` steps between them.
simd fn combine(one: [u32], other: [u32], steps: Size) -> List<u32> {
  size = min(one.size + other.size - 1, steps + 1)
  var both = List.filled(size, max_extra)
  for i, cost in other.first_items(size) {
    if i > 0 and cost == other[i - 1] { continue }
    part = one.first_items(size - i)

    // Neither is over `max_extra`, so this can't overflow.
    for j, edit least in both[i..i + part.size] { least = min(least, part[j] +% cost) }
  }

  for i in 1..size { both[i] = min(both[i], both[i - 1]) }
  both
}

// What the other zones leave to one zone.
data Left {
  need: List<Bundle>,
  need_at_worst: List<Bundle>,
  room: List<Bundle>,
  watts: Int,
  costs: Costs,
}

inline fn subtract(edit from: [Bundle], amounts: [Bundle]) {
  for b, amount in amounts {
    edit left = from[b]
    for k in 0..bundle_size { left[k] = left[k].saturating_sub(amount[k]) }
  }
}

inline fn Branch.left_to(self, zone: Size, zones: Zones, loads: Loads, goal: Goal) -> Left? {
  var need = copy zones.need, room = loads.room(goal.load)
  var need_at_worst = copy zones.need, watts = goal.watts
  for z, open in @open {
    if z == zone { continue }
    subtract(edit need, open.most_heat)
    subtract(edit need_at_worst, open.least_heat)
    subtract(edit room, open.least_load)
    watts -= open.fewest_watts
  }

  steps = try Size.of((watts - @open[zone].fewest_watts).floor_div(goal.watt_step))
  var costs = Costs { base: 0 }
  for z, open in @open {
    if z == zone { continue }
    costs.base += open.costs.base
    if open.costs.extra.size > 1 { costs.extra = combine(costs.extra, open.costs.extra, steps) }
  }

  Left { need, need_at_worst, room, watts, costs }
}

// A zone's cost is a fixed amount, plus its shortfall below some heat at each cell. Returns both.
inline fn Branch.charges(self, z: Size, zones: Zones, left: Left) -> (Int, List<Bundle>) {
  var wanted = copy @cold, earned = 0
  (start, end) = zones.owned_by(z)
  for b, edit bundle in wanted {
    var total: u32 = 0
    if start <= b < end {
      // The owner earns nothing for heat that the others are sure to make needless.
      (at_best, at_worst) = (left.need[b], left.need_at_worst[b])
      for k in 0..bundle_size {
        total = total +% if bundle[k] > 0 { u32(bundle[k].saturating_sub(at_worst[k])) } else { 0 }
      }

      for k in 0..bundle_size {
        bundle[k] = if bundle[k] > 0 { at_worst[k] } else { at_best[k] }
      }

      earned -= total
    } else {
      for k in 0..bundle_size { total = total +% u32(bundle[k]) }
      earned += total
    }
  }

  (-earned, wanted)
}

inline fn shortfall_of(need: [Bundle], heat: [Bundle]) -> u32 {
  var sums = [u32(0); bundle_size]
  for b, wanted in need {
    for k in 0..bundle_size {
      sums[k] = sums[k] +% u32(wanted[k].saturating_sub(heat[b][k]))
    }
  }

  var total: u32 = 0
  for k in 0..bundle_size { total = total +% sums[k] }
  total
}

inline fn fits(loads: [Bundle], room: [Bundle]) -> Bool {
  var over = empty_bundle
  for b, most in room {
    for k in 0..bundle_size { over[k] |= loads[b][k].saturating_sub(most[k]) }
  }

  masks.bitmask_x32(k => over[k] != 0) == 0
}

inline fn lower_to(edit least: [Bundle], values: [Bundle]) {
  for b, edit bundle in least {
    for k in 0..bundle_size { bundle[k] = min(bundle[k], values[b][k]) }
  }
}

inline fn raise_to(edit most: [Bundle], values: [Bundle]) {
  for b, edit bundle in most {
    for k in 0..bundle_size { bundle[k] = max(bundle[k], values[b][k]) }
  }
}

// Closes the arrangements of one zone that can't meet the goal. Returns false if that's all of
// them.
simd fn Branch.sift(edit self, z: Size, zones: Zones, loads: Loads, goal: Goal) -> Bool {
  simd512.enable()
  left = @left_to(z, zones, loads, goal) else return false
  (zone, own_loads) = (zones.all[z], loads.by_zone[z])
  (fixed, wanted) = @charges(z, zones, left)
  edit open = @open[z]
  open.most_heat.fill(empty_bundle)
  open.least_heat.fill([0xffff; bundle_size])
  open.least_load.grow_to(loads.bundles, empty_bundle)
  open.least_load.fill([0xffff; bundle_size])

  var kept = List<(Int, u32)>(), bound = Int.max_value()
  for i in 0..open.arrangements.size {
    a = open.arrangements[i]
    watts = zone.arrangements[a].watts
    load = own_loads.chunk(a, left.room.size)
    if watts > left.watts or not fits(load, left.room) { continue }

    heat = zone.heat.chunk(a, left.need.size)
    own = shortfall_of(wanted, heat)
    steps = min((left.watts - watts) / goal.watt_step, left.costs.extra.size - 1)
    with_others = fixed + Int(own) + left.costs.base + Int(left.costs.extra[steps])
    if with_others > goal.shortfall { continue }
    shortfall = max(with_others, Int(shortfall_of(left.need, heat)))
    if shortfall > goal.shortfall { continue }

    open.arrangements[kept.size] = a
    kept.push((watts, own))
    bound = min(bound, shortfall)
    raise_to(edit open.most_heat, heat)
    lower_to(edit open.least_heat, heat)
    lower_to(edit open.least_load, load)
  }

  open.arrangements.truncate(kept.size)
  (fewest, first) = kept.min() else return false
  open.fewest_watts = fewest
  cheapest = kept.min_by(((_, own)) => own)?.1 else first
  open.costs.base = fixed + Int(cheapest)
  edit extra = open.costs.extra
  extra.clear()
  extra.push(first - cheapest)
  for (watts, own) in kept {
    if own >= first { continue }
    steps = (watts - fewest) / goal.watt_step
    extra.grow_to(steps + 1, first - cheapest)
    extra[steps] = min(extra[steps], own - cheapest)
  }

  for i in 1..extra.size { extra[i] = min(extra[i], extra[i - 1]) }
  @bound = max(@bound, bound)
  true
}

// Sifts each zone, starting with `first`. Returns false if no
// layout is left. Each arrangement that's looked at takes one of the `trials`.
pub fn Branch.narrow(
  edit self,
  first: Size,
  zones: Zones,
  loads: Loads,
  goal: Goal,
  edit trials: Int,
) -> Bool {
  // The first time round, the zones that come later have no costs yet.
  rounds = if replace(edit @is_costed, true) { 1 } else { 2 }
  for step in 0..rounds * @open.size {
    z = (first + step) % @open.size
    trials -= @open[z].arrangements.size + @open.size
    if not @sift(z, zones, loads, goal) { return false }
  }

  true
}

// Returns the zone to divide next, or none if only one layout is left.
pub fn Branch.undecided(self) -> Size? {
  var fewest: Size? = none
  for z, open in @open {
    if open.arrangements.size == 1 { continue }
    if fewest is some(other) and @open[other].arrangements.size <= open.arrangements.size {
      continue
    }

    fewest = z
  }

  fewest
}

// Moves some of a zone's arrangements to a new branch. They're divided by their heat at the cell
// where the other zones know least about it.
pub fn Branch.split_off(edit self, z: Size, zones: Zones) -> Branch {
  var other = copy self
  edit open = @open[z]
  var widest = (0, 0), spread = -1
  for b, most in open.most_heat {
    if b / zones.bundles_each == z and zones.need.size > zones.bundles_each { continue }
    for k in 0..bundle_size {
      gap = Int(most[k]) - Int(open.least_heat[b][k])
      if gap > spread { (widest, spread) = ((b, k), gap) }
    }
  }

  (b, k) = widest
  heats = open.arrangements.map(a => Int(zones.all[z].heat[Int(a) * zones.need.size + b][k]))
  mean = heats.sum() / heats.size
  var warmer = List<u32>(), cooler = List<u32>()
  for i, a in open.arrangements {
    is_warmer = if spread > 0 { heats[i] > mean } else { i % 2 == 0 }
    if is_warmer { warmer.push(a) } else { cooler.push(a) }
  }

  open.arrangements = warmer
  other.open[z].arrangements = cooler
  other
}
