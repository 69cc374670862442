// A set of layouts, given by the arrangements that are still open in each zone, and the narrowing
// of it.
//
// An arrangement is closed if it fails even with the best that's open elsewhere: the most heat at
// every cell, the least at every watched gauge, and the least shortfall in the other zones' own
// cells for the watts that are left. Closing some makes that best less good, which closes more.
import masks
import cpu/simd512
import ./zones { Bundle, Zones, bundle_size, empty_bundle }

// A load is the heat at a gauge, rounded down, on a scale that has its limit at this.
pub const full_load = 60_000

// The gauges that have ruled a layout out. A few of them rule out nearly all that the rest would.
pub type Watched {
  gauges: Set<(Size, Size)> = Set(),
  bundles: Size = 0,
  // For each zone, each arrangement's load at each gauge.
  loads: List<List<Bundle>>,
}

pub fn Watched.new(zones: Zones) -> Watched { Watched { loads: List.filled(zones.all.size, []) } }

// Starts to watch a surface's gauge. `heat` gives a fitting's reading there.
pub fn Watched.add(edit self, zones: Zones, gauge: (Size, Size), limit: Int, heat: fn(Int) -> Int) {
  if @gauges.has(gauge) { return }
  (bundle, lane) = (@gauges.size / bundle_size, @gauges.size % bundle_size)
  @gauges.add(gauge)
  if bundle == @bundles {
    @bundles += 1
    for z, zone in zones.all {
      var wider = List<Bundle>()
      for a in 0..zone.arrangements.size {
        wider.extend(@loads[z].chunk(a, bundle))
        wider.push(empty_bundle)
      }

      @loads[z] = wider
    }
  }

  added = List.filled_by(
    zones.warmth.size,
    f => u16(min(min(heat(f), 2 * limit) * full_load / limit, 0xffff)),
  )
  for z, zone in zones.all {
    edit loads = @loads[z]
    for a in 1..zone.arrangements.size {
      arrangement = zone.arrangements[a]
      before = loads[arrangement.earlier * @bundles + bundle][lane]
      loads[a * @bundles + bundle][lane] = before.saturating_add(added[arrangement.fitting])
    }
  }
}

// What a layout mustn't exceed. The shortfall is in the cells' units. Watts are compared in steps,
// in a way that never closes too much.
pub data Goal { watts: Int, shortfall: Int, load: u16, watt_step: Int }

// A zone's open arrangements, and bounds that hold for all of them.
pub type Open {
  pub readonly arrangements: List<u32>,
  most_heat: List<Bundle>,
  least_heat: List<Bundle>,
  least_load: List<Bundle> = [],
  fewest_watts: Int = 0,
  // The least shortfall in the zone's own cells, for up to each number of steps above the fewest
  // watts. The last holds for any more.
  shortfalls: List<u32> = [0],
}

pub type Branch {
  pub readonly open: List<Open>,
  // No layout here has a smaller shortfall, in the cells' units.
  pub readonly bound: Int = 0,
}

// Opens the one arrangement that `fixed` gives for a zone, or else all of them.
pub fn Branch.new(zones: Zones, fixed: fn(Int) -> Size?) -> Branch {
  bundles = zones.need.size
  open = List.filled_by(zones.all.size, z => {
    if fixed(z) is some(a) {
      heat = zones.all[z].heat.chunk(a, bundles)
      fewest_watts = zones.all[z].arrangements[a].watts
      Open { arrangements: [u32(a)], most_heat: heat.list(), least_heat: heat.list(), fewest_watts }
    } else {
      Open {
        arrangements: List.filled_by(zones.all[z].arrangements.size, a => u32(a)),
        most_heat: zones.need,
        least_heat: List.filled(bundles, empty_bundle),
      }
    }
  })

  Branch { open }
}

// Returns the least shortfall of two sets of zones together, for up to `steps` steps between them.
simd fn combine(one: [u32], other: [u32], steps: Size) -> List<u32> {
  size = min(one.size + other.size - 1, steps + 1)
  var both = List.filled(size, one[0] + other[0])
  for i, shortfall in other.first_items(size) {
    if i > 0 and shortfall == other[i - 1] { continue }
    part = one.first_items(size - i)

    // A house's cells need less than 2^31 in all.
    for j, edit least in both[i..i + part.size] { least = min(least, part[j] +% shortfall) }
  }

  for i in 1..size { both[i] = min(both[i], both[i - 1]) }
  both
}

// What the other zones, at their best, leave to one zone.
data Left { need: List<Bundle>, room: List<Bundle>, watts: Int, shortfalls: List<u32> }

inline fn subtract(edit from: [Bundle], amounts: [Bundle]) {
  for b, amount in amounts {
    edit left = from[b]
    for k in 0..bundle_size { left[k] = left[k].saturating_sub(amount[k]) }
  }
}

inline fn Branch.left_to(self, zone: Size, zones: Zones, watched: Watched, goal: Goal) -> Left? {
  var need = copy zones.need, room = List.filled(watched.bundles, [goal.load; bundle_size])
  var watts = goal.watts
  for z, open in @open {
    if z == zone { continue }
    subtract(edit need, open.most_heat)
    subtract(edit room, open.least_load)
    watts -= open.fewest_watts
  }

  steps = try Size.of((watts - @open[zone].fewest_watts).floor_div(goal.watt_step))
  var shortfalls: List<u32> = [0]
  for z, open in @open {
    if z == zone { continue }
    if open.shortfalls.size == 1 {
      for edit shortfall in shortfalls { shortfall += open.shortfalls[0] }
    } else {
      shortfalls = combine(shortfalls, open.shortfalls, steps)
    }
  }

  Left { need, room, watts, shortfalls }
}

inline fn shortfall_of(need: [Bundle], heat: [Bundle]) -> u32 {
  var sums = [u32(0); bundle_size]
  for b, wanted in need {
    for k in 0..bundle_size {
      sums[k] = sums[k] +% u32(wanted[k].saturating_sub(heat[b][k]))
    }
  }

  var total: u32 = 0
  for k in 0..bundle_size { total = total +% sums[k] }
  total
}

inline fn fits(loads: [Bundle], room: [Bundle]) -> Bool {
  var over = empty_bundle
  for b, most in room {
    for k in 0..bundle_size { over[k] |= loads[b][k].saturating_sub(most[k]) }
  }

  masks.bitmask_x32(k => over[k] != 0) == 0
}

inline fn lower_to(edit least: [Bundle], values: [Bundle]) {
  for b, edit bundle in least {
    for k in 0..bundle_size { bundle[k] = min(bundle[k], values[b][k]) }
  }
}

inline fn raise_to(edit most: [Bundle], values: [Bundle]) {
  for b, edit bundle in most {
    for k in 0..bundle_size { bundle[k] = max(bundle[k], values[b][k]) }
  }
}

// Closes the arrangements of one zone that can't meet the goal. Returns false if that's all of
// them.
simd fn Branch.sift(edit self, z: Size, zones: Zones, watched: Watched, goal: Goal) -> Bool {
  simd512.enable()
  left = @left_to(z, zones, watched, goal) else return false
  (zone, loads, each) = (zones.all[z], watched.loads[z], zones.bundles_each())
  edit open = @open[z]
  open.most_heat.fill(empty_bundle)
  open.least_heat.fill([0xffff; bundle_size])
  open.least_load.grow_to(watched.bundles, empty_bundle)
  open.least_load.fill([0xffff; bundle_size])

  var kept = List<(Int, u32)>(), bound = Int.max_value()
  for i in 0..open.arrangements.size {
    a = open.arrangements[i]
    watts = zone.arrangements[a].watts
    load = loads.chunk(a, left.room.size)
    if watts > left.watts or not fits(load, left.room) { continue }

    heat = zone.heat.chunk(a, left.need.size)
    own = shortfall_of(left.need.chunk(z, each), heat.chunk(z, each))
    steps = min((left.watts - watts) / goal.watt_step, left.shortfalls.size - 1)
    with_others = Int(own) + Int(left.shortfalls[steps])
    if with_others > goal.shortfall { continue }
    shortfall = max(with_others, Int(shortfall_of(left.need, heat)))
    if shortfall > goal.shortfall { continue }

    open.arrangements[kept.size] = a
    kept.push((watts, own))
    bound = min(bound, shortfall)
    raise_to(edit open.most_heat, heat)
    lower_to(edit open.least_heat, heat)
    lower_to(edit open.least_load, load)
  }

  open.arrangements.truncate(kept.size)
  (fewest, first) = kept.min() else return false
  open.fewest_watts = fewest
  open.shortfalls.clear()
  open.shortfalls.push(first)
  for (watts, own) in kept {
    steps = (watts - fewest) / goal.watt_step
    if own >= first { continue }
    open.shortfalls.grow_to(steps + 1, first)
    open.shortfalls[steps] = min(open.shortfalls[steps], own)
  }

  for i in 1..open.shortfalls.size {
    open.shortfalls[i] = min(open.shortfalls[i], open.shortfalls[i - 1])
  }

  @bound = max(@bound, bound)
  true
}

// Sifts each zone, starting with `first`, until little more is being closed. Returns false if no
// layout is left. Each arrangement that's looked at takes one of the `trials`.
pub fn Branch.narrow(
  edit self,
  first: Size,
  zones: Zones,
  watched: Watched,
  goal: Goal,
  edit trials: Int,
) -> Bool {
  loop {
    var share_left = 1.0
    for step in 0..@open.size {
      z = (first + step) % @open.size
      before = @open[z].arrangements.size
      trials -= before + @open.size
      if not @sift(z, zones, watched, goal) { return false }
      share_left *= F64(@open[z].arrangements.size) / F64(before)
    }

    if share_left > 0.5 { return true }
  }
}

// Returns the zone to divide next, or none if only one layout is left.
pub fn Branch.undecided(self) -> Size? {
  var fewest: Size? = none
  for z, open in @open {
    if open.arrangements.size == 1 { continue }
    if fewest is some(other) and @open[other].arrangements.size <= open.arrangements.size {
      continue
    }

    fewest = z
  }

  fewest
}

// Moves some of a zone's arrangements to a new branch. They're divided by their heat at the cell
// where the other zones know least about it.
pub fn Branch.split_off(edit self, z: Size, zones: Zones) -> Branch {
  var other = copy self
  edit open = @open[z]
  var widest = (0, 0), spread = -1
  for b, most in open.most_heat {
    if b / zones.bundles_each() == z and @open.size > 1 { continue }
    for k in 0..bundle_size {
      gap = Int(most[k]) - Int(open.least_heat[b][k])
      if gap > spread { (widest, spread) = ((b, k), gap) }
    }
  }

  (b, k) = widest
  heats = open.arrangements.map(a => Int(zones.all[z].heat[Int(a) * zones.need.size + b][k]))
  mean = heats.sum() / heats.size
  var warmer = List<u32>(), cooler = List<u32>()
  for i, a in open.arrangements {
    is_warmer = if spread > 0 { heats[i] > mean } else { i % 2 == 0 }
    if is_warmer { warmer.push(a) } else { cooler.push(a) }
  }

  open.arrangements = warmer
  other.open[z].arrangements = cooler
  other
}
