// The search's view of a house: a few zones of neighbouring mounts, each with a list of every way
// to fill it. A layout is one arrangement from each zone.
//
// The sleeping patches are gathered into cells, and each cell belongs to the zone that warms it
// most. A cell's shortfall lets its warm patches make up for its cold ones, and its heat is rounded
// up, so it's never more than its patches' shortfall.
import math
import parallel
import ./brief { Brief }
import ./rules
import ./study { Layout, Study }

// About this many bundles of cells are shared among the zones.
const wanted_bundles = 10

pub const bundle_size = 32

// Values for 32 cells, or for 32 gauges.
pub type Bundle = [u16; bundle_size]

pub const empty_bundle = [u16(0); bundle_size]

// An arrangement adds a fitting to an earlier one. A zone's first has only its `kept` ones.
pub data Arrangement { earlier: Size, fitting: Size, watts: Int }

fn has_any(arrangements: [Arrangement], arrangement: Size, fittings: Set<Size>) -> Bool {
  if fittings.is_empty() { return false }
  var at = arrangement
  while at != 0 and not fittings.has(arrangements[at].fitting) { at = arrangements[at].earlier }
  at != 0
}

pub data Zone {
  kept: Layout = [],
  arrangements: List<Arrangement>,
  // Each arrangement's heat at every cell of the house. No cell needs more than a u16 holds.
  heat: List<Bundle>,
}

pub fn Zone.fittings(self, arrangement: Size) -> Layout {
  var fittings = copy @kept, at = arrangement
  while at != 0 {
    fittings.push(@arrangements[at].fitting)
    at = @arrangements[at].earlier
  }

  fittings
}

pub data Zones {
  all: List<Zone>,
  // The fittings that a layout may have.
  fittings: List<Size>,
  // For each of the study's fittings, those in other zones that it clashes with. No arrangement has
  // a clash.
  clashes: List<Set<Size>>,
  // The heat that each cell needs. Each of the first zones in turn owns some bundles.
  need: List<Bundle>,
  bundles_each: Size,
  // A cell's heat is its patches' total, in units of this many hundredths of a W/m².
  unit: Int,
}

// A mount, with the fittings that would give some warmth, and the most that they give each patch.
data Place { fittings: List<Size>, warmth: List<F32> }

fn places_of(brief: Brief) -> List<Place> {
  (study, warmth) = (brief.study, brief.warmth)
  var places = List<Place>()
  useful = brief.addable().filter(f => warmth[f].any(heat => heat > 0))
  for _, fittings in useful.group_by(f => study.fittings[f].mount) {
    var most = List.filled(brief.patches.size, F32(0))
    for f in fittings {
      for p, heat in warmth[f] { most[p] = max(most[p], F32(heat)) }
    }

    places.push(Place { fittings, warmth: most })
  }

  places
}

// Returns the place that gives each patch the most heat.
simd fn warmest_places(places: [Place], patch_count: Size) -> List<u32> {
  var warmest = List.filled(patch_count, u32(0)), most = List.filled(patch_count, F32(0))
  for number, place in places {
    for p, heat in place.warmth[..patch_count] {
      (warmest[p], most[p]) = if heat > most[p] {
        (u32(number), heat)
      } else {
        (warmest[p], most[p])
      }
    }
  }

  warmest
}

// A zone doesn't take a place whose tie to it is less than this share of its last one's.
const weakest_tie = F32(0.4)

// Divides places among zones. Each zone starts from the place that has least to do with the rest,
// and grows by the one that warms the most nearly the same patches as it does.
fn join(places: [Place], max_arrangements: Size) -> List<List<Size>> {
  sizes = places.map(place => math.dot(place.warmth, place.warmth).sqrt())
  ties = parallel.filled_by(places.size, a => {
    List.filled_by(
      places.size,
      b => math.dot(places[a].warmth, places[b].warmth) / (sizes[a] * sizes[b]),
    )
  })

  var zones = List<List<Size>>(), waiting = List.filled_by(places.size, p => Size(p))
  while waiting.find_min_by(p => waiting.sum(other => ties[p][other])) is some(start) {
    var zone: List<Size> = [waiting.remove(start)], last_tie = F32(0)
    var count = places[zone[0]].fittings.size + 1
    while waiting.find_max_by(p => zone.sum(member => ties[p][member])) is some(next) {
      tie = zone.sum(member => ties[waiting[next]][member])
      count *= places[waiting[next]].fittings.size + 1
      if count > max_arrangements or tie < weakest_tie * last_tie { break }
      zone.push(waiting.remove(next))
      last_tie = tie
    }

    zones.push(zone)
  }

  zones
}

// Cuts some patches into `count` cells, in halves by the place whose heat varies most among them.
fn add_cells(places: [Place], edit patches: [Size], count: Size, edit cells: List<List<Size>>) {
  if count == 1 {
    cells.push(patches.list())
    return
  }

  if places.max_by(place => spread(place.warmth, patches)) is some(place) {
    patches.sort_by(p => place.warmth[p])
  }

  middle = patches.size * (count / 2) / count
  add_cells(places, edit patches[..middle], count / 2, edit cells)
  add_cells(places, edit patches[middle..], count - count / 2, edit cells)
}

fn spread(warmth: [F32], patches: [Size]) -> F32 {
  var low = F32.infinity(), high = F32(0)
  for p in patches {
    low = if warmth[p] < low { warmth[p] } else { low }
    high = if warmth[p] > high { warmth[p] } else { high }
  }

  high - low
}

inline fn bundled(cells: [List<Size>], value: fn([Size]) -> Int) -> List<Bundle> {
  cells.chunks(bundle_size).map(part => {
    var bundle = empty_bundle
    for k, cell in part { bundle[k] = u16(value(cell)) }
    bundle
  })
}

// Lists every way to fill some places within the supply, with no clash. `heat` is each fitting's.
simd fn arrange(
  study: Study,
  places: [Place],
  clashes: [Set<Size>],
  heat: [List<Bundle>],
  bundles: Size,
) -> Zone {
  var arrangements: List<Arrangement> = [Arrangement { earlier: 0, fitting: 0, watts: 0 }]
  for place in places {
    for earlier in 0..arrangements.size {
      for fitting in place.fittings {
        if has_any(arrangements, earlier, clashes[fitting]) { continue }
        watts = arrangements[earlier].watts + rules.watts(study, [fitting])
        if watts <= study.house.supply_watts {
          arrangements.push(Arrangement { earlier, fitting, watts })
        }
      }
    }
  }

  var sums = List.filled(arrangements.size * bundles, empty_bundle)
  for a in 1..arrangements.size {
    for b, added in heat[arrangements[a].fitting] {
      before = sums[arrangements[a].earlier * bundles + b]
      edit after = sums[a * bundles + b]
      for k in 0..bundle_size { after[k] = before[k].saturating_add(added[k]) }
    }
  }

  Zone { arrangements, heat: sums }
}

// Returns a zone with just one arrangement, which has all the kept fittings.
fn kept_zone(brief: Brief, take heat: List<Bundle>) -> Zone {
  only = Arrangement { earlier: 0, fitting: 0, watts: rules.watts(brief.study, brief.kept) }
  Zone { kept: brief.kept, arrangements: [only], heat }
}

// Keeps just the clashes of a fitting in one zone with a fitting in another.
fn between_zones(clashes: [Set<Size>], zones: [List<Place>]) -> List<Set<Size>> {
  members = zones.map(zone => Set.of(zone.flat_map(place => place.fittings)))
  var found = List.filled(clashes.size, Set<Size>())
  for own in members {
    for f in own {
      for g in clashes[f] {
        if not own.has(g) and members.any(other => other.has(g)) { found[f].add(g) }
      }
    }
  }

  found
}

// Mounts are joined into a zone while it has no more than `max_arrangements`.
pub fn Zones.new(brief: Brief, max_arrangements: Size = 1024) -> Zones {
  (study, target) = (brief.study, brief.target.units)
  places = places_of(brief)
  place_count = places.size

  // A place that's the warmest for few patches or none spreads its heat over several zones' cells.
  // Such places get zones of their own, which have no cells.
  warmest = warmest_places(places, brief.patches.size)
  var main = List<Place>(), minor = List<Place>()
  for number, place in take places {
    is_main = 4 * place_count * warmest.count(p => p == number) >= warmest.size
    if is_main { main.push(place) } else { minor.push(place) }
  }

  // If nothing gives any warmth, there's one zone with no mounts.
  members = if main.is_empty() {
    List.filled(1, List<Size>())
  } else {
    join(main, max_arrangements)
  }

  var owned = List.filled(members.size, List<Size>())
  for p, place in warmest_places(main, brief.patches.size) {
    owned[members.find_where(zone => zone.has(place)) else 0].push(p)
  }

  bundles_each = max(wanted_bundles / members.size, 1)
  cells = parallel
    .map(owned, patches => {
      var order = copy patches, found = List<List<Size>>()
      add_cells(main, edit order, bundles_each * bundle_size, edit found)
      found
    })
    .flatten()

  largest = cells.map(cell => cell.size).max() else panic("there's always a zone")
  unit = max((largest * target).ceil_div(0xffff), 1)
  need = bundled(cells, cell => cell.size * target / unit)
  heat = parallel.map(brief.warmth, patches => {
    if patches.is_empty() { return [] }
    bundled(cells, cell => cell.sum(p => Int(patches[p])).ceil_div(unit))
  })

  lists = members.map(zone => zone.map(p => main[p]))
    + join(minor, max_arrangements).map(zone => zone.map(p => minor[p]))
  clashes = study.clashes(brief.fittings)
  var all = parallel.map(lists, list => arrange(study, list, clashes, heat, need.size))
  if not brief.kept.is_empty() {
    given = brief.need_with(brief.kept).map(missing => target - missing)
    all.push(kept_zone(brief, bundled(cells, cell => cell.sum(p => given[p]).ceil_div(unit))))
  }

  Zones {
    all,
    fittings: brief.fittings,
    clashes: between_zones(clashes, lists),
    need,
    bundles_each,
    unit,
  }
}

// Returns where a zone's own bundles start and end.
pub fn Zones.owned_by(self, zone: Size) -> (Size, Size) {
  (min(zone * @bundles_each, @need.size), min((zone + 1) * @bundles_each, @need.size))
}
