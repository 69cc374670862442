// Radiant exchange between every pair of patches, in vector code on all cores.
//
// The view factors make a square matrix, and one reflection is a product with it. Sixteen sources
// are followed side by side, one in each lane, so that each view factor is loaded once for them
// all.
import parallel
import ./geometry { Element }
import ./rows { Heat, Row, gather_groups, lanes, zeros }
import ./scene { Scene, Source, Totals }
import ./view { Targets, Viewers }

// The stated tolerance. Each total is within 0.1% of the plain calculation's, plus 0.001 W/m² for
// each radiant kilowatt.
pub const relative_tolerance = 1e-3
pub const absolute_tolerance = 1e-6

pub fn tolerance(total: F64) -> F64 { total * relative_tolerance + absolute_tolerance }

// The heat at every patch, from a group of sixteen sources.
type Group = List<Heat>

// Returns the view factors from up to sixteen elements, with a row for each patch.
fn band_of_views(scene: Scene, elements: [Element]) -> List<Row> {
  viewers = Viewers(elements.list())
  scene.patches.map(patch => viewers.view_of(patch.quad))
}

// Returns the heat that arrives at each of a band's elements, for each group in turn.
fn gather_band(band: [Row], leaving: [Group]) -> List<Heat> {
  var arriving = List.filled(leaving.size * lanes, zeros)
  gather_groups(band, edit arriving, g => leaving[g][..])
  arriving
}

fn direct_heat(scene: Scene, targets: [Targets], source: Source) -> List<F64> {
  var heat = List.filled(scene.patches.size, 0.0)
  for emitter in source.emitters {
    for b, block in targets {
      shares = block.view_from(emitter)
      for k, edit total in heat.chunk_up_to(b, lanes) { total += shares[k] }
    }
  }

  for i, patch in scene.patches { heat[i] /= F64(source.emitters.size) * patch.quad.area() }
  heat
}

// Puts each of up to sixteen sources in a lane of its own.
fn interleave(patch_count: Size, sources: [List<F64>]) -> Group {
  var group = List.filled(patch_count, [F32(0); lanes])
  for lane, heats in sources {
    for i, heat in heats { group[i][lane] = F32(heat) }
  }

  group
}

fn reflect(scene: Scene, arriving: Group) -> Group {
  var leaving = copy arriving
  for i, patch in scene.patches {
    for edit heat in leaving[i] { heat *= F32(patch.reflectance) }
  }

  leaving
}

// Each row of the matrix adds up to 1, so no patch receives more than the brightest one sends. That
// bounds all the later reflections together by a geometric series.
fn has_died_away(scene: Scene, leaving: [Group]) -> Bool {
  reflectance = scene.patches.map(patch => patch.reflectance).max() else return true
  negligible = F32(absolute_tolerance / 10.0 * (1.0 - reflectance))
  not leaving.any(group => group.any(heats => heats.any(heat => heat > negligible)))
}

// Returns all the heat that arrives at each patch, given the direct heat.
fn follow_reflections(scene: Scene, matrix: [List<Row>], direct: List<Group>) -> List<Group> {
  var latest = direct, totals = direct
  loop {
    leaving = latest.map(group => reflect(scene, group))
    if has_died_away(scene, leaving) { return totals }

    // Reading the matrix is what takes the time, so every group uses a band while it's in the
    // cache.
    bands = parallel.map(matrix, band => gather_band(band, leaving))
    for g, edit group in latest {
      for i, edit heats in group {
        heats = bands[i / lanes][g * lanes + i % lanes]
        for k in 0..lanes { totals[g][i][k] += heats[k] }
      }
    }
  }
}

// Returns the totals for each source.
pub fn solve(scene: Scene) -> List<Totals> {
  patch_count = scene.patches.size
  targets = scene.patches.chunks(lanes).map(block => Targets(block.map(patch => patch.quad)))
  centres = scene.patches.map(patch => patch.quad.centre())
  matrix = parallel.map(centres.chunks(lanes).list(), elements => band_of_views(scene, elements))

  direct = parallel.map(scene.sources, source => direct_heat(scene, targets, source))
  groups = direct.chunks(lanes).map(sources => interleave(patch_count, sources))
  arriving = follow_reflections(scene, matrix, groups)
  leaving = arriving.map(group => reflect(scene, group))

  // A probe's view factors are used only once, so they aren't kept.
  at_probes = parallel.map(scene.probes.chunks(lanes).list(), elements => {
    gather_band(band_of_views(scene, elements), leaving)
  })

  List.filled_by(scene.sources.size, source => {
    (group, lane) = (source / lanes, source % lanes)
    Totals {
      patches: arriving[group].map(heats => F64(heats[lane])),
      probes: List.filled_by(scene.probes.size, i => {
        F64(at_probes[i / lanes][group * lanes + i % lanes][lane])
      }),
    }
  })
}
