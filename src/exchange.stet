// Radiant exchange between every pair of patches, in vector code on all cores.
//
// The view factors make a square matrix, and one reflection is a product with it. Sixteen sources
// are followed side by side, one in each lane, so that each view factor is loaded once for them
// all.
import parallel
import ./geometry { Element }
import ./scene { Scene, Source, Totals }
import ./view { Targets }

// The stated tolerance. Each total is within 0.1% of the plain calculation's, plus 0.001 W/m² for
// each radiant kilowatt.
pub const relative_tolerance = 1e-3
pub const absolute_tolerance = 1e-6

pub fn tolerance(total: F64) -> F64 { total * relative_tolerance + absolute_tolerance }

const lanes = 16

// Six rows of sums fill twelve of AVX2's sixteen registers.
const band_rows = 6

// The heat at one place, from each of sixteen sources.
type Heat = [F32; lanes]

// The same, for every patch.
type Group = List<Heat>

// Returns the view factors from up to `band_rows` elements, a row each. Any spare rows are zero.
fn band_of_views(targets: Targets, patch_count: Size, elements: [Element]) -> List<F32> {
  var band = List.filled(band_rows * patch_count, F32(0))
  for row, element in elements {
    targets.view_from(element, edit band[row * patch_count..(row + 1) * patch_count])
  }

  band
}

// Returns the heat that arrives at each of a band's elements, given what leaves each patch.
simd fn gather(band: [F32], leaving: [Heat]) -> [Heat; band_rows] {
  require band.size == band_rows * leaving.size

  var sums = [[F32(0); lanes]; band_rows]
  for patch, heat in leaving {
    for row in 0..band_rows {
      share = band[row * leaving.size + patch]
      for k in 0..lanes { sums[row][k] = share.mul_add(heat[k], sums[row][k]) }
    }
  }

  // If `sums` itself were returned, it would be written to memory on every pass of the loop.
  var arriving = [[F32(0); lanes]; band_rows]
  for row in 0..band_rows {
    for k in 0..lanes { arriving[row][k] = sums[row][k] }
  }

  arriving
}

fn direct_heat(scene: Scene, targets: Targets, source: Source) -> List<F64> {
  var heat = List.filled(scene.patches.size, 0.0), shares = List.filled(scene.patches.size, F32(0))
  for emitter in source.emitters {
    targets.view_from(emitter, edit shares)
    for i, share in shares { heat[i] += share }
  }

  for i, patch in scene.patches { heat[i] /= F64(source.emitters.size) * patch.quad.area() }
  heat
}

// Puts each of up to sixteen sources in a lane of its own.
fn interleave(patch_count: Size, sources: [List<F64>]) -> Group {
  var group = List.filled(patch_count, [F32(0); lanes])
  for lane, heats in sources {
    for i, heat in heats { group[i][lane] = F32(heat) }
  }

  group
}

fn reflect(scene: Scene, arriving: Group) -> Group {
  var leaving = copy arriving
  for i, patch in scene.patches {
    for edit heat in leaving[i] { heat *= F32(patch.reflectance) }
  }

  leaving
}

// Each row of the matrix adds up to 1, so no patch receives more than the brightest one sends. That
// bounds all the later reflections together by a geometric series.
fn has_died_away(scene: Scene, leaving: [Group]) -> Bool {
  reflectance = scene.patches.map(patch => patch.reflectance).max() else return true
  negligible = F32(absolute_tolerance / 10.0 * (1.0 - reflectance))
  not leaving.any(group => group.any(heats => heats.any(heat => heat > negligible)))
}

// Returns all the heat that arrives at each patch, given the direct heat.
fn follow_reflections(scene: Scene, matrix: [List<F32>], direct: List<Group>) -> List<Group> {
  var latest = direct, totals = direct
  loop {
    leaving = latest.map(group => reflect(scene, group))
    if has_died_away(scene, leaving) { return totals }

    // Reading the matrix is what takes the time, so every group uses a band while it's in the
    // cache.
    bands = parallel.map(matrix, band => leaving.map(group => gather(band, group)))
    for g, edit group in latest {
      for i, edit heats in group {
        heats = bands[i / band_rows][g][i % band_rows]
        for k in 0..lanes { totals[g][i][k] += heats[k] }
      }
    }
  }
}

// Returns the totals for each source.
pub fn solve(scene: Scene) -> List<Totals> {
  patch_count = scene.patches.size
  targets = Targets(scene.patches.map(patch => patch.quad))
  centres = scene.patches.map(patch => patch.quad.centre())
  matrix = parallel.map(centres.chunks(band_rows).list(), elements => {
    band_of_views(targets, patch_count, elements)
  })

  direct = parallel.map(scene.sources, source => direct_heat(scene, targets, source))
  groups = direct.chunks(lanes).map(sources => interleave(patch_count, sources))
  arriving = follow_reflections(scene, matrix, groups)
  leaving = arriving.map(group => reflect(scene, group))

  // A probe's view factors are used only once, so they aren't kept.
  at_probes = parallel.map(scene.probes.chunks(band_rows).list(), elements => {
    band = band_of_views(targets, patch_count, elements)
    leaving.map(group => gather(band, group))
  })

  List.filled_by(scene.sources.size, source => {
    (group, lane) = (source / lanes, source % lanes)
    Totals {
      patches: arriving[group].map(heats => F64(heats[lane])),
      probes: List.filled_by(scene.probes.size, i => {
        F64(at_probes[i / band_rows][group][i % band_rows][lane])
      }),
    }
  })
}
