// Radiant exchange between every pair of patches, in vector code on all cores.
//
// No matrix of view factors is kept. The room's symmetry leaves a quarter of it (quarter.stet),
// whose long faces are in lengthwise.stet and whose gables are in gables.stet. Sixteen sources are
// followed side by side, one in each lane, so that each view factor is loaded once for them all.
import parallel
import cpu/simd512
import ./bounces
import ./clusters { Reflections }
import ./probes
import ./quarter { Quarter, Sheets, endways, images, sideways }
import ./rows { Heat, add_scaled, lanes, row_count, row_of, zeros }
import ./scene { Scene, Source, Totals }
import ./sheets { add_bands, each_band }
import ./view { Targets }

// The stated tolerance. Each total is within 0.1% of the plain calculation's, plus 0.001 W/m² for
// each radiant kilowatt.
pub const relative_tolerance = 1e-3
pub const absolute_tolerance = 1e-6

pub fn tolerance(total: F64) -> F64 { total * relative_tolerance + absolute_tolerance }

// Returns the direct heat at the band of patches from `first` on. `mirrored` has the sources as
// each image sees them.
simd fn direct_heat(quarter: Quarter, mirrored: [List<Source>], first: Size) -> List<Heat> {
  simd512.enable()
  pieces = quarter.patches[first..].first_items(lanes)
  targets = Targets(pieces.map(piece => piece.quad))
  per_area = row_of(0, pieces.size, k => 1.0 / pieces[k].quad.area())
  per_image = row_count(mirrored[0].size) * lanes
  var sums = List.filled(images * per_image, zeros)
  for image, sources in mirrored {
    for s, source in sources {
      var heat = zeros
      weight = 1.0 / F32(source.emitters.size)
      for emitter in source.emitters { add_scaled(edit heat, targets.view_from(emitter), weight) }
      edit group = sums.chunk((image * per_image + s) / lanes, lanes)
      for k in 0..lanes { group[k][s % lanes] = heat[k] * per_area[k] }
    }
  }

  // The two halves of a patch that's cut share their heat.
  for k, piece in pieces {
    for direction in [sideways, endways] {
      if Int(piece.cut) & direction == 0 { continue }
      for i in k..sums.size by lanes {
        if (i / per_image) & direction != 0 { continue }
        var mean = zeros
        for half in [i, i + direction * per_image] { add_scaled(edit mean, sums[half], 0.5) }
        (sums[i], sums[i + direction * per_image]) = (mean, mean)
      }
    }
  }

  sums
}

// All the heat that arrives at each image of each patch, in W/m² for each radiant watt.
pub data Exchange { quarter: Quarter, arriving: Sheets }

pub fn Exchange.new(scene: Scene) -> Exchange {
  quarter = Quarter(scene.room, scene.patch_size)
  mirrored = List.filled_by(images, image => {
    scene.sources.map(source => {
      Source { emitters: source.emitters.map(emitter => quarter.mirror(emitter, image)) }
    })
  })

  // The direct heat stays as images. As patterns, a hot spot's rounding would show in its mirrors.
  var arriving = sheets.blank(row_count(scene.sources.size), quarter.patches.size)
  each_band(
    quarter.patches.size,
    first => direct_heat(quarter, mirrored, first),
    (first, bands) => { add_bands(edit arriving, first, bands) },
  )

  bounces.follow(quarter, edit arriving, absolute_tolerance / 2.0)
  Exchange { quarter, arriving }
}

// Returns one source's heat at each of some patches, as `Quarter.locate` gives them.
pub fn Exchange.heat_at(self, places: [(Size, Size)], source: Size) -> List<F64> {
  groups = @arriving.size / images

  // Rounding can leave a patch that gets no heat a hair below zero.
  places.map(((image, index)) => {
    max(F64(@arriving[image * groups + source / lanes][index][source % lanes]), 0.0)
  })
}

pub fn Exchange.reflections(take self) -> Reflections { Reflections(take @quarter, take @arriving) }

// Returns the totals for each source.
pub fn solve(scene: Scene) -> List<Totals> {
  exchange = Exchange(scene)
  places = scene.patches().map(patch => exchange.quarter.locate(patch.quad.centre()))
  at_patches = parallel.filled_by(scene.sources.size, source => exchange.heat_at(places, source))
  reflections = exchange.reflections()
  at_probes = parallel.map(scene.probes, batch => probes.measure(reflections, batch)).flatten()
  groups = reflections.groups()
  List.filled_by(scene.sources.size, source => {
    Totals {
      patches: at_patches[source],
      probes: List.filled_by(at_probes.size / groups, i => {
        F64(at_probes[i * groups + source / lanes][source % lanes])
      }),
    }
  })
}
