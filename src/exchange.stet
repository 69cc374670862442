// Radiant exchange between every pair of patches, in vector code on all cores.
//
// No matrix of view factors is kept. The room's symmetry leaves a quarter of it (quarter.stet),
// whose long faces are in lengthwise.stet and whose gables are in gables.stet. Sixteen sources are
// followed side by side, one in each lane, so that each view factor is loaded once for them all.
import parallel
import cpu/simd512
import ./bounces
import ./clusters { Reflections }
import ./probes
import ./quarter { Piece, Quarter, Sheets, endways, images, sideways }
import ./rows { Heat, add_scaled, lanes, row_count, row_of, zeros }
import ./scene { Scene, Source, Totals }
import ./sheets { add_bands, each_band }
import ./view { Targets, Viewers }

// The stated tolerance. Each total is within 0.1% of the plain calculation's, plus 0.001 W/m² for
// each radiant kilowatt.
pub const relative_tolerance = 1e-3
pub const absolute_tolerance = 1e-6

pub fn tolerance(total: F64) -> F64 { total * relative_tolerance + absolute_tolerance }

// Returns the direct heat at up to sixteen patches, as sixteen values for each sheet. `mirrored`
// has the sources as each image sees them.
simd fn direct_heat(mirrored: [List<Source>], pieces: [Piece]) -> List<Heat> {
  simd512.enable()
  targets = Targets(pieces.map(piece => piece.quad))
  per_area = row_of(0, pieces.size, k => 1.0 / pieces[k].quad.area())
  per_image = row_count(mirrored[0].size) * lanes
  var sums = List.filled(images * per_image, zeros)
  for image, sources in mirrored {
    for s, source in sources {
      var heat = zeros
      weight = 1.0 / F32(source.emitters.size)
      for emitter in source.emitters { add_scaled(edit heat, targets.view_from(emitter), weight) }
      edit group = sums.chunk((image * per_image + s) / lanes, lanes)
      for k in 0..lanes { group[k][s % lanes] = heat[k] * per_area[k] }
    }
  }

  // The two halves of a patch that's cut share their heat.
  for k, piece in pieces {
    for direction in [sideways, endways] {
      if Int(piece.cut) & direction == 0 { continue }
      for i in k..sums.size by lanes {
        if (i / per_image) & direction != 0 { continue }
        var mean = zeros
        for half in [i, i + direction * per_image] { add_scaled(edit mean, sums[half], 0.5) }
        (sums[i], sums[i + direction * per_image]) = (mean, mean)
      }
    }
  }

  sums
}

// A patch and its mirror images are added up together, so rounding can put up to this share of
// one's reflected heat into another.
const mirror_error = F32(1e-5)

// That matters only for a source that makes some patch reflect more than this for each watt, which
// takes a heater within about half a metre of it.
const glaring = F32(0.3)

// Returns the patches whose heat that rounding might put out by half the tolerance, for each image.
fn doubtful_patches(quarter: Quarter, arriving: Sheets) -> List<List<Size>> {
  groups = arriving.size / images
  peaks = parallel.map(arriving, sheet => bounces.brightest(quarter, sheet))
  var glares = List<Size>()
  for source in 0..groups * lanes {
    if peaks.chunks(groups).any(image => image[source / lanes][source % lanes] > glaring) {
      glares.push(source)
    }
  }

  parallel.filled_by(images, image => {
    List.filled_by(quarter.patches.size, patch => Size(patch)).filter(patch => {
      glares.any(source => {
        (g, k) = (source / lanes, source % lanes)
        allowed = F32(tolerance(arriving[image * groups + g][patch][k]) / 2.0)
        arriving.chunks(groups).any(other => other[g][patch][k] * mirror_error > allowed)
      })
    })
  })
}

// Adds up the heat at some patches of one image again, from every patch, with no use of patterns.
fn add_up_again(
  room: Reflections,
  mirrored: [List<Source>],
  image: Size,
  patches: [Size],
) -> List<Heat> {
  pieces = patches.map(patch => room.quarter.patches[patch])
  var sums = copy direct_heat(mirrored, pieces).chunk(image, room.groups() * lanes)
  every_patch = List.filled_by(room.quarter.patches.size, patch => Size(patch))
  for other in 0..images {
    from = Viewers(pieces.map(piece => room.quarter.mirror(piece.centre, image ^ other)))
    room.add_patches(every_patch, other, [from], edit sums)
  }

  sums
}

// Returns all the heat that arrives at each patch, in W/m² for each radiant watt.
pub fn follow(scene: Scene) -> Reflections {
  quarter = Quarter(scene.room, scene.patch_size)
  count = quarter.patches.size
  mirrored = List.filled_by(images, image => {
    scene.sources.map(source => {
      Source { emitters: source.emitters.map(emitter => quarter.mirror(emitter, image)) }
    })
  })

  var arriving = sheets.blank(row_count(scene.sources.size), count)
  each_band(
    count,
    first => direct_heat(mirrored, quarter.patches[first..].first_items(lanes)),
    (first, bands) => { add_bands(edit arriving, first, bands) },
  )

  bounces.follow(quarter, edit arriving, absolute_tolerance / 2.0)
  doubtful = doubtful_patches(quarter, arriving)
  var room = Reflections(quarter, arriving)

  // The second time, a doubtful patch's neighbours have been corrected too.
  for _ in 0..2 {
    for image, patches in doubtful {
      bands = patches.chunks(lanes).list()
      for b, sums in parallel.map(bands, band => add_up_again(room, mirrored, image, band)) {
        room.correct(image, bands[b], sums)
      }
    }
  }

  room
}

// Returns the totals for each source.
pub fn solve(scene: Scene) -> List<Totals> {
  reflections = follow(scene)
  places = scene.patches().map(patch => reflections.quarter.locate(patch.quad.centre()))
  at_patches = parallel.filled_by(scene.sources.size, source => reflections.heat_at(places, source))
  at_probes = parallel.map(scene.probes, batch => probes.measure(reflections, batch)).flatten()
  groups = reflections.groups()
  List.filled_by(scene.sources.size, source => {
    Totals {
      patches: at_patches[source],
      probes: List.filled_by(at_probes.size / groups, i => {
        F64(at_probes[i * groups + source / lanes][source % lanes])
      }),
    }
  })
}
