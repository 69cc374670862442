// Radiant exchange between every pair of patches, in vector code on all cores.
//
// No matrix of view factors is kept. The room's symmetry leaves a quarter of it (quarter.stet),
// whose long faces are in lengthwise.stet and whose gables are in gables.stet. Sixteen sources are
// followed side by side, one in each lane, so that each view factor is loaded once for them all.
import parallel
import cpu/simd512
import ./clusters { Reflections }
import ./gables
import ./lengthwise { Lengthwise }
import ./probes
import ./quarter { Quarter, Sheets, endways, images, sideways }
import ./rows { Heat, add_scaled, lanes, row_count, row_of, zeros }
import ./scene { Scene, Source, Totals }
import ./view { Targets }

// The stated tolerance. Each total is within 0.1% of the plain calculation's, plus 0.001 W/m² for
// each radiant kilowatt.
pub const relative_tolerance = 1e-3
pub const absolute_tolerance = 1e-6

pub fn tolerance(total: F64) -> F64 { total * relative_tolerance + absolute_tolerance }

// The work on this many bands of patches is shared out at a time, so that little waits to be added.
const bands_at_once = 128

// Adds bands of sums, the first of which is for the patch `first`, to their sheets.
fn add_bands(edit sheets: Sheets, first: Size, bands: [List<Heat>]) {
  sheets.parallel_each((s, edit sheet) => {
    for b, sums in bands {
      if first + b * lanes >= sheet.size { break }
      edit heats = sheet[first..].chunk_up_to(b, lanes)
      add_heat(edit heats, sums.chunk(s, lanes)[..heats.size])
    }
  })
}

// Adds the sums that `band_at` gives for each band of the sheets' patches.
inline fn add_each_band(
  edit sheets: Sheets,
  patch_count: Size,
  band_at: pure fn(Size) -> List<Heat>,
) {
  for first in 0..patch_count by bands_at_once * lanes {
    count = min(bands_at_once, row_count(patch_count - first))
    add_bands(edit sheets, first, parallel.filled_by(count, b => band_at(first + b * lanes)))
  }
}

fn blank_sheets(groups: Size, patch_count: Size) -> Sheets {
  parallel.filled_by(images * groups, _ => List.filled(patch_count, zeros))
}

// Returns the direct heat at the band of patches from `first` on. `mirrored` has the sources as
// each image sees them.
simd fn direct_heat(quarter: Quarter, mirrored: [List<Source>], first: Size) -> List<Heat> {
  simd512.enable()
  pieces = quarter.patches[first..].first_items(lanes)
  targets = Targets(pieces.map(piece => piece.quad))
  per_area = row_of(0, pieces.size, k => 1.0 / pieces[k].quad.area())
  per_image = row_count(mirrored[0].size) * lanes
  var sums = List.filled(images * per_image, zeros)
  for image, sources in mirrored {
    for s, source in sources {
      var heat = zeros
      weight = 1.0 / F32(source.emitters.size)
      for emitter in source.emitters { add_scaled(edit heat, targets.view_from(emitter), weight) }
      edit group = sums.chunk((image * per_image + s) / lanes, lanes)
      for k in 0..lanes { group[k][s % lanes] = heat[k] * per_area[k] }
    }
  }

  // The two halves of a patch that's cut share their heat.
  for k, piece in pieces {
    for direction in [sideways, endways] {
      if Int(piece.cut) & direction == 0 { continue }
      for i in k..sums.size by lanes {
        if (i / per_image) & direction != 0 { continue }
        var mean = zeros
        for half in [i, i + direction * per_image] { add_scaled(edit mean, sums[half], 0.5) }
        (sums[i], sums[i + direction * per_image]) = (mean, mean)
      }
    }
  }

  sums
}

// Adds `scale` times the mix of four images or patterns to each of `sums`.
fn add_mixed(edit sums: Sheets, sheets: Sheets, scale: F32) {
  groups = sheets.size / images
  sums.parallel_each((s, edit sum) => {
    for from in 0..images {
      is_odd = u8(from & (s / groups)).count_ones() == 1
      add_heat(
        edit sum,
        sheets[from * groups + s % groups][..sum.size],
        if is_odd { -scale } else { scale },
      )
    }
  })
}

simd fn add_heat(edit totals: [Heat], heats: [Heat], scale: F32 = 1.0) {
  require totals.size == heats.size

  for i, heat in heats { add_scaled(edit totals[i], heat, scale) }
}

// Returns the most that any of the patches, from `first` on, reflects.
simd fn brightest(quarter: Quarter, heats: [Heat], first: Size) -> F32 {
  var most = zeros
  for i, heat in heats {
    reflectance = quarter.patches[first + i].reflectance
    for k in 0..lanes {
      leaving = heat[k].abs() * reflectance
      most[k] = if leaving > most[k] { leaving } else { most[k] }
    }
  }

  most.max() else panic("a row has lanes")
}

// Reflections between the long faces are cheap, so they're followed until they've shrunk to this
// share before the gables get a turn.
const long_decay = F32(0.02)

// Returns the patterns of all the reflected heat, given the images of the direct heat.
fn follow_reflections(quarter: Quarter, direct: Sheets) -> Sheets {
  (groups, long, count) = (direct.size / images, quarter.long_patch_count(), quarter.patches.size)
  lengthwise = Lengthwise(quarter)

  // Each patch's views add up to 1, so none receives more than the brightest one sends. That bounds
  // all the later reflections together by a geometric series. With four patterns, what's left out
  // is at most a fifth of the tolerance.
  reflectance = quarter.faces.map(face => face.reflectance).max() else panic("a room has faces")
  negligible = F32(absolute_tolerance / 20.0 * (1.0 - reflectance))

  // `fresh` is heat that has yet to be reflected. The long faces reflect to each other first, and
  // `owed` is what they have yet to reflect to the gables.
  var reflected = blank_sheets(groups, count)
  var fresh = blank_sheets(groups, count), owed = blank_sheets(groups, long)
  add_mixed(edit fresh, direct, 0.25)
  add_mixed(edit owed, direct, 0.25)
  loop {
    var is_settled = List.filled(fresh.size, false), is_owing = List.filled(fresh.size, false)
    parallel.each_index(fresh.size, s => {
      edit heat = fresh[s][..long]
      var scratch = lengthwise.scratch(), peak = brightest(quarter, heat, 0)
      enough = max(peak * long_decay, negligible)
      while peak > enough {
        lengthwise.reflect(s / groups, edit heat, edit scratch)
        add_heat(edit reflected[s][..long], heat)
        add_heat(edit owed[s], heat)
        peak = brightest(quarter, heat, 0)
      }

      is_settled[s] = peak <= negligible
      is_owing[s] = brightest(quarter, owed[s], 0) > negligible
    })

    if is_owing.has(true) {
      bands = to_gable(quarter, owed)
      add_bands(edit reflected, long, bands)
      add_bands(edit fresh, long, bands)
      owed.parallel_each((_, edit sheet) => sheet.fill(zeros))
    }

    if fresh.any(sheet => brightest(quarter, sheet[long..], long) > negligible) {
      on_gable = fresh.map(sheet => copy sheet[long..])
      for edit sheet in fresh { sheet[long..].fill(zeros) }
      for first in 0..count by bands_at_once * lanes {
        bands = parallel.filled_by(min(bands_at_once, row_count(count - first)), b => {
          gables.from_gable(quarter, on_gable, first + b * lanes)
        })

        add_bands(edit reflected, first, bands)
        add_bands(edit fresh, first, bands)
        add_bands(edit owed, first, bands)
      }
    } else if not is_settled.has(false) {
      return reflected
    }
  }
}

// This many bands of the gable share each pass over the long faces.
const bands_together = 5

fn to_gable(quarter: Quarter, heat: Sheets) -> List<List<Heat>> {
  long = quarter.long_patch_count()
  count = row_count(quarter.patches.size - long)
  parallel
    .filled_by(count.ceil_div(bands_together), part => {
      first = part * bands_together
      gables.to_gable(quarter, heat, long + first * lanes, min(bands_together, count - first))
    })
    .flatten()
}

// All the heat that arrives at each image of each patch, in W/m² for each radiant watt.
pub data Exchange { quarter: Quarter, arriving: Sheets }

pub fn Exchange.new(scene: Scene) -> Exchange {
  quarter = Quarter(scene.room, scene.patch_size)
  mirrored = List.filled_by(images, image => {
    scene.sources.map(source => {
      Source { emitters: source.emitters.map(emitter => quarter.mirror(emitter, image)) }
    })
  })

  // The direct heat stays as images. As patterns, a hot spot's rounding would show in its mirrors.
  var arriving = blank_sheets(row_count(scene.sources.size), quarter.patches.size)
  add_each_band(edit arriving, quarter.patches.size, first => direct_heat(quarter, mirrored, first))
  add_mixed(edit arriving, follow_reflections(quarter, arriving), 1.0)
  Exchange { quarter, arriving }
}

// Returns one source's heat at each of some patches, as `Quarter.locate` gives them.
pub fn Exchange.heat_at(self, places: [(Size, Size)], source: Size) -> List<F64> {
  groups = @arriving.size / images

  // Rounding can leave a patch that gets no heat a hair below zero.
  places.map(((image, index)) => {
    max(F64(@arriving[image * groups + source / lanes][index][source % lanes]), 0.0)
  })
}

pub fn Exchange.reflections(take self) -> Reflections { Reflections(take @quarter, take @arriving) }

// Returns the totals for each source.
pub fn solve(scene: Scene) -> List<Totals> {
  exchange = Exchange(scene)
  places = scene.patches().map(patch => exchange.quarter.locate(patch.quad.centre()))
  at_patches = parallel.filled_by(scene.sources.size, source => exchange.heat_at(places, source))
  reflections = exchange.reflections()
  at_probes = parallel.map(scene.probes, batch => probes.measure(reflections, batch)).flatten()
  groups = reflections.groups()
  List.filled_by(scene.sources.size, source => {
    Totals {
      patches: at_patches[source],
      probes: List.filled_by(at_probes.size / groups, i => {
        F64(at_probes[i * groups + source / lanes][source % lanes])
      }),
    }
  })
}
