// Follows reflections until they've died away.
//
// A *round* reflects what's waiting on the gables, then follows the cheaper reflections between the
// long faces for a while, and then reflects to the gables all that the long faces have received.
import math { pi }
import parallel
import cpu/simd512
import ./gables
import ./lengthwise { Lengthwise }
import ./quarter { Quarter, Sheets, images }
import ./rows { Heat, Row, add_scaled, lanes, row_count, zeros }
import ./sheets { add_bands, add_heat, add_mixed, each_band }
import ./shortcut { Blend, find_changes }

// In a round, reflections between the long faces are followed until they've shrunk to this share.
const long_decay = F32(0.02)

// This many bands of the gable share each pass over the long faces.
const bands_together = 5

inline fn raise(edit most: Row, heat: Heat, reflectance: F32) {
  for k in 0..lanes {
    leaving = heat[k].abs() * reflectance
    most[k] = if leaving > most[k] { leaving } else { most[k] }
  }
}

// Returns the most that any patch reflects from each source. The heat starts at the patch `first`.
pub simd fn brightest(quarter: Quarter, heats: [Heat], first: Size = 0) -> Row {
  simd512.enable()
  var most = zeros
  for i, heat in heats {
    raise(edit most, heat, quarter.patches[first + i].reflectance)
  }

  most
}

fn largest(row: Row) -> F32 { row.max() else panic("a row has lanes") }

// Returns a bound on what any image of any patch reflects, given the brightest in each pattern.
fn over_all_images(patterns: [Row]) -> F32 {
  var sums = List.filled(patterns.size / images, zeros)
  for s, most in patterns { add_scaled(edit sums[s % sums.size], most, 1.0) }
  sums.map(largest).max() else 0.0
}

// Patterns of heat that has arrived at the quarter's patches, and has yet to be reflected.
data Waiting { long: Sheets, gable: Sheets }

type Bounces {
  quarter: read Quarter,
  lengthwise: Lengthwise,
  // Reflections that are no brighter than this can be left out.
  negligible: F32,
  waiting: Waiting,
  // What the long faces have received in this round. They have yet to reflect it to the gables.
  received: Sheets,
}

fn Bounces.is_negligible(self, long: Sheets) -> Bool {
  peaks = parallel.filled_by(long.size, s => next_arrival(@quarter, long[s], @waiting.gable[s]))
  over_all_images(peaks) <= @negligible
}

fn Bounces.from_gables(edit self) {
  (quarter, long) = (@quarter, @quarter.long_patch_count())
  blank = sheets.blank(@received.size / images, quarter.patches.size - long)
  leaving = replace(edit @waiting.gable, blank)
  each_band(
    long,
    first => gables.from_gable(quarter, leaving, first),
    (first, bands) => {
      add_bands(edit @waiting.long, first, bands)
      add_bands(edit @received, first, bands)
    },
  )

  each_band(
    quarter.patches.size - long,
    first => gables.from_gable(quarter, leaving, long + first),
    (first, bands) => { add_bands(edit @waiting.gable, first, bands) },
  )
}

fn Bounces.between_long_faces(edit self) {
  (quarter, lengthwise, floor) = (@quarter, @lengthwise, @negligible / F32(2 * images))
  edit waiting = @waiting.long[..]
  edit received = @received[..]
  groups = waiting.size / images
  parallel.each_index(waiting.size, s => {
    var scratch = lengthwise.scratch(), peak = largest(brightest(quarter, waiting[s]))
    enough = max(peak * long_decay, floor)
    while peak > enough {
      lengthwise.reflect(s / groups, edit waiting[s], edit scratch)
      add_heat(edit received[s], waiting[s])
      peak = largest(brightest(quarter, waiting[s]))
    }
  })
}

// Returns what the long faces' heat brings to each band of the gable.
fn to_gables(quarter: Quarter, heat: Sheets) -> List<List<Heat>> {
  long = quarter.long_patch_count()
  count = row_count(quarter.patches.size - long)
  parallel
    .filled_by(count.ceil_div(bands_together), part => {
      first = part * bands_together
      gables.to_gable(quarter, heat, long + first * lanes, min(bands_together, count - first))
    })
    .flatten()
}

// Adds all that has arrived in a round to the totals, and clears `received` for the next.
fn Bounces.deliver(edit self, at_gables: Sheets, edit totals: Sheets) {
  long = @quarter.long_patch_count()
  add_mixed(edit totals, 0, @received, long, 1.0)
  add_mixed(edit totals, long, at_gables, @quarter.patches.size - long, 1.0)
  @received.parallel_each((_, edit sheet) => sheet.fill(zeros))
}

// Returns a bound on what any patch receives from each source's next reflection.
fn next_arrival(quarter: Quarter, long: [Heat], gable: [Heat]) -> Row {
  // The nearer gable fills at most half of a patch's view, and the other is half the house away.
  (area, distance) = (2.0 * quarter.gable().quad.area(), quarter.room.length / 2.0)
  gable_view = F32(min(0.5 + area / (pi * distance * distance), 1.0))
  (from_long, from_gable) = (brightest(quarter, long), brightest(quarter, gable, long.size))
  var most = from_long
  for k in 0..lanes {
    most[k] += gable_view * max(from_gable[k] - from_long[k], 0.0)
  }

  most
}

// Takes a shortcut from the end of a round, on each sheet where that leaves less waiting. Returns
// all that has arrived at the gables.
fn Bounces.take_shortcut(edit self, take before: Waiting) -> Sheets {
  quarter = @quarter
  Waiting { long: long_before, gable: gable_before } = take before
  var long_left = long_before, gable_left = gable_before, at_gables = copy @waiting.gable
  edit long = @waiting.long[..]
  edit gable = @waiting.gable[..]
  edit received = @received[..]
  parallel.each_index(long.size, s => {
    find_changes(long[s], edit long_left[s])
    find_changes(gable[s], edit gable_left[s])
    blend = Blend.cancelling([long[s][..], gable[s][..]], [long_left[s][..], gable_left[s][..]])
    blend.leave(long[s], edit long_left[s])
    blend.leave(gable[s], edit gable_left[s])
    left = largest(next_arrival(quarter, long_left[s], gable_left[s]))
    if left < largest(next_arrival(quarter, long[s], gable[s])) {
      blend.repeat(edit received[s])
      blend.repeat(edit at_gables[s])
      swap(edit long[s], edit long_left[s])
      swap(edit gable[s], edit gable_left[s])
    }
  })

  at_gables
}

// Adds the reflected heat to each image of the direct heat. What's left out is under `allowance`.
pub fn follow(quarter: Quarter, edit totals: Sheets, allowance: F64) {
  (groups, long) = (totals.size / images, quarter.long_patch_count())
  on_gable = quarter.patches.size - long

  // Each patch's views add up to 1, so none receives more than the brightest one sends. That bounds
  // all the later reflections together by a geometric series.
  reflectance = quarter.faces.map(face => face.reflectance).max() else panic("a room has faces")
  var bounces = Bounces {
    quarter,
    lengthwise: Lengthwise(quarter),
    negligible: F32(allowance * (1.0 - reflectance)),
    waiting: Waiting { long: sheets.blank(groups, long), gable: sheets.blank(groups, on_gable) },
    received: sheets.blank(groups, long),
  }

  // The first round starts with the long faces, which then owe the gables their direct heat too.
  add_mixed(edit bounces.waiting.long, 0, totals, long, 0.25)
  bounces.between_long_faces()
  bounces.deliver(copy bounces.waiting.gable, edit totals)
  add_mixed(edit bounces.received, 0, totals, long, 0.25)
  direct = totals.map(sheet => copy sheet[long..])
  add_bands(edit bounces.waiting.gable, 0, to_gables(quarter, bounces.received))
  add_mixed(edit totals, long, bounces.waiting.gable, on_gable, 1.0)
  add_mixed(edit bounces.waiting.gable, 0, direct, on_gable, 0.25)

  bounces.received.parallel_each((_, edit sheet) => sheet.fill(zeros))
  while not bounces.is_negligible(bounces.waiting.long) {
    before = Waiting {
      long: parallel.map(bounces.waiting.long, sheet => copy sheet),
      gable: bounces.waiting.gable,
    }

    bounces.from_gables()
    bounces.between_long_faces()
    if bounces.is_negligible(bounces.received) and bounces.is_negligible(bounces.waiting.long) {
      bounces.deliver(copy bounces.waiting.gable, edit totals)
      return
    }

    add_bands(edit bounces.waiting.gable, 0, to_gables(quarter, bounces.received))
    at_gables = bounces.take_shortcut(before)
    bounces.deliver(at_gables, edit totals)
  }
}
