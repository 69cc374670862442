// Follows reflections until they've died away.
//
// A *round* reflects what's waiting on the gables, then follows the cheaper reflections between the
// long faces for a while, and then reflects to the gables all that the long faces have received.
import math { pi }
import parallel
import cpu/simd512
import ./gables
import ./lengthwise { Lengthwise }
import ./quarter { Quarter, Sheets, images }
import ./rows { Heat, Row, add_scaled, lanes, row_count, zeros }
import ./sheets { add_bands, add_heat, add_mixed, each_band }
import ./shortcut { Blend, find_changes }

// In a round, reflections between the long faces are followed until they've shrunk to this share.
const long_decay = F32(0.02)

// The first round does less, since the second has to follow the gables' direct heat anyway.
const first_decay = F32(0.3)

// A shortcut has to leave less than this share of what the last one did. In a bright room, a round
// can leave more waiting than it found, and the best blend would then undo every round.
const shortcut_gain = F32(0.7)

// This many bands of the gable share each pass over the long faces.
const bands_together = 4

inline fn raise(edit most: Row, heat: Heat, reflectance: F32) {
  for k in 0..lanes {
    leaving = heat[k].abs() * reflectance
    most[k] = if leaving > most[k] { leaving } else { most[k] }
  }
}

// Returns the most that any patch reflects from each source. The heat is for whole faces, from the
// patch `first` on.
pub simd fn brightest(quarter: Quarter, heats: [Heat], first: Size = 0) -> Row {
  simd512.enable()
  var most = zeros
  for face in quarter.faces {
    if face.first < first or face.first >= first + heats.size { continue }
    for heat in heats[face.first - first..face.index(face.strips.count(), 0) - first] {
      raise(edit most, heat, F32(face.reflectance))
    }
  }

  most
}

fn largest(row: Row) -> F32 { row.max() else panic("a row has lanes") }

// Returns a bound on what any image of any patch reflects, given the brightest in each pattern.
fn over_all_images(patterns: [Row]) -> F32 {
  var sums = List.filled(patterns.size / images, zeros)
  for s, most in patterns { add_scaled(edit sums[s % sums.size], most, 1.0) }
  sums.map(largest).max() else 0.0
}

// Patterns of heat that has arrived at the quarter's patches, and has yet to be reflected.
data Waiting { long: Sheets, gable: Sheets }

type Bounces {
  quarter: read Quarter,
  lengthwise: Lengthwise,
  // Reflections that are no brighter than this can be left out.
  negligible: F32,
  waiting: Waiting,
  // What the long faces have received in this round. They have yet to reflect it to the gables.
  received: Sheets,
  // For each sheet, how bright its last shortcut left it.
  records: List<F32>,
}

fn Bounces.is_negligible(self, long: Sheets) -> Bool {
  peaks = parallel.filled_by(long.size, s => next_arrival(@quarter, long[s], @waiting.gable[s]))
  over_all_images(peaks) <= @negligible
}

// Adds what `leaving` reflects from the gables.
fn Bounces.from_gables(edit self, leaving: Sheets) {
  (quarter, long) = (@quarter, @quarter.long_patch_count())
  each_band(
    long,
    first => gables.from_gable(quarter, leaving, first),
    (first, bands) => {
      add_bands(edit @waiting.long, first, bands)
      add_bands(edit @received, first, bands)
    },
  )

  each_band(
    quarter.patches.size - long,
    first => gables.from_gable(quarter, leaving, long + first),
    (first, bands) => { add_bands(edit @waiting.gable, first, bands) },
  )
}

fn Bounces.between_long_faces(edit self, decay: F32) {
  (quarter, lengthwise, floor) = (@quarter, @lengthwise, @negligible / F32(2 * images))
  edit waiting = @waiting.long[..]
  edit received = @received[..]
  groups = waiting.size / images
  parallel.each_index(waiting.size, s => {
    var scratch = lengthwise.scratch(), peak = largest(brightest(quarter, waiting[s]))
    enough = max(peak * decay, floor)
    while peak > enough {
      lengthwise.reflect(s / groups, edit waiting[s], edit scratch)
      add_heat(edit received[s], waiting[s])
      peak = largest(brightest(quarter, waiting[s]))
    }
  })
}

// Adds what the long faces have received, and now reflect, to what's waiting on the gables.
fn Bounces.to_gables(edit self) {
  (quarter, received, long) = (@quarter, @received, @quarter.long_patch_count())
  count = row_count(quarter.patches.size - long)
  parts = parallel.filled_by(count.ceil_div(bands_together), part => {
    first = part * bands_together
    gables.to_gable(quarter, received, long + first * lanes, min(bands_together, count - first))
  })

  var bands = List<List<Heat>>()
  for part in take parts { bands.append(part) }
  add_bands(edit @waiting.gable, 0, bands)
}

// Adds what the long faces have received to the totals, and clears it.
fn Bounces.deliver(edit self, edit totals: Sheets) {
  add_mixed(edit totals, 0, @received, 0, 1.0)
  sheets.clear(edit @received)
}

// Returns a bound on what any patch receives from each source's next reflection.
fn next_arrival(quarter: Quarter, long: [Heat], gable: [Heat]) -> Row {
  // The nearer gable fills at most half of a patch's view, and the other is half the house away.
  (area, distance) = (2.0 * quarter.gable().quad.area(), quarter.room.length / 2.0)
  gable_view = F32(min(0.5 + area / (pi * distance * distance), 1.0))
  (from_long, from_gable) = (brightest(quarter, long), brightest(quarter, gable, long.size))
  var most = from_long
  for k in 0..lanes {
    most[k] += gable_view * max(from_gable[k] - from_long[k], 0.0)
  }

  most
}

// Takes a shortcut from the end of a round, on each sheet where that leaves less waiting and
// its rounding is negligible. Returns all that has arrived at the gables.
fn Bounces.take_shortcut(edit self, take before: Waiting) -> Sheets {
  (quarter, max_rounding) = (@quarter, @negligible / F32(images))
  var long_left = take before.long, gable_left = take before.gable
  var at_gables = sheets.copy_of(@waiting.gable)
  edit long = @waiting.long[..]
  edit gable = @waiting.gable[..]
  edit received = @received[..]
  edit records = @records[..]
  parallel.each_index(long.size, s => {
    find_changes(long[s], edit long_left[s])
    find_changes(gable[s], edit gable_left[s])
    blend = Blend.cancelling([long[s][..], gable[s][..]], [long_left[s][..], gable_left[s][..]])
    if blend.rounding(next_arrival(quarter, received[s], gable[s])) > max_rounding { return }

    blend.leave(long[s], edit long_left[s])
    blend.leave(gable[s], edit gable_left[s])
    left = largest(next_arrival(quarter, long_left[s], gable_left[s]))
    if left < min(largest(next_arrival(quarter, long[s], gable[s])), shortcut_gain * records[s]) {
      records[s] = left
      blend.repeat(edit received[s])
      blend.repeat(edit at_gables[s])
      swap(edit long[s], edit long_left[s])
      swap(edit gable[s], edit gable_left[s])
    }
  })

  at_gables
}

// The first round starts with the long faces, since they pass on most of the direct heat. That's
// already in the totals, so it's reflected without being delivered.
fn Bounces.first_round(edit self, edit totals: Sheets) {
  long = @quarter.long_patch_count()
  add_mixed(edit @waiting.long, 0, totals, 0, 0.25)
  @between_long_faces(first_decay)
  @deliver(edit totals)

  add_mixed(edit @received, 0, totals, 0, 0.25)
  @to_gables()
  sheets.clear(edit @received)

  add_mixed(edit totals, long, @waiting.gable, 0, 1.0)
  sheets.clear(edit @waiting.gable)
  add_mixed(edit @waiting.gable, 0, totals, long, 0.25)
}

// Returns false if it stopped halfway, because nothing was left to follow.
fn Bounces.round(edit self, edit totals: Sheets) -> Bool {
  long = @quarter.long_patch_count()
  blank = sheets.blank(totals.size / images, @quarter.patches.size - long)
  before = Waiting {
    long: sheets.copy_of(@waiting.long),
    gable: replace(edit @waiting.gable, blank),
  }

  @from_gables(before.gable)
  @between_long_faces(long_decay)
  goes_on = not (@is_negligible(@received) and @is_negligible(@waiting.long))
  if goes_on {
    @to_gables()
    add_mixed(edit totals, long, @take_shortcut(before), 0, 1.0)
  } else {
    add_mixed(edit totals, long, @waiting.gable, 0, 1.0)
  }

  @deliver(edit totals)
  goes_on
}

// Adds the reflected heat to each image of the direct heat. What's left out is under `allowance`.
pub fn follow(quarter: Quarter, edit totals: Sheets, allowance: F64) {
  (groups, long) = (totals.size / images, quarter.long_patch_count())
  on_gable = quarter.patches.size - long

  // Each patch's views add up to 1, so none receives more than the brightest one sends. That bounds
  // all the later reflections together by a geometric series.
  reflectance = quarter.faces.map(face => face.reflectance).max() else panic("a room has faces")
  var bounces = Bounces {
    quarter,
    lengthwise: Lengthwise(quarter),
    negligible: F32(allowance * (1.0 - reflectance)),
    waiting: Waiting { long: sheets.blank(groups, long), gable: sheets.blank(groups, on_gable) },
    received: sheets.blank(groups, long),
    records: List.filled(totals.size, F32.infinity()),
  }

  bounces.first_round(edit totals)
  while not bounces.is_negligible(bounces.waiting.long) {
    if not bounces.round(edit totals) { return }
  }
}
