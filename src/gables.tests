import random
import ./generators { any_pattern, any_room, between }
import ./room { Room }
import ./samples { hall }
import ./slow_models { expect_plain_reflection }

fn expect_sums_over_pairs(edit rng: random.Rng, room: Room, side: F64) {
  (quarter, patches) = (Quarter(room, side), room.patches(side))
  (long, count) = (quarter.long_patch_count(), quarter.patches.size)
  on_long =
    List.filled_by(images, pattern => any_pattern(edit rng, quarter, pattern, i => i < long))
  on_gable =
    List.filled_by(images, pattern => any_pattern(edit rng, quarter, pattern, i => i >= long))

  for i in [0, rng.below(long), long - 1, long, long + rng.below(count - long), count - 1] {
    (pattern, at) = (rng.below(images), quarter.patches[i].centre)
    arriving = from_gable(quarter, on_gable.map(sheet => copy sheet[long..]), i - i % lanes)[pattern
        * lanes
      + i % lanes]
    expect_plain_reflection(quarter, patches, pattern, on_gable[pattern], at, arriving)
    if i < long { continue }

    band = (i - long) / lanes
    from_long =
      to_gable(quarter, on_long, long, band + 1)[band][pattern * lanes + (i - long) % lanes]
    expect_plain_reflection(quarter, patches, pattern, on_long[pattern], at, from_long)
  }
}

test "the gables send and receive the plain sum over every pair" (seed: u32) {
  var rng = random.new(seed)
  room = any_room(edit rng)
  side = between(edit rng, 0.8, 4.0)
  expect_sums_over_pairs(edit rng, room, side)
}

test "the gables give the plain sum where most patches are far apart, and where they're close" {
  var rng = random.new(1)
  expect_sums_over_pairs(edit rng, Room { ..hall, length: each(1.0, 12.0) }, each(0.35, 0.36))
}
