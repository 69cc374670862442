import random
import ./generators { any_pattern, any_room, between }
import ./room { Room }
import ./samples { hall }
import ./slow_models { expect_plain_reflection }

fn expect_sum_over_pairs(edit rng: random.Rng, room: Room, side: F64, pattern: Int) {
  (quarter, patches) = (Quarter(room, side), room.patches(side))
  count = quarter.long_patch_count()
  before = any_pattern(edit rng, quarter, pattern, i => i < count)
  lengthwise = Lengthwise(quarter)
  var after = copy before[..count], scratch = lengthwise.scratch()
  lengthwise.reflect(pattern, edit after, edit scratch)
  for i in [0, rng.below(count), rng.below(count), count - 1] {
    expect_plain_reflection(quarter, patches, pattern, before, quarter.patches[i].centre, after[i])
  }
}

test "the waves give the plain sum over every pair" (seed: u32) {
  var rng = random.new(seed)
  room = any_room(edit rng)
  (side, pattern) = (between(edit rng, 0.8, 8.0), rng.below(4))
  expect_sum_over_pairs(edit rng, room, side, pattern)
}

test "the waves give the plain sum with more strips and rows than there are lanes" {
  var rng = random.new(1)
  expect_sum_over_pairs(edit rng, hall, each(0.35, 0.36), each(0..4))
}
