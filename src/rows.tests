import random

fn whole_rows(edit rng: random.Rng, count: Size) -> List<Row> {
  List.filled_by(count, _ => row_of(0, lanes, _ => F64(rng.below(100))))
}

test "gathering adds each sum's share of every heat, for any number of groups" (seed: u32) {
  var rng = random.new(seed)
  (count, group_count) = (rng.below(5), rng.below(4))
  shares = whole_rows(edit rng, count)
  groups = List.filled_by(group_count, _ => whole_rows(edit rng, count))
  before = whole_rows(edit rng, group_count * lanes)
  var sums = copy before
  gather_groups(shares, edit sums, g => groups[g][..])
  for s, sum in sums {
    for k in 0..lanes {
      var expected = before[s][k]
      for i, heat in groups[s / lanes] { expected += shares[i][s % lanes] * heat[k] }
      expect sum[k] == expected
    }
  }
}

expect row_of(2, 4, i => F64(i))[..3] == [2.0, 3.0, 3.0]
