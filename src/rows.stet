// Rows of sixteen floats, which the vector code works in, and the product that most of its time
// goes to.
import parallel
import cpu/simd512

pub const lanes = 16

pub type Row = [F32; lanes]

// The heat at one place, from each of a group of sixteen sources.
pub type Heat = Row

pub const zeros = [F32(0); lanes]

// Returns how many rows it takes to hold this many values.
pub fn row_count(values: Size) -> Size { values.ceil_div(lanes) }

// Returns `value` of each position from `first` on. Lanes past the end repeat the last one.
pub inline fn row_of(first: Size, count: Size, value: fn(Int) -> F64) -> Row {
  var row = zeros
  for k in 0..lanes { row[k] = F32(value(min(first + k, count - 1))) }
  row
}

pub inline fn scaled(row: Row, scale: F32) -> Row {
  var product = zeros
  for k in 0..lanes { product[k] = row[k] * scale }
  product
}

pub inline fn add_scaled(edit sum: Row, row: Row, scale: F32) {
  for k in 0..lanes { sum[k] = row[k].mul_add(scale, sum[k]) }
}

// Adds to each of sixteen `sums` its share of every one of `heats`. `shares` has a row for each
// heat, with a lane for each sum.
pub simd fn gather(shares: [Row], heats: [Heat], edit sums: [Heat]) {
  require shares.size == heats.size, sums.size == lanes

  // One fold fits AVX2's registers, and AVX-512 runs four at once.
  simd512.enable()
  parallel.interleave_folds(
    4,
    [zeros; 4],
    part => part * 4,
    _ => (0, heats.size),
    (first, i, before) => {
      var after = before
      for r in 0..4 { add_scaled(edit after[r], heats[i], shares[i][first + r]) }
      after
    },
    (part, gathered) => {
      for r in 0..4 { add_scaled(edit sums[part * 4 + r], gathered[r], 1.0) }
    },
  )
}

// Gathers two lists of heat with the same shares, into two sets of sums. That loads less than
// taking them in turn.
pub simd fn gather_two(shares: [Row], left: [Heat], right: [Heat], edit sums: [Heat]) {
  require shares.size == left.size, shares.size == right.size, sums.size == 2 * lanes

  simd512.enable()
  parallel.interleave_folds(
    8,
    [zeros; 4],
    part => part * 2,
    _ => (0, shares.size),
    (first, i, before) => {
      var after = before
      for r in 0..2 {
        add_scaled(edit after[r], left[i], shares[i][first + r])
        add_scaled(edit after[2 + r], right[i], shares[i][first + r])
      }

      after
    },
    (part, gathered) => {
      for r in 0..2 {
        add_scaled(edit sums[part * 2 + r], gathered[r], 1.0)
        add_scaled(edit sums[lanes + part * 2 + r], gathered[2 + r], 1.0)
      }
    },
  )
}

// Gathers each of several groups of sources, into sixteen sums for each.
pub inline fn gather_groups(shares: [Row], edit sums: [Heat], heats_of: fn(Int) -> [Heat]) {
  groups = sums.size / lanes
  for g in 0..groups - 1 by 2 {
    gather_two(shares, heats_of(g), heats_of(g + 1), edit sums[g * lanes..(g + 2) * lanes])
  }

  if groups % 2 == 1 {
    gather(shares, heats_of(groups - 1), edit sums.last_items(lanes))
  }
}
