// Exchange between every pair of patches on the long faces.
//
// The view factor between two of them depends only on their strips, and on how many rows apart they
// are. So one strip's heat reaches another by a convolution, which is a plain product once the heat
// is written as a sum of waves along the house. With every wave kept, and a period of twice the
// house's length so that nothing wraps around, that's exactly the sum over all the pairs.
import math { pi }
import parallel
import ./geometry { Element, Quad, Vec }
import ./quarter { Quarter, endways, sideways }
import ./rows { Heat, Row, gather, gather_two, lanes, row_count, row_of, zeros }
import ./view { Viewers }

// A matrix, as the shares that `gather` takes for each sixteen of its outputs.
type Matrix = List<List<Row>>

inline fn matrix_of(outputs: Size, inputs: Size, entry: fn(Int, Int) -> F64) -> Matrix {
  List.filled_by(row_count(outputs), band => {
    List.filled_by(inputs, input => row_of(band * lanes, outputs, output => entry(output, input)))
  })
}

// Between a strip's rows and its waves. An even pattern has cosines, and an odd one sines.
data Transform { to_waves: Matrix, to_rows: Matrix }

// How much of each wave in each strip arrives at sixteen strips, for patterns that are even and odd
// from left to right. The rows are in order of wave, and then of the strip that's reflecting.
data Coupling { even: List<Row>, odd: List<Row> }

pub type Lengthwise {
  strips: Size,
  rows: Size,
  waves: Size,
  even: Transform,
  odd: Transform,
  couplings: List<Coupling>,
}

pub fn Lengthwise.new(quarter: Quarter) -> Lengthwise {
  steps = quarter.long_rows()
  (length, rows, waves) = (steps.whole, steps.count(), steps.whole + 1)

  // Angles are counted in quarter turns for each `length`. Wave k has turned 2k of those in a row.
  turn = 4 * length
  cosines = List.filled_by(turn, angle => (pi * F64(angle) / F64(2 * length)).cos())
  transforms = parallel.map([0, length], delay => {
    heights = List.filled_by(waves, wave => {
      List.filled_by(rows, row => cosines[(wave * (length - 1 - 2 * row) + delay) % turn])
    })

    Transform {
      to_waves: matrix_of(waves, rows, (wave, row) => {
        heights[wave][row] * if steps.is_cut(row) { 1.0 } else { 2.0 }
      }),
      to_rows: matrix_of(rows, waves, (row, wave) => {
        heights[wave][row] / F64(if wave == 0 or wave == length { 2 * length } else { length })
      }),
    }
  })

  // A view factor is the same forward and back, so each gap but 0 counts twice. The widest gaps
  // come first, since their tiny view factors would be rounded away if they were added to the
  // others.
  spectrum = matrix_of(waves, length, (wave, i) => {
    gap = length - 1 - i
    cosines[2 * wave * gap % turn] * if gap == 0 { 1.0 } else { 2.0 }
  })

  strips = quarter.long_strip_count()
  couplings = parallel.filled_by(row_count(strips), band => couple(quarter, spectrum, band * lanes))
  Lengthwise { strips, rows, waves, even: transforms[0], odd: transforms[1], couplings }
}

simd fn couple(quarter: Quarter, spectrum: Matrix, first: Size) -> Coupling {
  (strips, rows) = (quarter.long_strip_count(), quarter.long_rows().count())
  length = quarter.long_rows().whole
  step = quarter.room.length / F64(length)
  centres =
    List.filled_by(min(lanes, strips - first), k => quarter.patches[(first + k) * rows].centre)
  (left, right) = (Viewers(centres), Viewers(centres.map(each => quarter.mirror(each, sideways))))

  var even = List.filled((length + 1) * strips, zeros), odd = List.filled(even.size, zeros)

  // The two sides' sum at each gap, and then their difference.
  var both = List.filled(2 * length, zeros)
  for strip in 0..strips {
    piece = quarter.patches[strip * rows]
    for i in 0..length {
      gap = length - 1 - i
      quad = stretched(piece.quad, F64(gap) * step, F64(gap + 1) * step)
      (own, other) = (left.view_of(quad), right.view_of(quad))
      for k in 0..lanes {
        both[i][k] = (own[k] + other[k]) * piece.reflectance
        both[length + i][k] = (own[k] - other[k]) * piece.reflectance
      }
    }

    apply_to_each(spectrum, both, 2, length + 1, (part, wave, row) => {
      if part == 0 { even[wave * strips + strip] = row } else { odd[wave * strips + strip] = row }
    })
  }

  Coupling { even, odd }
}

// Returns the part of a patch's strip between two distances along the house.
fn stretched(patch: Quad, front: F64, back: F64) -> Quad {
  (a, b) = (patch.corners[0], patch.corners[1])
  Quad(Vec { ..a, y: front }, Vec { ..b, y: front }, Vec { ..b, y: back }, Vec { ..a, y: back })
}

// Applies a matrix to each of `count` lists of inputs, which come one after another. `put` gets
// each list's number, and each of its outputs with that one's number.
inline fn apply_to_each(
  matrix: Matrix,
  inputs: [Row],
  count: Size,
  outputs: Size,
  put: fn(Int, Int, Row),
) {
  size = inputs.size / count
  for first in 0..count by 2 {
    second = min(first + 1, count - 1)
    for band, shares in matrix {
      var sums = [zeros; 2 * lanes]
      gather_two(shares, inputs.chunk(first, size), inputs.chunk(second, size), edit sums)
      for k in 0..min(lanes, outputs - band * lanes) {
        put(first, band * lanes + k, sums[k])
        put(second, band * lanes + k, sums[lanes + k])
      }
    }
  }
}

// Space for `reflect` to work in.
pub type Scratch { leaving: List<Heat>, arriving: List<Heat> }

pub fn Lengthwise.scratch(self) -> Scratch {
  Scratch {
    leaving: List.filled(@waves * @strips, zeros),
    arriving: List.filled(lanes * @waves, zeros),
  }
}

// Replaces a pattern of heat that has arrived at the long faces by what its reflection brings them.
pub simd fn Lengthwise.reflect(self, pattern: Int, edit heat: [Heat], edit scratch: Scratch) {
  require heat.size == @strips * @rows

  transform = if pattern & endways == 0 { @even } else { @odd }
  apply_to_each(transform.to_waves, heat, @strips, @waves, (strip, wave, amount) => {
    scratch.leaving[wave * @strips + strip] = amount
  })

  for band, coupling in @couplings {
    shares = if pattern & sideways == 0 { coupling.even[..] } else { coupling.odd[..] }
    for wave in 0..@waves {
      var sums = [zeros; lanes]
      gather(shares.chunk(wave, @strips), scratch.leaving.chunk(wave, @strips), edit sums)
      for k in 0..lanes { scratch.arriving[k * @waves + wave] = sums[k] }
    }

    count = min(lanes, @strips - band * lanes)
    apply_to_each(
      transform.to_rows,
      scratch.arriving[..count * @waves],
      count,
      @rows,
      (k, row, amount) => { heat[(band * lanes + k) * @rows + row] = amount },
    )
  }
}
