// Polynomials through a few points of the range from -1 to 1. A smooth function's values at such
// *nodes* give it everywhere else in the range, with an error that shrinks geometrically as nodes
// are added.
import math { pi }
import ./rows { Row, lanes }

pub const max_nodes = 8

// `scales` make each node's polynomial 1 at that node. It's 0 at the others.
pub data Nodes { at: List<F64>, scales: List<F64> }

pub fn Nodes.new(take at: List<F64>) -> Nodes {
  scales = List.filled_by(at.size, node => {
    var product = 1.0
    for other, position in at {
      if other != node { product *= at[node] - position }
    }

    1.0 / product
  })

  Nodes { at, scales }
}

// Chebyshev's nodes, for each count from 1.
pub const chebyshev: List<Nodes> = List.filled_by(max_nodes, extra => {
  Nodes(List.filled_by(extra + 1, i => (pi * (F64(i) + 0.5) / F64(extra + 1)).cos()))
})

// Returns how much one node's value counts at a position.
fn Nodes.weight(self, node: Size, position: F64) -> F64 {
  var product = @scales[node]
  for other, at in @at {
    if other != node { product *= position - at }
  }

  product
}

// Returns the same for a position in each lane.
pub inline fn Nodes.weights(self, node: Size, positions: Row) -> Row {
  var product = [F32(@scales[node]); lanes]
  for other, at in @at {
    if other == node { continue }
    for k in 0..lanes { product[k] *= positions[k] - F32(at) }
  }

  product
}

// Returns the integral of a node's weight between two positions, by Gauss's three-point rule.
pub fn Nodes.integral(self, node: Size, from: F64, to: F64) -> F64 {
  require @at.size <= 6

  (middle, half) = ((from + to) / 2.0, (to - from) / 2.0)
  offset = half * F64(0.6).sqrt()
  ends = @weight(node, middle - offset) + @weight(node, middle + offset)
  half * (5.0 * ends + 8.0 * @weight(node, middle)) / 9.0
}

test "six nodes give a polynomial of the fifth degree, and its integral" {
  nodes = chebyshev[5]
  var value = 0.0, area = 0.0
  for node, x in nodes.at {
    value += (x.powi(5) + x * x) * F64(nodes.weights(node, [F32(0.5); lanes])[3])
    area += (x.powi(5) + x * x) * nodes.integral(node, 0.0, 1.0)
  }

  expect value.is_near(0.28125, 1e-6) and area.is_near(0.5, 1e-12)
}
