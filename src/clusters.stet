// The heat that the room reflects, arranged for measuring it at many probes.
//
// Each face of the quarter is a tree of clusters of patches. Seen from far enough away, the view
// factor varies smoothly over a cluster, so its values at a grid of nodes give it for every patch.
// The patches' heat is shared among the nodes once, and a probe then needs only the nodes.
import math { pi }
import cpu/simd512
import ./curves { Nodes }
import ./geometry { Element, Quad, Vec }
import ./quarter { Face, Quarter, Sheets, Steps, images }
import ./rows { Heat, add_scaled, gather_groups, lanes, scaled, zeros }
import ./view { Corners, Viewers }

// Gauss's nodes, with which heat that's smooth too leaves far less error.
const side = 6

const grid = Nodes([
  -0.932469514203152, -0.661209386466265, -0.238619186083197,
  0.238619186083197, 0.661209386466265, 0.932469514203152,
])

// A cluster's nodes may be used from this many times its longest edge away.
pub const far_enough = 1.5

// A box whose sides are square to the room's.
pub data Bounds { low: Vec, high: Vec }

pub fn Bounds.around(points: [Vec]) -> Bounds {
  var low = copy points[0], high = copy points[0]
  for at in points {
    low = Vec(lesser(low.x, at.x), lesser(low.y, at.y), lesser(low.z, at.z))
    high = Vec(greater(high.x, at.x), greater(high.y, at.y), greater(high.z, at.z))
  }

  Bounds { low, high }
}

pub fn Bounds.distance(self, other: Bounds) -> F64 {
  (below, above) = (other.low.minus(@high), @low.minus(other.high))
  Vec(gap(below.x, above.x), gap(below.y, above.y), gap(below.z, above.z)).length()
}

fn gap(below: F64, above: F64) -> F64 { greater(greater(below, above), 0.0) }

// These are quicker than min and max, which look out for NaN.
fn lesser(a: F64, b: F64) -> F64 {
  if a < b { a } else { b }
}

fn greater(a: F64, b: F64) -> F64 {
  if a > b { a } else { b }
}

// `area` is what the node stands for, for each unit of the heat that's shared to it.
data Node { x: F32, y: F32, z: F32, area: F32 }

// A cluster with no more patches than nodes has neither nodes nor children.
pub type Cluster {
  face: Size,
  strips: (Int, Int),
  rows: (Int, Int),
  pub readonly quad: Quad,
  pub readonly bounds: Bounds,
  pub readonly longest_edge: F64,
  pub readonly children: List<Size> = [],
  nodes: List<Node> = [],
  // The heat at the nodes, for each sheet in turn.
  heats: List<Heat> = [],
}

pub type Reflections {
  pub readonly quarter: Quarter,
  arriving: Sheets,
  pub readonly clusters: List<Cluster>,
  pub readonly roots: List<Size>,
}

// `arriving` is all the heat at each image of each patch.
pub fn Reflections.new(take quarter: Quarter, take arriving: Sheets) -> Reflections {
  var clusters = List<Cluster>(), roots = List<Size>()
  for f, face in quarter.faces {
    roots.push(divide(edit clusters, f, face, (0, face.strips.count()), (0, face.rows.count())))
  }

  clusters.parallel_each((_, edit cluster) => {
    if not cluster.children.is_empty() { cluster.share_heat(quarter.faces[cluster.face], arriving) }
  })

  Reflections { quarter, arriving, clusters, roots }
}

// Adds a cluster and all that are within it, and returns its number.
fn divide(
  edit clusters: List<Cluster>,
  number: Size,
  face: Face,
  strips: (Int, Int),
  rows: (Int, Int),
) -> Size {
  quad = face.part(strips, rows)
  (wide, high) = quad.extent()
  bounds = Bounds.around(quad.corners)
  var cluster = Cluster { face: number, strips, rows, quad, bounds, longest_edge: max(wide, high) }
  (strip_count, row_count) = (strips.1 - strips.0, rows.1 - rows.0)
  if strip_count * row_count > side * side {
    for some_strips in halves(strips, wide > 0.7 * high or row_count == 1) {
      for some_rows in halves(rows, high > 0.7 * wide or strip_count == 1) {
        cluster.children.push(divide(edit clusters, number, face, some_strips, some_rows))
      }
    }
  }

  clusters.push(cluster)
  clusters.size - 1
}

fn halves(range: (Int, Int), is_wanted: Bool) -> List<(Int, Int)> {
  middle = (range.0 + range.1) / 2
  if is_wanted and middle > range.0 { [(range.0, middle), (middle, range.1)] } else { [range] }
}

// Returns each node's share of each of a range of steps.
fn shares_of(steps: Steps, range: (Int, Int)) -> List<[F32; side]> {
  start = steps.start(range.0)
  scale = 2.0 / (steps.start(range.1) - start)
  List.filled_by(range.1 - range.0, i => {
    from = (steps.start(range.0 + i) - start) * scale - 1.0
    to = (steps.start(range.0 + i + 1) - start) * scale - 1.0
    var shares = [F32(0); side]
    for node in 0..side { shares[node] = F32(grid.integral(node, from, to) / 2.0) }
    shares
  })
}

simd fn Cluster.share_heat(edit self, face: Face, arriving: Sheets) {
  simd512.enable()
  for a in grid.at {
    for b in grid.at {
      (u, v) = ((a + 1.0) / 2.0, (b + 1.0) / 2.0)
      at = @quad.point(u, v)
      across = @quad.point(1.0, v).minus(@quad.point(0.0, v))
      area = across.cross(@quad.point(u, 1.0).minus(@quad.point(u, 0.0))).length()
      @nodes.push(Node { x: F32(at.x), y: F32(at.y), z: F32(at.z), area: F32(area) })
    }
  }

  (by_strip, by_row) = (shares_of(face.strips, @strips), shares_of(face.rows, @rows))
  var heats = List.filled(arriving.size * side * side, zeros)
  for s, sheet in arriving {
    edit at_nodes = heats.chunk(s, side * side)
    for i, strip_shares in by_strip {
      var along = [zeros; side]
      for j, heat in sheet[face.index(@strips.0 + i, @rows.0)..][..by_row.size] {
        for b in 0..side { add_scaled(edit along[b], heat, by_row[j][b]) }
      }

      for a in 0..side {
        for b in 0..side {
          add_scaled(edit at_nodes[a * side + b], along[b], strip_shares[a])
        }
      }
    }
  }

  @heats = heats
}

pub fn Reflections.groups(self) -> Size { @arriving.size / images }

// Returns one source's heat at each of some patches, as `Quarter.locate` gives them.
pub fn Reflections.heat_at(self, places: [(Size, Size)], source: Size) -> List<F64> {
  groups = @groups()
  places.map(((image, index)) => {
    // Rounding can leave a patch that gets no heat a hair below zero.
    greater(F64(@arriving[image * groups + source / lanes][index][source % lanes]), 0.0)
  })
}

// Replaces the heat at a band of patches. The change has to be too small for the nodes to notice.
pub fn Reflections.correct(edit self, image: Size, patches: [Size], sums: [Heat]) {
  for g in 0..@groups() {
    for k, patch in patches {
      @arriving[image * @groups() + g][patch] = sums[g * lanes + k]
    }
  }
}

// Adds what one image of a cluster reflects to sixteen elements, by way of its nodes. `from` is
// that image of the elements, and the whole cluster has to be above their horizon.
pub simd fn Reflections.add_nodes(
  self,
  cluster: Cluster,
  image: Size,
  from: Viewers,
  edit sums: [Heat],
) {
  simd512.enable()
  face = @quarter.faces[cluster.face]
  Element { at, normal } = @quarter.patches[face.first].centre
  var heights = zeros
  for k in 0..lanes {
    (x, y, z) = (from.at.x[k] - F32(at.x), from.at.y[k] - F32(at.y), from.at.z[k] - F32(at.z))
    height = x * F32(normal.x) + y * F32(normal.y) + z * F32(normal.z)
    heights[k] = height * F32(face.reflectance / pi)
  }

  var shares = [zeros; side * side]
  for n, node in cluster.nodes[..side * side] {
    for k in 0..lanes {
      (x, y, z) = (node.x - from.at.x[k], node.y - from.at.y[k], node.z - from.at.z[k])
      squared = x.mul_add(x, y.mul_add(y, z * z))
      ahead = x.mul_add(from.normal.x[k], y.mul_add(from.normal.y[k], z * from.normal.z[k]))
      shares[n][k] = ahead * heights[k] * node.area / (squared * squared)
    }
  }

  gather_groups(shares, edit sums, g => cluster.heats.chunk(image * @groups() + g, side * side))
}

// Returns the numbers of a cluster's patches.
pub fn Reflections.patches_of(self, cluster: Cluster) -> List<Size> {
  face = @quarter.faces[cluster.face]
  var numbers = List<Size>()
  for strip in cluster.strips.0..cluster.strips.1 {
    first = face.index(strip, 0)
    for row in cluster.rows.0..cluster.rows.1 { numbers.push(first + row) }
  }

  numbers
}

// The heat of this many patches fits the first cache.
const patches_at_once = 64

// Adds what one image of some patches reflects to each band of elements. `sums` has each band's in
// turn.
pub simd fn Reflections.add_patches(
  self,
  patches: [Size],
  image: Size,
  bands: [Viewers],
  edit sums: [Heat],
) {
  simd512.enable()
  groups = @groups()
  var shares = [zeros; patches_at_once]
  var heats = List.filled(groups * min(patches_at_once, patches.size), zeros)
  for part in patches.chunks(patches_at_once) {
    for g in 0..groups {
      arriving = @arriving[image * groups + g]
      for i, patch in part {
        heats[g * part.size + i] = scaled(arriving[patch], @quarter.patches[patch].reflectance)
      }
    }

    outlines = part.map(patch => Corners(@quarter.patches[patch].quad))
    for b, from in bands {
      from.view_each(outlines, edit shares[..part.size], i => @quarter.patches[part[i]].quad)
      gather_groups(
        shares[..part.size],
        edit sums.chunk(b, groups * lanes),
        g => heats.chunk(g, part.size),
      )
    }
  }
}
