// Measures the reflected heat at many probes that lie in a few planes.
//
// Heat from far away varies smoothly over a rectangle of probes. So it's measured at a grid of
// nodes, and handed down to each half of the rectangle, which adds what's far from it in turn. Only
// what's near is left for each probe to look at. The error is about a hundredth of the stated
// tolerance.
import parallel
import cpu/simd512
import ./clusters { Bounds, Reflections }
import ./curves { Nodes, chebyshev, max_nodes }
import ./geometry { Element, Quad, Vec }
import ./quarter { images }
import ./rows { Heat, Row, gather_groups, lanes, row_count, row_of, zeros }
import ./view { Viewers, flush, horizon }

// Heat is far from a rectangle if it comes from this many times the longer side away.
const far_enough = 1.0

// Nodes are added until the error of the curve through them has shrunk to this share.
const node_error = 1e-5

// So few probes are measured themselves, since a grid of nodes would save nothing.
const few_probes = 80

// The most probes that one core takes at a time.
const max_run = 4096

// The plane of some probes, with two directions in it.
data Plane { origin: Element, u: Vec, v: Vec }

fn Plane.new(origin: Element) -> Plane {
  u = origin.normal.sideways()
  Plane { origin, u, v: origin.normal.cross(u) }
}

// A probe is measured as if it were in this plane. That mustn't move or tilt it so far that a patch
// which it's flush with could rise above its horizon, even one that's 50 m wide.
fn Plane.holds(self, probe: Element) -> Bool {
  turn = probe.normal.minus(@origin.normal)
  offset = probe.at.minus(@origin.at).dot(@origin.normal)
  turn.dot(turn) < 1e-22 and offset.abs() < 0.1 * flush
}

// A probe's number, or a node's, and where it is in its plane.
data PlanePoint { number: Size, u: F64, v: F64 }

fn Plane.element(self, u: F64, v: F64) -> Element {
  Element { ..@origin, at: @origin.at.plus(@u.times(u)).plus(@v.times(v)) }
}

// One direction of a rectangle.
data Span { middle: F64, half: F64 }

inline fn span_of(points: [PlanePoint], position: fn(PlanePoint) -> F64) -> Span {
  var low = F64.infinity(), high = -F64.infinity()
  for point in points {
    (low, high) = (min(low, position(point)), max(high, position(point)))
  }

  // A single line of probes still needs a width to divide by.
  Span { middle: (low + high) / 2.0, half: max((high - low) / 2.0, 1e-9) }
}

fn Span.at(self, share: F64) -> F64 { @middle + @half * share }
fn Span.share(self, position: F64) -> F64 { (position - @middle) / @half }

// Returns the nodes that it takes for heat which comes from at least this far away.
fn Span.nodes(self, distance: F64) -> read Nodes {
  ratio = distance / @half
  count = (-node_error.ln() / (ratio + ratio.hypot(1.0)).ln()).ceil()
  chebyshev[count.to_int_clamped(1, max_nodes) - 1]
}

// The heat that has been measured over a rectangle. `heats` has each group's nodes in turn.
data Grid { u: Span, v: Span, u_nodes: read Nodes, v_nodes: read Nodes, heats: List<Heat> }

// Adds the grid's heat at up to sixteen points within it.
simd fn Grid.add_heat(self, points: [PlanePoint], edit sums: [Heat]) {
  simd512.enable()
  us = row_of(0, points.size, k => @u.share(points[k].u))
  vs = row_of(0, points.size, k => @v.share(points[k].v))
  (columns, rows) = (@u_nodes.at.size, @v_nodes.at.size)
  var along = [zeros; max_nodes], shares = [zeros; max_nodes * max_nodes]
  for b in 0..rows { along[b] = @v_nodes.weights(b, vs) }
  for a in 0..columns {
    across = @u_nodes.weights(a, us)
    for b in 0..rows {
      for k in 0..lanes { shares[a * rows + b][k] = across[k] * along[b][k] }
    }
  }

  gather_groups(shares[..columns * rows], edit sums, g => @heats.chunk(g, columns * rows))
}

// Some clusters and some single patches, from one image of the room.
data Parts { clusters: List<Size> = [], patches: List<Size> = [] }

// One image's parts, sorted by whether they can be measured over a rectangle. Those within `reach`
// of it can't. `origin` and `bounds` are the rectangle's, as that image sees it.
data Sorting {
  reflections: read Reflections,
  origin: Element,
  bounds: Bounds,
  reach: F64,
  far: Parts = Parts {},
  near: Parts = Parts {},
}

// Returns how far a quad reaches below the horizon, and above it.
inline fn Sorting.heights(self, quad: Quad) -> (F64, F64) {
  var lowest = 0.0, highest = 0.0
  for corner in quad.corners {
    height = corner.minus(@origin.at).dot(@origin.normal)
    lowest = if height < lowest { height } else { lowest }
    highest = if height > highest { height } else { highest }
  }

  (lowest, highest)
}

fn Sorting.add_patch(edit self, number: Size) {
  is_near =
    Bounds.around(@reflections.quarter.patches[number].quad.corners).distance(@bounds) < @reach
  if is_near { @near.patches.push(number) } else { @far.patches.push(number) }
}

fn Sorting.add_cluster(edit self, number: Size) {
  reflections = @reflections
  cluster = reflections.clusters[number]
  (lowest, highest) = @heights(cluster.quad)
  if highest < flush { return }

  is_whole = lowest >= -F64(horizon)
  distance = cluster.bounds.distance(@bounds)
  if cluster.children.is_empty() {
    for patch in reflections.patches_of(cluster) {
      if not is_whole and @heights(reflections.quarter.patches[patch].quad).1 < flush { continue }

      if distance >= @reach { @far.patches.push(patch) } else { @add_patch(patch) }
    }
  } else if distance < @reach and cluster.longest_edge < @reach / 2.0 {
    @near.clusters.push(number)
  } else if is_whole and distance >= max(@reach, clusters.far_enough * cluster.longest_edge) {
    @far.clusters.push(number)
  } else {
    for child in cluster.children { @add_cluster(child) }
  }
}

type Survey { reflections: read Reflections, plane: Plane }

// Returns each image's far parts, and its near ones.
fn Survey.sort(self, waiting: [Parts], u: Span, v: Span, reach: F64) -> (List<Parts>, List<Parts>) {
  quarter = @reflections.quarter
  corners = [(-1.0, -1.0), (-1.0, 1.0), (1.0, -1.0), (1.0, 1.0)].map(((a, b)) => {
    @plane.element(u.at(a), v.at(b))
  })

  var far = List<Parts>(), near = List<Parts>()
  for image, parts in waiting {
    bounds = Bounds.around(corners.map(corner => quarter.mirror(corner, image).at))
    origin = quarter.mirror(@plane.origin, image)
    var sorting = Sorting { reflections: @reflections, origin, bounds, reach }
    for cluster in parts.clusters { sorting.add_cluster(cluster) }
    if reach == 0.0 {
      sorting.far.patches.extend(parts.patches)
    } else {
      for patch in parts.patches { sorting.add_patch(patch) }
    }

    far.push(take sorting.far)
    near.push(take sorting.near)
  }

  (far, near)
}

// Gives `put` each point's number, each group, and the heat there from the grid and the parts.
inline fn Survey.measure(
  self,
  points: [PlanePoint],
  far: [Parts],
  above: Grid?,
  put: fn(Size, Size, Heat),
) {
  groups = @reflections.groups()
  var sums = List.filled(row_count(points.size) * groups * lanes, zeros)
  if above is some(grid) {
    for b, band in points.chunks(lanes) { grid.add_heat(band, edit sums.chunk(b, groups * lanes)) }
  }

  for image, parts in far {
    if not parts.is_empty() { @add_parts(points, image, parts, edit sums) }
  }

  for i, point in points {
    for g in 0..groups {
      put(point.number, g, sums[(i / lanes * groups + g) * lanes + i % lanes])
    }
  }
}

fn Parts.is_empty(self) -> Bool { @clusters.is_empty() and @patches.is_empty() }

fn Survey.add_parts(self, points: [PlanePoint], image: Size, parts: Parts, edit sums: [Heat]) {
  bands = points.chunks(lanes).map(band => {
    Viewers(band.map(point => @reflections.quarter.mirror(@plane.element(point.u, point.v), image)))
  })

  for cluster in parts.clusters {
    for b, from in bands {
      edit band_sums = sums.chunk(b, @reflections.groups() * lanes)
      @reflections.add_nodes(@reflections.clusters[cluster], image, from, edit band_sums)
    }
  }

  @reflections.add_patches(parts.patches, image, bands, edit sums)
}

// Sets the heat at some probes to that of the grid above them, plus that of the waiting parts.
fn Survey.cover(
  self,
  edit points: [PlanePoint],
  waiting: [Parts],
  above: Grid?,
  edit heats: [Heat],
) {
  groups = @reflections.groups()
  (u, v) = (span_of(points, point => point.u), span_of(points, point => point.v))
  reach = 2.0 * max(u.half, v.half) * far_enough
  if points.size <= few_probes or waiting.all(parts => parts.is_empty()) or reach < 1e-6 {
    @measure(points, @sort(waiting, u, v, 0.0).0, above, (number, g, heat) => {
      heats[number * groups + g] = heat
    })

    return
  }

  (far, near) = @sort(waiting, u, v, reach)
  (u_nodes, v_nodes) = (u.nodes(reach), v.nodes(reach))
  var nodes = List<PlanePoint>()
  for a in u_nodes.at {
    for b in v_nodes.at {
      nodes.push(PlanePoint { number: nodes.size, u: u.at(a), v: v.at(b) })
    }
  }

  var at_nodes = List.filled(groups * nodes.size, zeros)
  @measure(nodes, far, above, (number, g, heat) => { at_nodes[g * nodes.size + number] = heat })
  grid: Grid? = Grid { u, v, u_nodes, v_nodes, heats: at_nodes }

  var lower = 0
  for i in 0..points.size {
    if if u.half > v.half { points[i].u < u.middle } else { points[i].v < v.middle } {
      points.swap(i, lower)
      lower += 1
    }
  }

  @cover(edit points[..lower], near, grid, edit heats)
  @cover(edit points[lower..], near, grid, edit heats)
}

// Returns the reflected heat at each probe, for each group of sources in turn. It's quickest if
// probes in the same plane come together.
pub fn measure(reflections: Reflections, probes: [Element]) -> List<Heat> {
  var starts = List<Int>(), planes = List<Plane>()
  for i, probe in probes {
    if planes.last() is some(plane)
        and plane.holds(probe)
        and i - starts[starts.size - 1] < max_run {
      continue
    }

    starts.push(i)
    planes.push(Plane(probe))
  }

  starts.push(probes.size)
  everything = List.filled(images, Parts { clusters: reflections.roots })
  groups = reflections.groups()
  var heats = List.filled(probes.size * groups, zeros)
  parallel.parts(edit heats, starts.map(start => start * groups), (run, edit part) => {
    plane = planes[run]
    var points = List.filled_by(starts[run + 1] - starts[run], number => {
      offset = probes[starts[run] + number].at.minus(plane.origin.at)
      PlanePoint { number, u: offset.dot(plane.u), v: offset.dot(plane.v) }
    })

    Survey { reflections, plane }.cover(edit points, everything, none, edit part)
  })

  heats
}
