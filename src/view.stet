// View factors from elements to patches, sixteen pairs at a time.
//
// Lambert's formula gives a view factor exactly, as a sum over the patch's edges. Let an edge's
// ends be at the offsets a and b from the element, an angle θ apart. The edge adds
// (b × a)·normal × θ / |a × b|, and the sum is divided by 2π. Since tan θ is |a × b| / a·b, that
// takes one division and a short series in tan² θ.
import masks
import math { tau }
import cpu/simd512
import ./geometry { Element, Quad, Vec }
import ./rows { Row, lanes, row_of, zeros }

// A 32-bit float can't be trusted to say which side of an element's horizon a corner is on, if it's
// this close, in metres. That's more than rounding can move a corner in the largest room.
pub const horizon = F32(1e-4)

// Nor can it be trusted with the direction to the end of an edge that's this close.
const close = F32(0.05)

// In 64-bit floats, a point that's this close to a plane lies in it.
pub const flush = 1e-9

// A point or a direction in each lane.
pub data Points { x: Row, y: Row, z: Row }

const origins = Points { x: zeros, y: zeros, z: zeros }

inline fn points_of(first: Size, count: Size, point: fn(Int) -> Vec) -> Points {
  Points {
    x: row_of(first, count, i => point(i).x),
    y: row_of(first, count, i => point(i).y),
    z: row_of(first, count, i => point(i).z),
  }
}

inline fn repeated(point: Vec) -> Points {
  Points { x: [F32(point.x); lanes], y: [F32(point.y); lanes], z: [F32(point.z); lanes] }
}

inline fn Points.minus(self, other: Points) -> Points {
  var offset = origins
  for k in 0..lanes {
    offset.x[k] = @x[k] - other.x[k]
    offset.y[k] = @y[k] - other.y[k]
    offset.z[k] = @z[k] - other.z[k]
  }

  offset
}

inline fn Points.dot(self, other: Points) -> Row {
  var product = zeros
  for k in 0..lanes {
    product[k] = @x[k].mul_add(other.x[k], @y[k].mul_add(other.y[k], @z[k] * other.z[k]))
  }

  product
}

inline fn Points.cross(self, other: Points) -> Points {
  var axis = origins
  for k in 0..lanes {
    axis.x[k] = @y[k].mul_add(other.z[k], -(@z[k] * other.y[k]))
    axis.y[k] = @z[k].mul_add(other.x[k], -(@x[k] * other.z[k]))
    axis.z[k] = @x[k].mul_add(other.y[k], -(@y[k] * other.x[k]))
  }

  axis
}

// Returns θ / tan θ for t = tan² θ, to within 2e-8 for angles up to 45°. It's formula 4.4.49 of
// Abramowitz and Stegun.
inline fn angle_over_tangent(t: F32) -> F32 {
  high = t.mul_add(0.0028662257, -0.0161657367).mul_add(t, 0.0429096138).mul_add(t, -0.0752896400)
  low = high.mul_add(t, 0.1065626393).mul_add(t, -0.1420889944).mul_add(t, 0.1999355085)
  low.mul_add(t, -0.3333314528).mul_add(t, 1.0)
}

// A sum over edges. `widest` is the greatest tan² θ, and is over 1 if any edge was too wide, or
// started too close.
data Outline { total: Row = zeros, widest: Row = zeros }

inline fn Outline.add_edge(edit self, a: Points, b: Points, normal: Points) {
  // (b - a) × a equals b × a, and loses far fewer digits when the patch is distant.
  axis = b.minus(a).cross(a)
  (turn, squared, along, start) = (axis.dot(normal), axis.dot(axis), a.dot(b), a.dot(a))
  for k in 0..lanes {
    inverse = 1.0 / along[k]
    t = if (along[k] > 0.0) & (start[k] > close * close) {
      squared[k] * inverse * inverse
    } else {
      2.0
    }

    @widest[k] = if t > @widest[k] { t } else { @widest[k] }
    @total[k] = (turn[k] * inverse).mul_add(angle_over_tangent(t), @total[k])
  }
}

inline fn Points.replace_where(edit self, other: Points, is_wanted: fn(Int) -> Bool) {
  for k in 0..lanes {
    wanted = is_wanted(k)
    @x[k] = if wanted { other.x[k] } else { @x[k] }
    @y[k] = if wanted { other.y[k] } else { @y[k] }
    @z[k] = if wanted { other.z[k] } else { @z[k] }
  }
}

// Follows the part of each patch that's above the horizon. Where its outline sets, an edge along
// the horizon leads to where it rises again. An edge that isn't needed has its ends together.
simd fn clipped_outline(corners: [Points; 4], normal: Points) -> Outline {
  simd512.enable()
  var outline = Outline {}, sets = corners[0], rises = corners[0]
  for corner in 0..4 {
    var a = corners[corner], b = corners[(corner + 1) % 4]
    (a_height, b_height) = (a.dot(normal), b.dot(normal))
    var crossing = origins
    for k in 0..lanes {
      crosses = (a_height[k] > 0.0) != (b_height[k] > 0.0)
      share = if crosses { a_height[k] / (a_height[k] - b_height[k]) } else { 0.0 }
      crossing.x[k] = share.mul_add(b.x[k] - a.x[k], a.x[k])
      crossing.y[k] = share.mul_add(b.y[k] - a.y[k], a.y[k])
      crossing.z[k] = share.mul_add(b.z[k] - a.z[k], a.z[k])
    }

    sets.replace_where(crossing, k => (a_height[k] > 0.0) & (b_height[k] <= 0.0))
    rises.replace_where(crossing, k => (a_height[k] <= 0.0) & (b_height[k] > 0.0))
    a.replace_where(crossing, k => a_height[k] <= 0.0)
    b.replace_where(crossing, k => b_height[k] <= 0.0)
    outline.add_edge(a, b, normal)
  }

  outline.add_edge(sets, rises, normal)
  outline
}

// Returns each lane's view factor, given the offsets of its patch's corners. A few patches are too
// near for the series, or barely reach the horizon, and `exact` gives theirs. One that barely
// reaches it can't be left out, since across a narrow gap it fills the whole view.
inline fn views(corners: [Points; 4], normal: Points, exact: fn(Int) -> F64) -> Row {
  var lowest = zeros, highest = [-horizon; lanes]
  for corner in 0..4 {
    height = corners[corner].dot(normal)
    for k in 0..lanes {
      lowest[k] = if height[k] < lowest[k] { height[k] } else { lowest[k] }
      highest[k] = if height[k] > highest[k] { height[k] } else { highest[k] }
    }
  }

  visible = masks.bitmask_x16(k => highest[k] > horizon)
  grazing = masks.bitmask_x16(k => highest[k] > -horizon) & ~visible
  if visible | grazing == 0 { return zeros }

  var outline = Outline {}
  if visible & masks.bitmask_x16(k => lowest[k] < -horizon) != 0 {
    outline = clipped_outline([corners[0], corners[1], corners[2], corners[3]], normal)
  } else if visible != 0 {
    for corner in 0..4 {
      outline.add_edge(corners[corner], corners[(corner + 1) % 4], normal)
    }
  }

  var shares = zeros
  for k in 0..lanes {
    shares[k] = if highest[k] > horizon { outline.total[k] * F32(1.0 / tau) } else { 0.0 }
  }

  var awkward = grazing | (visible & masks.bitmask_x16(k => outline.widest[k] > 1.0))
  while awkward != 0 {
    lane = awkward.trailing_zeros()
    share = F32(exact(lane))
    for k in 0..lanes {
      shares[k] = if k == lane { share } else { shares[k] }
    }

    awkward &= awkward - 1
  }

  shares
}

// Up to sixteen patches. Spare lanes repeat the last.
pub type Targets { quads: List<Quad>, corners: [Points; 4] }

pub fn Targets.new(take quads: List<Quad>) -> Targets {
  require 1 <= quads.size <= lanes

  var corners = [origins; 4]
  for c in 0..4 {
    corners[c] = points_of(0, quads.size, i => quads[i].corners[c])
  }

  Targets { quads, corners }
}

// Returns the share of the element's view that each patch fills.
pub simd fn Targets.view_from(self, from: Element) -> Row {
  simd512.enable()
  at = repeated(from.at)
  var offsets = [origins; 4]
  for c in 0..4 { offsets[c] = @corners[c].minus(at) }
  views(offsets, repeated(from.normal), k => clipped_view(from, @quads[min(k, @quads.size - 1)]))
}

// Up to sixteen elements. Spare lanes repeat the last.
pub type Viewers { elements: List<Element>, pub readonly at: Points, pub readonly normal: Points }

pub fn Viewers.new(take elements: List<Element>) -> Viewers {
  require 1 <= elements.size <= lanes

  at = points_of(0, elements.size, i => elements[i].at)
  normal = points_of(0, elements.size, i => elements[i].normal)
  Viewers { elements, at, normal }
}

// Returns the share of each element's view that the patch fills.
pub simd fn Viewers.view_of(self, quad: Quad) -> Row {
  simd512.enable()
  var offsets = [origins; 4]
  for c in 0..4 { offsets[c] = repeated(quad.corners[c]).minus(@at) }
  views(offsets, @normal, k => clipped_view(@elements[min(k, @elements.size - 1)], quad))
}

// A patch's corners, as the vector code takes them.
pub type Corners { x: [F32; 4], y: [F32; 4], z: [F32; 4] }

pub fn Corners.new(quad: Quad) -> Corners {
  var x = [F32(0); 4], y = [F32(0); 4], z = [F32(0); 4]
  for c, at in quad.corners { (x[c], y[c], z[c]) = (F32(at.x), F32(at.y), F32(at.z)) }
  Corners { x, y, z }
}

// Does `view_of` for each of some patches. `quad_of` gives one's exact corners.
pub inline fn Viewers.view_each(
  self,
  patches: [Corners],
  edit shares: [Row],
  quad_of: fn(Int) -> Quad,
) {
  for i, patch in patches {
    var offsets = [origins; 4]
    for c in 0..4 {
      corner = Points { x: [patch.x[c]; lanes], y: [patch.y[c]; lanes], z: [patch.z[c]; lanes] }
      offsets[c] = corner.minus(@at)
    }

    shares[i] =
      views(offsets, @normal, k => clipped_view(@elements[min(k, @elements.size - 1)], quad_of(i)))
  }
}

fn edge_term(a: Vec, b: Vec, normal: Vec) -> F64 {
  axis = a.cross(b)
  sine = axis.length()
  if sine == 0.0 { 0.0 } else { axis.dot(normal) * sine.atan2(a.dot(b)) / sine }
}

// Returns the view factor of any one patch, however near. From behind it's negative, as the vector
// code's is, so that it stays smooth for a grid of nodes that reaches outside the room.
fn clipped_view(from: Element, quad: Quad) -> F64 {
  if quad.corners.all(corner => corner.minus(from.at).dot(from.normal) < flush) { return 0.0 }

  // An element doesn't see the patch that it lies on, even if rounding has tilted it.
  if from.at.minus(quad.corners[0]).dot(quad.centre().normal).abs() < 1e-12 { return 0.0 }

  var total = 0.0, sets = Vec(0.0, 0.0, 0.0), rises = Vec(0.0, 0.0, 0.0)
  for corner in 0..4 {
    (a, b) = (quad.corners[corner].minus(from.at), quad.corners[(corner + 1) % 4].minus(from.at))
    (a_height, b_height) = (a.dot(from.normal), b.dot(from.normal))
    if a_height > 0.0 and b_height > 0.0 {
      total += edge_term(a, b, from.normal)
    } else if a_height > 0.0 {
      sets = a.toward(b, a_height / (a_height - b_height))
      total += edge_term(a, sets, from.normal)
    } else if b_height > 0.0 {
      rises = a.toward(b, a_height / (a_height - b_height))
      total += edge_term(rises, b, from.normal)
    }
  }

  -(total + edge_term(sets, rises, from.normal)) / tau
}
