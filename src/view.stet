// View factors from one element to every patch, eight patches at a time.
//
// Lambert's formula gives a view factor exactly, as a sum over the patch's edges. Seen from the
// element, let an edge's ends lie in the unit directions a and b, an angle θ apart. The edge adds
// (a × b)·normal × θ / sin θ, and the sum is divided by 2π.
import math { tau }
import ./geometry { Element, Quad, Vec }

const lanes = 8

// A corner that's this close to an element's horizon, in metres, counts as lying on it. That's
// more than rounding can move a corner in the largest room.
const horizon = F32(1e-4)

// The greatest 1 - cos θ for which `angle_over_sine` is as exact as a 32-bit float.
const widest_edge = F32(0.2)

type Row = [F32; lanes]

// Eight patches, with a row for each coordinate of each corner.
type Block { x: [Row; 4], y: [Row; 4], z: [Row; 4] }

pub type Targets { quads: List<Quad>, blocks: List<Block> }

pub fn Targets.new(take quads: List<Quad>) -> Targets {
  zeros = [[F32(0); lanes]; 4]
  var blocks = List.filled(quads.size / lanes, Block { x: zeros, y: zeros, z: zeros })
  for index, edit block in blocks {
    for lane in 0..lanes {
      for corner, at in quads[index * lanes + lane].corners {
        block.x[corner][lane] = F32(at.x)
        block.y[corner][lane] = F32(at.y)
        block.z[corner][lane] = F32(at.z)
      }
    }
  }

  Targets { quads, blocks }
}

// Returns θ / sin θ for t = 1 - cos θ, by its power series, whose terms are tⁿ n! / (2n + 1)!!.
inline fn angle_over_sine(t: F32) -> F32 {
  tail = t.mul_add(16.0 / 3003.0, 8.0 / 693.0).mul_add(t, 8.0 / 315.0).mul_add(t, 2.0 / 35.0)
  tail.mul_add(t, 2.0 / 15.0).mul_add(t, 1.0 / 3.0).mul_add(t, 1.0)
}

// Sets each of `shares` to the share of the element's view that the matching patch fills.
pub simd fn Targets.view_from(self, from: Element, edit shares: [F32]) {
  require shares.size == @quads.size

  (at_x, at_y, at_z) = (F32(from.at.x), F32(from.at.y), F32(from.at.z))
  (normal_x, normal_y, normal_z) = (F32(from.normal.x), F32(from.normal.y), F32(from.normal.z))
  for index, block in @blocks {
    // Find the direction of each corner, and how far the patch reaches each side of the horizon.
    var x = [[F32(0); lanes]; 4], y = [[F32(0); lanes]; 4], z = [[F32(0); lanes]; 4]
    var lowest = [F32(0); lanes], highest = [F32(0); lanes]
    for corner in 0..4 {
      for k in 0..lanes {
        dx = block.x[corner][k] - at_x
        dy = block.y[corner][k] - at_y
        dz = block.z[corner][k] - at_z
        height = dx.mul_add(normal_x, dy.mul_add(normal_y, dz * normal_z))
        lowest[k] = if height < lowest[k] { height } else { lowest[k] }
        highest[k] = if height > highest[k] { height } else { highest[k] }
        scale = 1.0 / dx.mul_add(dx, dy.mul_add(dy, dz * dz)).sqrt()
        x[corner][k] = dx * scale
        y[corner][k] = dy * scale
        z[corner][k] = dz * scale
      }
    }

    // a × (b - a) equals a × b, and loses far fewer digits when the patch is distant.
    var total = [F32(0); lanes], widest = [F32(0); lanes]
    for a in 0..4 {
      b = (a + 1) % 4
      for k in 0..lanes {
        (ex, ey, ez) = (x[b][k] - x[a][k], y[b][k] - y[a][k], z[b][k] - z[a][k])
        cross_x = y[a][k].mul_add(ez, -(z[a][k] * ey))
        cross_y = z[a][k].mul_add(ex, -(x[a][k] * ez))
        cross_z = x[a][k].mul_add(ey, -(y[a][k] * ex))
        turn = cross_x.mul_add(normal_x, cross_y.mul_add(normal_y, cross_z * normal_z))
        t = 0.5 * ex.mul_add(ex, ey.mul_add(ey, ez * ez))
        widest[k] = if t > widest[k] { t } else { widest[k] }
        total[k] = turn.mul_add(angle_over_sine(t), total[k])
      }
    }

    first = index * lanes
    edit out = shares[first..first + lanes]
    for k in 0..lanes {
      out[k] = if highest[k] > horizon { total[k].abs() * F32(1.0 / tau) } else { 0.0 }
    }

    // A few patches cross the horizon, or are too near for the series.
    var awkward: u32 = 0
    for k in 0..lanes {
      is_awkward = (highest[k] > horizon) & ((lowest[k] < -horizon) | (widest[k] > widest_edge))
      awkward |= if is_awkward { u32(1) << k } else { 0 }
    }

    while awkward != 0 {
      lane = awkward.trailing_zeros()
      out[lane] = F32(clipped_view(from, @quads[first + lane]))
      awkward &= awkward - 1
    }
  }

  for i in @blocks.size * lanes..shares.size { shares[i] = F32(clipped_view(from, @quads[i])) }
}

fn edge_term(a: Vec, b: Vec, normal: Vec) -> F64 {
  axis = a.cross(b)
  sine = axis.length()
  if sine == 0.0 { 0.0 } else { axis.dot(normal) * sine.atan2(a.dot(b)) / sine }
}

// Returns the view factor of any one patch. Where its outline sets below the horizon, an edge
// along the horizon leads to where it rises again.
fn clipped_view(from: Element, quad: Quad) -> F64 {
  var total = 0.0, sets = Vec(0.0, 0.0, 0.0), rises = Vec(0.0, 0.0, 0.0)
  for corner in 0..4 {
    (a, b) = (quad.corners[corner].minus(from.at), quad.corners[(corner + 1) % 4].minus(from.at))
    (a_height, b_height) = (a.dot(from.normal), b.dot(from.normal))
    if a_height > 0.0 and b_height > 0.0 {
      total += edge_term(a, b, from.normal)
    } else if a_height > 0.0 {
      sets = a.toward(b, a_height / (a_height - b_height))
      total += edge_term(a, sets, from.normal)
    } else if b_height > 0.0 {
      rises = a.toward(b, a_height / (a_height - b_height))
      total += edge_term(rises, b, from.normal)
    }
  }

  is_visible = quad.corners.any(corner => corner.minus(from.at).dot(from.normal) > horizon)
  if is_visible { (total + edge_term(sets, rises, from.normal)).abs() / tau } else { 0.0 }
}
