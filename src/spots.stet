// Chooses where to measure the reflected heat on a tile that's near the room's seams.
//
// The heat can jump or bulge anywhere on such a tile, so a slope between a few probes would miss
// it. Each gauge gets a probe of its own, and more go between them, closer together as they near a
// seam.
import ./geometry { Quad, Vec }
import ./seams { Seams }

// A place on a tile, as `Quad.point` takes it.
pub data Spot { u: F64, v: F64 }

// A tile gets spots if a seam is within this many times its length of its centre.
const seam_reach = 2.0

// The spots lie on a lattice, which has this many steps from one gauge to the next.
const cell_steps = 8

// In metres. A spot keeps this far inside its tile, since one on an edge could lie in the plane of
// the floor or a wall, and so see nothing of it.
const hair = 1e-6

pub fn Spot.on(self, quad: Quad) -> Vec { quad.point(@u, @v) }

// A part of a tile, from one point of the lattice to another.
data Part { u0: Int, u1: Int, v0: Int, v1: Int }

// Halves each cell until its parts are smaller than their distance from a seam, or are one step
// long, and returns the parts' corners.
fn lattice_spots(quad: Quad, cells: Size, seams: Seams) -> List<Spot> {
  size = cells * cell_steps
  var waiting = List<Part>(), is_corner = List.filled((size + 1) * (size + 1), false)
  for u0 in 0..size by cell_steps {
    for v0 in 0..size by cell_steps {
      waiting.push(Part { u0, u1: u0 + cell_steps, v0, v1: v0 + cell_steps })
    }
  }

  (wide, high) = quad.extent()
  step = 1.0 / F64(size)
  while waiting.pop() is some(part) {
    Part { u0, u1, v0, v1 } = part
    (width, height) = (wide * step * F64(u1 - u0), high * step * F64(v1 - v0))
    half = (if width > height { u1 - u0 } else { v1 - v0 }) / 2

    // A long part could hide a taller bulge than a short one, so it keeps more lengths away.
    middle = quad.point(step * F64(u0 + u1) / 2.0, step * F64(v0 + v1) / 2.0)
    if half == 0 or not seams.are_near(middle, max(width, height) * F64(half).sqrt()) {
      for v in [v0, v1] {
        for u in [u0, u1] { is_corner[v * (size + 1) + u] = true }
      }
    } else if width > height {
      waiting.extend([Part { ..part, u1: u0 + half }, Part { ..part, u0: u0 + half }])
    } else {
      waiting.extend([Part { ..part, v1: v0 + half }, Part { ..part, v0: v0 + half }])
    }
  }

  var spots = List<Spot>()
  for i, is_wanted in is_corner {
    if not is_wanted { continue }
    spots.push(Spot { u: F64(i % (size + 1)) / F64(size), v: F64(i / (size + 1)) / F64(size) })
  }

  spots
}

// A gable's seams slant, so an edge can pass the tip of a patch within one step of the lattice.
// This adds spots to a line until there's one in front of each patch that's within `reach`.
fn add_tips(quad: Quad, seams: Seams, reach: F64, from: Spot, to: Spot, edit spots: List<Spot>) {
  (start, end) = (from.on(quad), to.on(quad))
  if start.distance(end) < hair or seams.count_passed(start, end, reach) < 2 { return }

  middle = Spot { u: (from.u + to.u) / 2.0, v: (from.v + to.v) / 2.0 }
  spots.push(middle)
  add_tips(quad, seams, reach, from, middle, edit spots)
  add_tips(quad, seams, reach, middle, to, edit spots)
}

// In a corner of the room, or next to a seam, the heat depends on the direction from a tile's
// corner at any distance. Next to a seam it's a blend of the two sides', which only escapes the
// lattice if the surface ends there.
fn needs_fan(corner: Vec, seams: Seams, step: F64) -> Bool {
  is_end = seams.seen_from.corners.any(end => end.distance(corner) < step)
  seams.is_cornered(corner, step) or (is_end and seams.are_near(corner, step))
}

// Adds arcs of spots around a corner, from `radius` inward.
fn add_fan(quad: Quad, corner: Spot, radius: F64, edit spots: List<Spot>) {
  if radius < 10.0 * hair { return }

  (wide, high) = quad.extent()
  for degrees in 0..=90 by 18 {
    angle = F64(degrees).to_radians()
    (u, v) = (min(radius * angle.cos() / wide, 1.0), min(radius * angle.sin() / high, 1.0))
    spots.push(Spot { u: (corner.u - u).abs(), v: (corner.v - v).abs() })
  }

  add_fan(quad, corner, radius / 1.4, edit spots)
}

// Returns the spots for a tile that has this many cells each way. One that's far from every seam
// needs none.
pub fn choose(quad: Quad, cells: Size, seams: Seams) -> List<Spot> {
  (wide, high) = quad.extent()
  length = max(wide, high)
  if not seams.are_near(quad.point(0.5, 0.5), seam_reach * length) { return [] }

  var spots = lattice_spots(quad, cells, seams)
  corners = [(0.0, 0.0), (1.0, 0.0), (1.0, 1.0), (0.0, 1.0)].map(((u, v)) => Spot { u, v })
  (inner, step) = (inset(quad), length / F64(cells * cell_steps))
  for c, corner in corners {
    add_tips(inner, seams, step, corner, corners[(c + 1) % 4], edit spots)
    if needs_fan(corner.on(inner), seams, step) { add_fan(inner, corner, step, edit spots) }
  }

  spots
}

// Returns a tile less a hair all round, for its spots to go on.
pub fn inset(quad: Quad) -> Quad {
  var inner = copy quad
  for c, edit corner in inner.corners { corner = inset_corner(quad, c) }
  inner
}

// Returns the point that's a hair from both of the edges at a corner.
fn inset_corner(quad: Quad, c: Size) -> Vec {
  corner = quad.corners[c]
  (ahead, behind) =
    (quad.corners[(c + 1) % 4].minus(corner), quad.corners[(c + 3) % 4].minus(corner))
  area = ahead.cross(behind).length()
  if area > 4.0 * hair * max(ahead.length(), behind.length()) {
    step = ahead.times(behind.length()).plus(behind.times(ahead.length()))
    return corner.plus(step.times(hair / area))
  }

  // There's no room for that at a tip, so this goes back to where the tile is wide enough.
  (wide, high) = quad.extent()
  thickness = quad.area() / max(wide, high)
  corner.toward(quad.point(0.5, 0.5), min(2.0 * hair / thickness, 0.5))
}
