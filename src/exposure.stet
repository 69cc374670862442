// A ceiling on the heat that reaches a protected surface.
//
// A patch's average could hide a hot spot, and so could any set of samples. So a surface is cut
// into tiles, which are smaller near a heater, and each tile has a grid of gauges. A gauge reads
// the heat at its point, plus the most that the heat can bulge between it and its neighbours. The
// heat at any point is then at most a blend of the four readings around it. The blend is the same
// for every heater, so the highest total of the readings is a ceiling for any layout.
import math { pi }
import ./geometry { Element, Quad, Vec }
import ./scene { Source }

const side = 4
pub const gauges_per_tile = side * side

// The longest edge of a tile, as a share of its distance from the nearest emitter. At this size the
// allowance for a bulge is about 1% of the heat straight in front of a heater.
const sharpness = 0.15

// This covers the rounding of 32-bit floats, even over a thousand emitters.
const rounding_allowance = 1.0002

// Reflected heat is measured at four probes, which are this share of the way in from a tile's
// edges. A probe on an edge could lie in the plane of the floor or a wall, and so see nothing of
// it.
const probe_inset = 0.2
pub const probes_per_tile = 4

// Reflected heat comes from the whole room and changes gently. This allows for its bulge between
// probes. It's a margin that's tested, where the one for direct heat is derived.
const reflection_allowance = 1.02

type Row = [F32; gauges_per_tile]

pub type Tile {
  pub readonly quad: Quad,
  pub readonly centre: Element,
  // The gauges' offsets from the centre.
  x: Row,
  y: Row,
  z: Row,
  // Each cell of the grid fits in a circle of this diameter.
  spacing: F64,
}

fn Tile.new(quad: Quad) -> Tile {
  centre = quad.centre()
  zeros = [F32(0); gauges_per_tile]
  var tile = Tile { quad, centre, x: zeros, y: zeros, z: zeros, spacing: 0.0 }
  for k in 0..gauges_per_tile {
    (u, v) = (F64(k % side) / F64(side - 1), F64(k / side) / F64(side - 1))
    offset = quad.point(u, v).minus(centre.at)
    (tile.x[k], tile.y[k], tile.z[k]) = (F32(offset.x), F32(offset.y), F32(offset.z))
  }

  for cell in quad.split(side - 1, side - 1) {
    middle = cell.point(0.5, 0.5)
    for corner in cell.corners {
      tile.spacing = max(tile.spacing, 2.0 * corner.distance(middle))
    }
  }

  tile
}

// Covers the faces with tiles of at most `largest` metres each way.
pub fn tiles(faces: [Quad], largest: F64, emitters: [Vec]) -> List<Tile> {
  var done = List<Tile>(), waiting = faces.flat_map(face => face.pieces(largest))
  while waiting.pop() is some(quad) {
    middle = quad.point(0.5, 0.5)
    var nearest = F64.infinity()
    for emitter in emitters { nearest = min(nearest, emitter.distance(middle)) }
    if nearest < 0.001 { panic("heaters are checked to be clear of every surface") }

    (wide, high) = quad.extent()
    if max(wide, high) <= sharpness * nearest {
      done.push(Tile(quad))
    } else {
      waiting.append(if wide > high { quad.split(2, 1) } else { quad.split(1, 2) })
    }
  }

  done
}

// Returns each gauge's reading of direct heat, in W/m² for each radiant watt.
//
// An emitter that's h from the tile's plane, and faces along n, gives h (n·d) / π|d|⁴ at the
// offset d. That has a second derivative of at most M = 12h / π|d|⁵ in any direction, so over a
// cell of diameter s it exceeds the blend of its corners by at most M s² / 8.
pub simd fn Tile.direct(self, source: Source) -> [F64; gauges_per_tile] {
  var sums = [F32(0); gauges_per_tile]
  spacing = F32(@spacing)
  for emitter in source.emitters {
    offset = @centre.at.minus(emitter.at)
    height = F32(-offset.dot(@centre.normal))
    if height <= 0.0 { continue }

    // If a gauge is this far behind the emitter, no heat reaches any of its cells.
    unlit = F32(-@spacing * emitter.normal.cross(@centre.normal).length())
    (x, y, z) = (F32(offset.x), F32(offset.y), F32(offset.z))
    (nx, ny, nz) = (F32(emitter.normal.x), F32(emitter.normal.y), F32(emitter.normal.z))
    for k in 0..gauges_per_tile {
      (dx, dy, dz) = (x + @x[k], y + @y[k], z + @z[k])
      squared = dx * dx + dy * dy + dz * dz
      ahead = dx * nx + dy * ny + dz * nz
      near = squared.sqrt() - spacing
      heat = ahead / (squared * squared)
      bulge = 1.5 * spacing * spacing / (near * near * near * near * near)
      lit = if ahead > 0.0 { heat } else { 0.0 }
      sums[k] += height * (lit + if ahead > unlit { bulge } else { 0.0 })
    }
  }

  scale = rounding_allowance / (pi * F64(source.emitters.size))
  var readings = [0.0; gauges_per_tile]
  for k in 0..gauges_per_tile { readings[k] = F64(sums[k]) * scale }
  readings
}

pub fn Tile.probes(self) -> List<Element> {
  (near, far) = (probe_inset, 1.0 - probe_inset)
  [(near, near), (far, near), (near, far), (far, far)].map(((u, v)) => {
    Element { ..@centre, at: @quad.point(u, v) }
  })
}

// Returns each gauge's reading of reflected heat, by carrying the slope between a tile's probes out
// to its edges. No gauge reads less than the lowest probe, so a steep slope can't go below zero.
pub fn reflected(probes: [F64]) -> List<F64> {
  [a, b, c, d] = probes else panic("a tile has four probes")
  lowest = min(min(a, b), min(c, d))
  List.filled_by(gauges_per_tile, k => {
    heat = slope(slope(a, b, k % side), slope(c, d, k % side), k / side)
    max(heat, lowest) * reflection_allowance
  })
}

fn slope(near: F64, far: F64, gauge: Int) -> F64 {
  near + (far - near) * (F64(gauge) / F64(side - 1) - probe_inset) / (1.0 - 2.0 * probe_inset)
}
