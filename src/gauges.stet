// A ceiling on the heat that reaches a protected surface.
//
// A patch's average could hide a hot spot, and so could any set of samples. So a surface is cut
// into tiles, which are smaller near a heater, and each tile has a grid of gauges. A gauge reads
// the heat at its point, plus the most that the heat can bulge between it and its neighbours. The
// heat at any point is then at most a blend of the four readings around it. The blend is the same
// for every heater, so the highest total of the readings is a ceiling for any layout.
//
// The bulge of direct heat is derived. The allowances for reflected heat are only tested.
import masks
import math { pi }
import cpu/simd512
import ./clusters { Bounds }
import ./exchange { absolute_tolerance, relative_tolerance }
import ./geometry { Element, Quad, Vec }
import ./room { Room }
import ./rows { Heat, Row, add_scaled, lanes, row_of, zeros }
import ./scene { Source }
import ./seams { Seams }
import ./spots { Spot }
import ./surface { Face }

const side = 4
pub const gauges_per_tile = side * side
const corner_gauges = [0, side - 1, gauges_per_tile - side, gauges_per_tile - 1]

// The longest edge of a tile, as a share of its distance from the nearest emitter. At this size the
// allowance for a bulge is about 1% of the heat straight in front of a heater.
const sharpness = 0.15

// This covers the rounding of 32-bit floats, even over a thousand emitters.
const rounding_factor = 1.0002

// Rounding puts out how far a gauge is in front of an emitter by less than this share of their
// offset, added up over the three directions.
const offset_error = 5e-7

// An emitter grazes a tile that reaches less than this share of a cell in front of it.
const grazing = 0.5

// Reflected heat is measured at four probes, which are this share of the way in from a tile's
// edges. A tile that's near another face of the room has more (spots.stet).
const probe_inset = 0.2
const inner_probes = 4

// In metres. If the gap over a probe is narrower than this, rounding decides what it sees of the
// roof.
const least_headroom = 1e-8

// These allow for the reflected heat's bulge between probes. Heat that changes fast also bends
// fast: if it grows exponentially, and the four probes spread over a share s of it, their slope
// falls short at an edge by about 0.22 s² of it.
const reflection_allowance = 1.02
const bend_allowance = 0.5

// Spots are close enough together that even one bright patch needs no more for bending than this.
const max_spot_bend = 0.08

// Returns, for each gauge, its blend of four values that are this far in from a tile's corners.
// They go round the tile in the order of a quad's corners.
fn blends(inset: F64) -> List<Row> {
  [(false, false), (true, false), (true, true), (false, true)].map(((is_far_u, is_far_v)) => {
    row_of(
      0,
      gauges_per_tile,
      k => blend(k % side, inset, is_far_u) * blend(k / side, inset, is_far_v),
    )
  })
}

fn blend(gauge: Int, inset: F64, is_far: Bool) -> F64 {
  share = (F64(gauge) / F64(side - 1) - inset) / (1.0 - 2.0 * inset)
  if is_far { share } else { 1.0 - share }
}

const corner_blends = blends(0.0)
const probe_blends = blends(probe_inset)

// The probe at a spot. `gauges` has a bit for each corner of each cell that the spot touches.
data SpotProbe { at: Vec, gauges: u16 }

fn SpotProbe.new(quad: Quad, spot: Spot) -> SpotProbe {
  gauges = masks.bitmask_x16(k => is_beside(k % side, spot.u) & is_beside(k / side, spot.v))
  SpotProbe { at: spot.on(quad), gauges }
}

fn is_beside(gauge: Int, share: F64) -> Bool { (share * F64(side - 1) - F64(gauge)).abs() < 1.001 }

pub type Tile {
  pub readonly quad: Quad,
  pub readonly centre: Element,
  // A tile of a face that isn't exposed has none, and so doesn't count toward a mean.
  pub readonly exposed_area: F64,
  // The gauges' offsets from the centre.
  x: Row,
  y: Row,
  z: Row,
  // Each cell of the grid fits in a circle of this diameter.
  spacing: F32,
  spot_probes: List<SpotProbe>,
}

simd fn Tile.new(quad: Quad, is_exposed: Bool, take spot_probes: List<SpotProbe>) -> Tile {
  centre = quad.centre()
  var x = zeros, y = zeros, z = zeros
  for c in 0..4 {
    offset = quad.corners[c].minus(centre.at)
    add_scaled(edit x, corner_blends[c], F32(offset.x))
    add_scaled(edit y, corner_blends[c], F32(offset.y))
    add_scaled(edit z, corner_blends[c], F32(offset.z))
  }

  // The cells change steadily across the tile, so the largest is in one of its corners.
  var squared = F32(0)
  for first in [0, side - 2, side * (side - 2), side * (side - 1) - 2] {
    cell = [first, first + 1, first + side, first + side + 1]
    (mid_x, mid_y, mid_z) =
      (cell.sum(k => x[k]) / 4.0, cell.sum(k => y[k]) / 4.0, cell.sum(k => z[k]) / 4.0)
    for k in cell {
      (dx, dy, dz) = (x[k] - mid_x, y[k] - mid_y, z[k] - mid_z)
      squared = max(squared, dx * dx + dy * dy + dz * dz)
    }
  }

  exposed_area = if is_exposed { quad.area() } else { 0.0 }
  Tile { quad, centre, exposed_area, x, y, z, spacing: 2.0 * squared.sqrt(), spot_probes }
}

fn probes_near(seams: Seams, quad: Quad) -> List<SpotProbe> {
  chosen = spots.choose(quad, side - 1, seams)
  if chosen.is_empty() { return [] }
  inner = spots.inset(quad)
  chosen.map(spot => SpotProbe(inner, spot))
}

// Covers the faces with tiles that are no larger than the room's patches may be.
pub fn tiles(faces: [Face], room: Room, patch_size: F64, emitters: [Vec]) -> List<Tile> {
  var done = List<Tile>()
  for face in reverse faces {
    // No emitter that's farther than this can make a tile too large.
    (bounds, reach) = (Bounds.around(face.quad.corners), 1.01 * patch_size / sharpness)
    near = emitters.filter(at => bounds.distance(Bounds { low: at, high: at }) <= reach)
    seams = Seams(room, patch_size, face.quad)
    cover(face.quad.pieces(patch_size), face.backing.is_exposed, near, seams, edit done)
  }

  done
}

fn cover(
  take pieces: List<Quad>,
  is_exposed: Bool,
  emitters: [Vec],
  seams: Seams,
  edit done: List<Tile>,
) {
  var waiting = pieces
  while waiting.pop() is some(quad) {
    middle = quad.point(0.5, 0.5)
    var squared = F64.infinity()
    for emitter in emitters {
      offset = emitter.minus(middle)
      if offset.dot(offset) < squared { squared = offset.dot(offset) }
    }

    nearest = squared.sqrt()
    if nearest < 0.001 { panic("heaters are checked to be clear of every surface") }

    (wide, high) = quad.extent()
    if max(wide, high) <= sharpness * nearest {
      done.push(Tile(quad, is_exposed, probes_near(seams, quad)))
    } else {
      waiting.append(if wide > high { quad.split(2, 1) } else { quad.split(1, 2) })
    }
  }
}

type Wide = [F64; lanes]

// Up to sixteen emitters. `present` has a bit for each.
data Bank { x: Wide, y: Wide, z: Wide, nx: Row, ny: Row, nz: Row, present: u16 }

// A source, with an emitter in each lane.
pub type Emitters { banks: List<Bank>, count: Size }

pub fn Emitters.new(source: Source) -> Emitters {
  banks = source.emitters.chunks(lanes).map(part => {
    var x = [0.0; lanes], y = [0.0; lanes], z = [0.0; lanes]
    for k in 0..lanes {
      at = part[min(k, part.size - 1)].at
      (x[k], y[k], z[k]) = (at.x, at.y, at.z)
    }

    Bank {
      x,
      y,
      z,
      nx: row_of(0, part.size, k => part[k].normal.x),
      ny: row_of(0, part.size, k => part[k].normal.y),
      nz: row_of(0, part.size, k => part[k].normal.z),
      present: u16((1 << part.size) - 1),
    }
  })

  Emitters { banks, count: source.emitters.size }
}

// Returns the square root of a number from 0.7 to 1.35, to within 0.0002.
inline fn root_near_one(square: F32) -> F32 {
  tail = square.mul_add(-0.0390625, 0.21875).mul_add(square, -0.546875)
  tail.mul_add(square, 1.09375).mul_add(square, 0.2734375)
}

// Returns each gauge's reading of direct heat, in W/m² for each radiant watt. The tile has to have
// been sized for these emitters.
//
// An emitter that's h from the tile's plane, and faces along n, gives h (n·d) / π|d|⁴ at the
// offset d. That has a second derivative of at most M = 12h / π|d|⁵ in any direction, so over a
// cell of diameter s it exceeds the blend of its corners by at most M s² / 8.
//
// That allowance would dwarf the heat of an emitter that only grazes the tile. There, a gauge reads
// its own n·d, but at the least distance of any point in its cells. That's a ceiling too, since the
// positive part of n·d is convex, and so is at most the blend of the corners'.
pub inline fn Tile.direct(self, emitters: Emitters) -> Row {
  (ux, uy, uz) = (F32(@centre.normal.x), F32(@centre.normal.y), F32(@centre.normal.z))
  bulge = 1.5 * @spacing * @spacing
  var sums = zeros
  for bank in emitters.banks {
    // First, each lane has an emitter, and works with the tile's centre.
    var x = zeros, y = zeros, z = zeros, height = zeros, unlit = zeros, ahead = zeros
    for k in 0..lanes {
      x[k] = F32(@centre.at.x - bank.x[k])
      y[k] = F32(@centre.at.y - bank.y[k])
      z[k] = F32(@centre.at.z - bank.z[k])
      height[k] = -x[k].mul_add(ux, y[k].mul_add(uy, z[k] * uz))
      ahead[k] = x[k].mul_add(bank.nx[k], y[k].mul_add(bank.ny[k], z[k] * bank.nz[k]))
    }

    // The point of the tile that's farthest in front of an emitter is one of its corners.
    var front = [-F32.infinity(); lanes], doubt = zeros
    for c in corner_gauges {
      for k in 0..lanes {
        offset = @x[c].mul_add(bank.nx[k], @y[c].mul_add(bank.ny[k], @z[c] * bank.nz[k]))
        front[k] = higher(ahead[k] + offset, front[k])
      }
    }

    for k in 0..lanes {
      doubt[k] = offset_error * (x[k].abs() + y[k].abs() + z[k].abs())
    }

    var shining = bank.present & masks.bitmask_x16(k => (height[k] > 0.0) & (front[k] > -doubt[k]))
    if shining == 0 { continue }

    var distance = zeros, per_squared = zeros
    for k in 0..lanes {
      squared = x[k].mul_add(x[k], y[k].mul_add(y[k], z[k] * z[k]))
      (distance[k], per_squared[k]) = (squared.sqrt(), 1.0 / squared)

      // If a gauge is this far behind the emitter, no heat reaches any of its cells.
      (nx, ny, nz) = (bank.nx[k], bank.ny[k], bank.nz[k])
      (cx, cy, cz) = (ny * uz - nz * uy, nz * ux - nx * uz, nx * uy - ny * ux)
      unlit[k] = -@spacing * cx.mul_add(cx, cy.mul_add(cy, cz * cz)).sqrt()
    }

    // Then each lane has a gauge.
    while shining != 0 {
      e = shining.trailing_zeros()
      shining &= shining - 1
      is_grazing = front[e] < grazing * @spacing
      for k in 0..lanes {
        (dx, dy, dz) = (x[e] + @x[k], y[e] + @y[k], z[e] + @z[k])
        squared = dx.mul_add(dx, dy.mul_add(dy, dz * dz))
        forward = dx.mul_add(bank.nx[e], dy.mul_add(bank.ny[e], dz * bank.nz[e]))
        near = root_near_one(squared * per_squared[e]).mul_add(distance[e], -@spacing)
        (fourth, near_fifth) = (squared * squared, (near * near) * (near * near) * near)
        both = if is_grazing {
          higher(forward + doubt[e], 0.0) * near * fourth
        } else {
          higher(forward, 0.0)
            .mul_add(near_fifth, if forward > unlit[e] { bulge * fourth } else { 0.0 })
        }

        sums[k] = (both / (fourth * near_fifth)).mul_add(height[e], sums[k])
      }
    }
  }

  scale = F32(rounding_factor / pi) / F32(emitters.count)
  for k in 0..lanes { sums[k] *= scale }
  sums
}

// Returns the probe for a point of a tile. On the top of a block, it's lowered if it all but
// touches a roof that slopes. A flat roof's height has no rounding.
fn Tile.probe(self, at: Vec, room: Room) -> Element {
  is_cramped = @centre.normal.z > 0.5
    and room.ridge_height > room.wall_height
    and room.roof_height(at.x) - at.z < least_headroom
  Element { ..@centre, at: if is_cramped { Vec { ..at, z: at.z - least_headroom } } else { at } }
}

// A tile's inner probes go round it as its corners do, and those at its spots follow.
pub fn probes(covering: [Tile], room: Room) -> List<Element> {
  (near, far) = (probe_inset, 1.0 - probe_inset)
  var all = List<Element>()
  for tile in covering {
    for (u, v) in [(near, near), (far, near), (far, far), (near, far)] {
      all.push(tile.probe(tile.quad.point(u, v), room))
    }

    for probe in tile.spot_probes { all.push(tile.probe(probe.at, room)) }
  }

  all
}

// Returns each gauge's estimate of reflected heat, by carrying the slope between the inner probes
// out to the edges. None is less than the lowest probe, so a steep slope can't go below zero.
inline fn reflected(at_probes: [F32; inner_probes]) -> Row {
  var heat = zeros, lowest = at_probes[0]
  for p in 0..inner_probes {
    add_scaled(edit heat, probe_blends[p], at_probes[p])
    lowest = lower(at_probes[p], lowest)
  }

  for k in 0..lanes { heat[k] = higher(heat[k], lowest) * reflection_allowance }

  heat
}

// These are quicker than min and max, which look out for NaN.
inline fn lower(a: F32, b: F32) -> F32 {
  if a < b { a } else { b }
}

inline fn higher(a: F32, b: F32) -> F32 {
  if a > b { a } else { b }
}

inline fn bend(lowest: F32, highest: F32) -> F32 {
  spread = highest - lowest
  if highest > 0.0 { bend_allowance * spread * spread / highest } else { 0.0 }
}

// Returns, for each source, the most that's measured in the cells around each gauge, with its
// allowance for bending. `at_spots` has every group's heat at each of the tile's spots.
simd fn Tile.highest_around(self, at_spots: [Heat], groups: Size) -> List<Row> {
  simd512.enable()
  var rows = List.filled(groups * lanes, zeros)
  for g in 0..groups {
    var highest = [zeros; gauges_per_tile], lowest = at_spots[g]
    for i, probe in @spot_probes {
      heat = at_spots[i * groups + g]
      for k in 0..lanes { lowest[k] = lower(heat[k], lowest[k]) }
      var gauges = probe.gauges
      while gauges != 0 {
        edit most = highest[gauges.trailing_zeros()]
        gauges &= gauges - 1
        for k in 0..lanes { most[k] = higher(heat[k], most[k]) }
      }
    }

    for edit most in highest {
      for k in 0..lanes {
        most[k] += lower(bend(lowest[k], most[k]), max_spot_bend * most[k])
      }
    }

    for source, edit row in rows.chunk(g, lanes) {
      for k in 0..gauges_per_tile { row[k] = highest[k][source] }
    }
  }

  rows
}

// The reflected heat that was measured over some tiles.
pub type Measured {
  groups: Size,
  at_probes: List<Heat>,
  // For each tile, where its heat starts, and its `highest_around` if it has spots.
  starts: List<Int>,
  highest: List<List<Row>>,
}

// `at_probes` has every group's heat at each of the tiles' `probes`.
pub fn Measured.new(covering: [Tile], take at_probes: List<Heat>, groups: Size) -> Measured {
  var starts = List<Int>(), highest = List<List<Row>>(), start = 0
  for tile in covering {
    at_spots = at_probes[start + inner_probes * groups..][..tile.spot_probes.size * groups]
    highest.push(if at_spots.is_empty() { [] } else { tile.highest_around(at_spots, groups) })
    starts.push(start)
    start += inner_probes * groups + at_spots.size
  }

  Measured { groups, at_probes, starts, highest }
}

// Every doubt counts against the heater, so a measurement gets the whole tolerance.
inline fn at_most(heat: F32) -> F32 {
  heat.mul_add(F32(1.0 + relative_tolerance), F32(absolute_tolerance))
}

// The reflected heat at each of a tile's gauges, and a ceiling that covers the cells around it too.
pub data Reflected { estimate: Row, ceiling: Row }

pub inline fn Measured.at_gauges(self, tile: Size, source: Size) -> Reflected {
  var inner = [F32(0); inner_probes], ceiling = zeros
  for p in 0..inner_probes {
    inner[p] = at_most(@at_probes[@starts[tile] + p * @groups + source / lanes][source % lanes])
  }

  estimate = reflected(inner)
  if @highest[tile].is_empty() {
    [a, b, c, d] = inner
    extra = bend(lower(lower(a, b), lower(c, d)), higher(higher(a, b), higher(c, d)))
    for k in 0..lanes { ceiling[k] = estimate[k] + extra }
  } else {
    highest = @highest[tile][source]
    for k in 0..lanes { ceiling[k] = at_most(highest[k]) * reflection_allowance }
  }

  Reflected { estimate, ceiling }
}
