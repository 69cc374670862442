// A carving or a woven panel that the committee protects, and its shape in the room.
import json { Json }
import ./geometry { Line, Quad, Vec }
import ./room { Room }
import ./units { Limit, Name }

// A block is a post or a beam. It's exposed on every side that isn't flush with the room's faces.
pub table Site | has_across: Bool | has_along: Bool | has_up: Bool {
  left_wall    | false            | true            | true
  right_wall   | false            | true            | true
  front_wall   | true             | false           | true
  back_wall    | true             | false           | true
  roof         | true             | true            | false
  floor        | true             | true            | false
  block        | true             | true            | true
}

pub type Span = (F64, F64)
  where it.0 >= 0.0 and it.1 - it.0 > 0.0009,
    "must be [from, to], from 0 up, and 1 mm or more apart"

// A span that's left out is the whole room's.
pub data Surface {
  name: Name,
  on: Site,
  across: Span? = none,
  along: Span? = none,
  up: Span? = none,
  limit: Limit,
}

pub Surface is Json

// What a face is flush with, with no gap at all. Only a block's can be. Such a face gets no heat,
// and doesn't count toward the mean.
//
// One that's on a wall has gauges all the same, for no reason of physics. Their probes are among
// the totals that `check` compares, so dropping them would change the count that it prints, and so
// would giving gauges to the others.
pub table Backing | is_exposed: Bool | has_gauges: Bool {
  nothing         | true             | true
  wall            | false            | true
  floor_or_roof   | false            | false
}

pub data Face { quad: Quad, backing: Backing = :nothing }

// Narrower strips than this, in metres, come only from rounding.
const sliver = 1e-6

// Returns the two opposite corners of the box that the spans describe.
fn Surface.bounds(self, room: Room) -> (Vec, Vec) {
  (x0, x1) = span_or_all(@across, room.width)
  (y0, y1) = span_or_all(@along, room.length)
  (z0, z1) = span_or_all(@up, room.ridge_height)
  (Vec(x0, y0, z0), Vec(x1, y1, z1))
}

fn span_or_all(span: Span?, size: F64) -> (F64, F64) { span else (0.0, size) }

// Cuts a box's width at the ridge and wherever the roof passes its bottom or top, so that the roof
// trims each strip along one straight line. Strips that are wholly above the roof are left out.
fn strips(room: Room, low: Vec, high: Vec) -> List<(F64, F64)> {
  middle = room.width / 2.0
  var cuts: List<F64> = [low.x, middle, high.x]
  for height in [low.z, high.z] {
    if room.wall_height < height < room.ridge_height {
      x = middle * (height - room.wall_height) / (room.ridge_height - room.wall_height)
      cuts.extend([x, room.width - x])
    }
  }

  inside = cuts.filter(x => low.x <= x <= high.x).sorted_by(x => x)
  List.filled_by(inside.size - 1, i => (inside[i], inside[i + 1])).filter(((left, right)) => {
    right - left > sliver and room.roof_height((left + right) / 2.0) - low.z > sliver
  })
}

// Returns the upright quad over a line on the floor. It faces right, going from `start` to `end`.
fn upright(room: Room, start: (F64, F64), end: (F64, F64), bottom: F64, top: F64) -> Quad? {
  (start_top, end_top) = (min(top, room.roof_height(start.0)), min(top, room.roof_height(end.0)))
  if max(start_top, end_top) - bottom <= sliver { return none }
  Quad(
    Vec(start.0, start.1, bottom),
    Vec(end.0, end.1, bottom),
    Vec(end.0, end.1, end_top),
    Vec(start.0, start.1, start_top),
  )
}

// Returns the quad that runs back from the line between two points. It faces up.
fn sheet(left: Vec, right: Vec, back: F64) -> Quad {
  Quad(left, right, Vec { ..right, y: back }, Vec { ..left, y: back })
}

// Returns the quads of a surface that's on a wall, the floor or the roof.
fn lining(room: Room, on: Site, low: Vec, high: Vec) -> List<Quad> {
  var quads = List<Quad?>()
  (width, length) = (room.width, room.length)
  if on is :left_wall {
    quads.push(upright(room, (0.0, low.y), (0.0, high.y), low.z, high.z))
  }

  if on is :right_wall {
    quads.push(upright(room, (width, high.y), (width, low.y), low.z, high.z))
  }

  for (left, right) in strips(room, low, high) {
    match on {
      :left_wall | :right_wall | :block => {}
      :front_wall => quads.push(upright(room, (right, 0.0), (left, 0.0), low.z, high.z))
      :back_wall => quads.push(upright(room, (left, length), (right, length), low.z, high.z))
      :floor => quads.push(sheet(Vec(left, low.y, 0.0), Vec(right, low.y, 0.0), high.y))
      :roof => {
        (left_z, right_z) = (room.roof_height(left), room.roof_height(right))
        quads.push(sheet(Vec(left, low.y, left_z), Vec(right, low.y, right_z), high.y).flipped())
      }
    }
  }

  quads.filter_map(quad => quad)
}

fn side(quad: Quad?, backing: Backing, is_flush: Bool) -> Face? {
  Face { quad: try quad, backing: if is_flush { backing } else { :nothing } }
}

// Returns all of a block's faces. Its top counts as flush wherever the roof cuts it off.
fn block_faces(room: Room, low: Vec, high: Vec) -> List<Face> {
  right_side = upright(room, (high.x, low.y), (high.x, high.y), low.z, high.z)
  left_side = upright(room, (low.x, high.y), (low.x, low.y), low.z, high.z)
  var faces: List<Face?> = [
    side(right_side, :wall, is_flush: high.x == room.width),
    side(left_side, :wall, is_flush: low.x == 0.0),
  ]

  for (left, right) in strips(room, low, high) {
    front = upright(room, (left, low.y), (right, low.y), low.z, high.z)
    back = upright(room, (right, high.y), (left, high.y), low.z, high.z)
    bottom = sheet(Vec(left, low.y, low.z), Vec(right, low.y, low.z), high.y).flipped()
    top = sheet(Vec(left, low.y, high.z), Vec(right, low.y, high.z), high.y)
    faces.extend([
      side(front, :wall, is_flush: low.y == 0.0),
      side(back, :wall, is_flush: high.y == room.length),
      side(bottom, :floor_or_roof, is_flush: low.z == 0.0),
      side(top, :floor_or_roof, is_flush: high.z >= room.roof_height((left + right) / 2.0)),
    ])
  }

  faces.filter_map(face => face)
}

// Returns the faces that have gauges. Whatever would be above the roof is cut off.
pub fn Surface.faces(self, room: Room) -> List<Face> {
  (low, high) = @bounds(room)
  if @on is not :block {
    return lining(room, @on, low, high).map(quad => Face { quad })
  }

  block_faces(room, low, high).filter(face => face.backing.has_gauges)
}

// Returns why this can't be in the room, if it can't.
pub fn Surface.fault(self, room: Room) -> Text? {
  if @across is not none and not @on.has_across {
    return "is on the {@on.name}, so it has no across"
  }

  if @along is not none and not @on.has_along { return "is on the {@on.name}, so it has no along" }
  if @up is not none and not @on.has_up { return "is on the {@on.name}, so it has no up" }

  (_, high) = @bounds(room)
  if high.x > room.width or high.y > room.length or high.z > room.ridge_height {
    return "reaches outside the room"
  }

  if @faces(room).is_empty() { "is wholly above the roof" } else { none }
}

// Returns whether this is a block that holds any of the line, or comes within `margin` of it.
pub fn Surface.crowds(self, room: Room, line: Line, margin: F64) -> Bool {
  (low, high) = @bounds(room)
  @on is :block and line.comes_within(margin, point => {
    Vec(point.x.clamp(low.x, high.x), point.y.clamp(low.y, high.y), point.z.clamp(low.z, high.z))
  })
}
