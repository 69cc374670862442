// Points and flat shapes, in metres. Seen from the door, x runs across the house from its left
// wall, y runs along it from its front wall, and z runs up from its floor.

pub data Vec { x: F64, y: F64, z: F64 }

pub fn Vec.new(x: F64, y: F64, z: F64) -> Vec { Vec { x, y, z } }
pub fn Vec.plus(self, other: Vec) -> Vec { Vec(@x + other.x, @y + other.y, @z + other.z) }
pub fn Vec.minus(self, other: Vec) -> Vec { Vec(@x - other.x, @y - other.y, @z - other.z) }
pub fn Vec.times(self, scale: F64) -> Vec { Vec(@x * scale, @y * scale, @z * scale) }
pub fn Vec.dot(self, other: Vec) -> F64 { @x * other.x + @y * other.y + @z * other.z }
pub fn Vec.length(self) -> F64 { @dot(self).sqrt() }
pub fn Vec.distance(self, other: Vec) -> F64 { @minus(other).length() }

// Dividing makes one that's along an axis exact, so every tile of a block's face has one normal.
pub fn Vec.unit(self) -> Vec {
  length = @length()
  Vec(@x / length, @y / length, @z / length)
}

pub fn Vec.cross(self, other: Vec) -> Vec {
  Vec(@y * other.z - @z * other.y, @z * other.x - @x * other.z, @x * other.y - @y * other.x)
}

// Returns the point that's `share` of the way to `other`.
pub fn Vec.toward(self, other: Vec, share: F64) -> Vec { @plus(other.minus(self).times(share)) }

// Returns a level unit vector at a right angle to this one. For a vertical one, it runs along the
// house.
pub fn Vec.sideways(self) -> Vec {
  level = Vec(-@y, @x, 0.0)
  if level.length() < 1e-9 { Vec(0.0, 1.0, 0.0) } else { level.unit() }
}

// A straight line, which runs `reach` each way from its centre along the unit vector `direction`.
pub data Line { centre: Vec, direction: Vec, reach: F64 }

pub fn Line.point(self, offset: F64) -> Vec { @centre.plus(@direction.times(offset)) }

pub fn Line.nearest_to(self, point: Vec) -> Vec {
  @point(point.minus(@centre).dot(@direction).clamp(-@reach, @reach))
}

// Returns whether any of the line is less than `margin` from a convex shape. `nearest` gives the
// shape's nearest point to any other.
pub fn Line.comes_within(self, margin: F64, nearest: fn(Vec) -> Vec) -> Bool {
  var part = self
  loop {
    gap = nearest(part.centre).minus(part.centre)
    if gap.length() < margin { return true }
    if gap.length() - part.reach >= margin { return false }

    // Since the shape is convex, the half that leads away from it comes no closer.
    part.reach /= 2.0
    part.centre = part.point(if gap.dot(@direction) > 0.0 { part.reach } else { -part.reach })
  }
}

// A very small piece of a surface, which faces along the unit vector `normal`.
pub data Element { at: Vec, normal: Vec }

// A flat, convex shape. Its corners run anticlockwise, seen from the side that it faces.
pub data Quad { corners: [Vec; 4] }

pub fn Quad.new(a: Vec, b: Vec, c: Vec, d: Vec) -> Quad { Quad { corners: [a, b, c, d] } }
pub fn Quad.flipped(self) -> Quad { Quad(@corners[0], @corners[3], @corners[2], @corners[1]) }

// From the first corner, u runs from 0 to 1 toward the second, and v toward the last.
pub fn Quad.point(self, u: F64, v: F64) -> Vec {
  @corners[0].toward(@corners[1], u).toward(@corners[3].toward(@corners[2], u), v)
}

fn Quad.area_vector(self) -> Vec {
  @corners[2].minus(@corners[0]).cross(@corners[3].minus(@corners[1])).times(0.5)
}

pub fn Quad.area(self) -> F64 { @area_vector().length() }

pub fn Quad.centre(self) -> Element {
  Element { at: @point(0.5, 0.5), normal: @area_vector().unit() }
}

// Returns the length of the longer edge in the direction of u, and in that of v.
pub fn Quad.extent(self) -> (F64, F64) {
  [a, b, c, d] = @corners
  (max(a.distance(b), d.distance(c)), max(a.distance(d), b.distance(c)))
}

// Returns how many equal steps, of at most `step` each, cover a length.
pub fn step_count(length: F64, step: F64) -> Size {
  // Without the allowance, rounding would give 2.1 m eight steps of 0.3 m.
  steps = max((length / step - 1e-9).ceil(), 1.0)
  steps.to_int(1, 1 << 24) else panic("lengths and steps have their ranges checked as they're read")
}

// Returns the columns and rows that divide this into pieces of at most `side` each way.
pub fn Quad.grid(self, side: F64) -> (Size, Size) {
  (wide, high) = @extent()
  (step_count(wide, side), step_count(high, side))
}

// Returns the pieces a row at a time. A row runs in the direction of u.
pub fn Quad.split(self, columns: Size, rows: Size) -> List<Quad> {
  var pieces = List<Quad>()
  for row in 0..rows {
    (v0, v1) = (F64(row) / F64(rows), F64(row + 1) / F64(rows))
    for column in 0..columns {
      (u0, u1) = (F64(column) / F64(columns), F64(column + 1) / F64(columns))
      pieces.push(Quad(@point(u0, v0), @point(u1, v0), @point(u1, v1), @point(u0, v1)))
    }
  }

  pieces
}

pub fn Quad.pieces(self, side: F64) -> List<Quad> {
  (columns, rows) = @grid(side)
  @split(columns, rows)
}

expect step_count(2.1, 0.3) == 7 and step_count(2.11, 0.3) == 8 and step_count(0.0, 0.3) == 1
expect Vec(0.0, 0.0, -1.0).sideways() == Vec(0.0, 1.0, 0.0)
expect Vec(0.0, 0.5, -0.5).sideways() == Vec(-1.0, 0.0, 0.0)
