// The inside of the house: a rectangular floor, under a roof whose ridge runs along the middle.
// It's convex, so every patch has a clear view of every other.
import json { Json }
import ./geometry { Line, Quad, Vec }

// The vector code's 32-bit floats place a corner to a hundredth of a millimetre in this range.
pub type Dimension = F64 where 1.0 <= it <= 100.0, "must be 1 to 100 metres"

// Reflections in a room of perfect mirrors would never die away.
pub type Reflectance = F64 where 0.0 <= it <= 0.95, "must be 0 to 0.95"

pub data Reflectances { floor: Reflectance, walls: Reflectance, roof: Reflectance }

pub data Room {
  width: Dimension,
  length: Dimension,
  wall_height: Dimension,
  ridge_height: Dimension,
  reflectance: Reflectances,
} where wall_height <= ridge_height, "has its ridge below its walls"

pub Room is Json

pub data Patch { quad: Quad, reflectance: Reflectance }

pub fn Room.roof_height(self, x: F64) -> F64 {
  @wall_height + (@ridge_height - @wall_height) * min(x, @width - x) / (@width / 2.0)
}

pub fn Room.floor(self) -> Quad {
  Quad(Vec(0.0, 0.0, 0.0), Vec(@width, 0.0, 0.0), Vec(@width, @length, 0.0), Vec(0.0, @length, 0.0))
}

// Returns the floor, and then the other faces. Each gable wall is two faces, which meet below the
// ridge.
pub fn Room.faces(self) -> List<Patch> {
  back = Vec(0.0, @length, 0.0)
  (corner, middle) = (Vec(0.0, 0.0, 0.0), Vec(@width / 2.0, 0.0, 0.0))
  (eave, ridge) = (Vec(0.0, 0.0, @wall_height), Vec(@width / 2.0, 0.0, @ridge_height))
  left_half = [
    (Quad(corner, back, eave.plus(back), eave), @reflectance.walls),
    (Quad(corner, eave, ridge, middle), @reflectance.walls),
    (Quad(back, middle.plus(back), ridge.plus(back), eave.plus(back)), @reflectance.walls),
    (Quad(eave, eave.plus(back), ridge.plus(back), ridge), @reflectance.roof),
  ]

  var faces: List<Patch> = [Patch { quad: @floor(), reflectance: @reflectance.floor }]
  for (quad, reflectance) in left_half {
    var mirrored = copy quad
    for edit point in mirrored.corners { point.x = @width - point.x }
    faces.push(Patch { quad, reflectance })
    faces.push(Patch { quad: mirrored.flipped(), reflectance })
  }

  faces
}

// Divides the room into patches that face inward. The floor's come first, in rows across the house.
pub fn Room.patches(self, side: F64) -> List<Patch> {
  @faces().flat_map(face => face.quad.pieces(side).map(quad => Patch { ..face, quad }))
}

pub fn Room.patch_count(self, side: F64) -> Int {
  @faces().sum(face => {
    (columns, rows) = face.quad.grid(side)
    columns * rows
  })
}

// Returns the distance from a point to the nearest face. It's negative outside the room.
pub fn Room.clearance(self, point: Vec) -> F64 {
  var nearest = F64.infinity()
  for face in @faces() {
    centre = face.quad.centre()
    nearest = min(nearest, point.minus(centre.at).dot(centre.normal))
  }

  nearest
}

// Returns whether any of a line is outside, or within `margin` of a face. It's nearest at an end.
pub fn Room.crowds(self, line: Line, margin: F64) -> Bool {
  min(@clearance(line.point(-line.reach)), @clearance(line.point(line.reach))) < margin
}

// Returns the level distance from a line to the nearest of the four walls.
pub fn Room.wall_distance(self, line: Line) -> F64 {
  (start, end) = (line.point(-line.reach), line.point(line.reach))
  across = min(min(start.x, end.x), @width - max(start.x, end.x))
  along = min(min(start.y, end.y), @length - max(start.y, end.y))
  min(across, along)
}
