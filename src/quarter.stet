// The front left quarter of the room's patches. The other three quarters are its mirror images, so
// the view factors within the room repeat four times over.
//
// The heat needn't be symmetric to make use of that. Any heat is the sum of four *patterns*, each
// of which is even or odd from left to right, and even or odd from front to back. A reflection
// keeps each pattern's symmetry, so each can be followed alone, on this quarter alone.
import ./geometry { Element, Quad, Vec }
import ./room { Room }
import ./rows { Heat, Row, lanes }

// In an image's number, these bits say that it's on the right and at the back. In a pattern's, they
// say that it's odd in those directions.
pub const sideways = 1
pub const endways = 2
pub const images = 4

// A list of heat at the quarter's patches, for each image or pattern, and within that for each
// group of sources.
pub type Sheets = List<List<Heat>>

// Turns four images' values into four times their patterns, or four patterns into their images.
pub inline fn mix(values: [Row; images]) -> [Row; images] {
  var mixed = values
  for k in 0..lanes {
    (front_sum, front_gap) = (values[0][k] + values[1][k], values[0][k] - values[1][k])
    (back_sum, back_gap) = (values[2][k] + values[3][k], values[2][k] - values[3][k])
    (mixed[0][k], mixed[1][k]) = (front_sum + back_sum, front_gap + back_gap)
    (mixed[2][k], mixed[3][k]) = (front_sum - back_sum, front_gap - back_gap)
  }

  mixed
}

// The division of one side of a face, as shares of its length. If the room's middle halves the
// side, only half of the `whole` steps are here, and the last of them may be cut in two.
pub data Steps { whole: Size, is_halved: Bool }

fn Steps.width(self) -> F64 {
  (if @is_halved { 2.0 } else { 1.0 }) / F64(@whole)
}

pub fn Steps.count(self) -> Size {
  if @is_halved { @whole.ceil_div(2) } else { @whole }
}

pub fn Steps.start(self, step: Int) -> F64 { min(F64(step) * @width(), 1.0) }
pub fn Steps.is_cut(self, step: Int) -> Bool { @is_halved and 2 * step + 1 == @whole }

// The middle of a step that's cut in two is on the cut.
fn Steps.middle(self, step: Int) -> F64 { (F64(step) + 0.5) * @width() }
fn Steps.holding(self, share: F64) -> Int { (share / @width()).to_int_clamped(0, @count() - 1) }

// A face's strips lie side by side in the direction of u. Its patches are numbered from `first`, a
// strip at a time.
pub data Face { quad: Quad, strips: Steps, rows: Steps, reflectance: F64, first: Size }

pub fn Face.index(self, strip: Int, row: Int) -> Size { @first + strip * @rows.count() + row }

// Returns the quad that covers some strips and rows, each given as a start and an end.
pub fn Face.part(self, strips: (Int, Int), rows: (Int, Int)) -> Quad {
  (u0, u1) = (@strips.start(strips.0), @strips.start(strips.1))
  (v0, v1) = (@rows.start(rows.0), @rows.start(rows.1))
  Quad(@quad.point(u0, v0), @quad.point(u1, v0), @quad.point(u1, v1), @quad.point(u0, v1))
}

// `cut` has the bit for each direction in which this is only half of one of the room's patches.
pub data Piece { quad: Quad, centre: Element, reflectance: F32, cut: u8 }

// The faces are the roof, the wall, the floor and the gable. The first three are the *long* faces,
// whose strips run along the house and have the same rows.
pub data Quarter { room: Room, faces: List<Face>, patches: List<Piece> }

pub fn Quarter.new(room: Room, patch_size: F64) -> Quarter {
  (corner, middle) = (Vec(0.0, 0.0, 0.0), Vec(room.width / 2.0, 0.0, 0.0))
  (eave, ridge) = (Vec(0.0, 0.0, room.wall_height), Vec(room.width / 2.0, 0.0, room.ridge_height))
  (columns, rows) = room.floor().grid(patch_size)
  halved_rows = Steps { whole: rows, is_halved: true }
  back = Vec(0.0, room.length / 2.0, 0.0)

  var quarter = Quarter { room, faces: [], patches: [] }
  for (from, to, reflectance) in [
    (ridge, eave, room.reflectance.roof),
    (eave, corner, room.reflectance.walls),
  ] {
    quad = Quad(from, to, to.plus(back), from.plus(back))
    quarter.add(quad, uncut(quad.grid(patch_size).0), halved_rows, reflectance)
  }

  floor = Quad(corner, middle, middle.plus(back), back)
  quarter.add(floor, Steps { whole: columns, is_halved: true }, halved_rows, room.reflectance.floor)

  gable = Quad(middle, corner, eave, ridge)
  (across, up) = gable.grid(patch_size)
  quarter.add(gable, uncut(across), uncut(up), room.reflectance.walls)
  quarter
}

fn uncut(steps: Size) -> Steps { Steps { whole: steps, is_halved: false } }

fn Quarter.add(edit self, quad: Quad, strips: Steps, rows: Steps, reflectance: F64) {
  face = Face { quad, strips, rows, reflectance, first: @patches.size }
  normal = quad.centre().normal
  for s in 0..strips.count() {
    for r in 0..rows.count() {
      @patches.push(Piece {
        quad: face.part((s, s + 1), (r, r + 1)),
        centre: Element { at: quad.point(strips.middle(s), rows.middle(r)), normal },
        reflectance: F32(reflectance),
        cut: u8(Int(strips.is_cut(s)) * sideways + Int(rows.is_cut(r)) * endways),
      })
    }
  }

  @faces.push(face)
}

pub fn Quarter.gable(self) -> Face { @faces[3] }
pub fn Quarter.long_rows(self) -> Steps { @faces[0].rows }
pub fn Quarter.long_patch_count(self) -> Size { @gable().first }
pub fn Quarter.long_strip_count(self) -> Size { @long_patch_count() / @long_rows().count() }

// An element's view of one of the quarter's images is its own image's view of the quarter.
pub fn Quarter.mirror(self, element: Element, image: Int) -> Element {
  var at = copy element.at, normal = copy element.normal
  if image & sideways != 0 { (at.x, normal.x) = (@room.width - at.x, -normal.x) }
  if image & endways != 0 { (at.y, normal.y) = (@room.length - at.y, -normal.y) }
  Element { at, normal }
}

// Returns the image and the number of the patch that has this centre.
pub fn Quarter.locate(self, centre: Element) -> (Size, Size) {
  (half_width, half_length) = (@room.width / 2.0, @room.length / 2.0)
  image = Int(centre.at.x > half_width) * sideways + Int(centre.at.y > half_length) * endways
  Element { at, normal } = @mirror(centre, image)
  (face, u, v) = if normal.y > 0.5 {
    (@gable(), 1.0 - at.x / half_width, at.z / @room.roof_height(at.x))
  } else if normal.z > 0.5 {
    (@faces[2], at.x / half_width, at.y / half_length)
  } else if normal.z > -1e-3 {
    (@faces[1], 1.0 - at.z / @room.wall_height, at.y / half_length)
  } else {
    (@faces[0], 1.0 - at.x / half_width, at.y / half_length)
  }

  (image, face.index(face.strips.holding(u), face.rows.holding(v)))
}
