// The lines where patches meet.
//
// Each patch reflects its heat evenly, so the room's brightness jumps at a seam. The reflected heat
// that a surface gets is smooth only over distances that are shorter than that to the nearest one.
import ./geometry { Element, Quad, Vec }
import ./room { Room }
import ./view { flush }

data Seam { from: Vec, to: Vec }

fn Seam.distance(self, point: Vec) -> F64 {
  line = @to.minus(@from)
  share = point.minus(@from).dot(line) / line.dot(line)
  @from.toward(@to, share.clamp(0.0, 1.0)).distance(point)
}

// Returns the part that's above an element's horizon.
fn Seam.seen_from(self, element: Element) -> Seam? {
  (start, end) =
    (@from.minus(element.at).dot(element.normal), @to.minus(element.at).dot(element.normal))
  if max(start, end) < flush { return none }
  if min(start, end) >= 0.0 { return self }
  Seam { from: @from.toward(@to, start / (start - end)), to: if start > end { @from } else { @to } }
}

// The seams that cross one of the room's faces in the direction of v, between its `strips`. Its two
// edges count as seams too.
data Grille { quad: Quad, normal: Vec, strips: Size }

fn Grille.seam(self, number: Int) -> Seam {
  u = F64(number) / F64(@strips)
  [a, b, c, d] = @quad.corners
  Seam { from: a.toward(b, u), to: d.toward(c, u) }
}

fn Grille.gap(self, point: Vec) -> F64 { point.minus(@quad.corners[0]).dot(@normal).abs() }

// Returns the strip that a point is in front of, or else the first or the last.
fn Grille.strip_behind(self, point: Vec) -> Int {
  var low = 0, high: Int = @strips
  while high - low > 1 {
    middle = (low + high) / 2
    Seam { from, to } = @seam(middle)
    is_past = point.minus(from).cross(to.minus(from)).dot(@normal) > 0.0
    if is_past { low = middle } else { high = middle }
  }

  low
}

// The seams that can be seen from one flat face of a protected surface.
pub type Seams { pub readonly seen_from: Quad, grilles: List<Grille>, viewer: Element }

pub fn Seams.new(room: Room, patch_size: F64, seen_from: Quad) -> Seams {
  viewer = seen_from.centre()
  var grilles = List<Grille>()
  for face in room.faces() {
    if face.quad.corners.all(at => at.minus(viewer.at).dot(viewer.normal) < flush) { continue }
    (columns, rows) = face.quad.grid(patch_size)
    for (quad, strips) in [(face.quad, columns), (face.quad.flipped(), rows)] {
      grilles.push(Grille { quad, normal: quad.centre().normal, strips })
    }
  }

  Seams { seen_from, grilles, viewer }
}

// Returns whether any is within `reach` of a point of the surface. It looks at the two nearest on
// each side of the point.
pub fn Seams.are_near(self, point: Vec, reach: F64) -> Bool {
  for grille in @grilles {
    if grille.gap(point) >= reach { continue }
    strip = grille.strip_behind(point)
    for number in max(strip - 1, 0)..=min(strip + 2, grille.strips) {
      seam = grille.seam(number).seen_from(@viewer) else continue
      if seam.distance(point) < reach { return true }
    }
  }

  false
}

// Returns how many a line passes in front of, on the faces that it comes within `reach` of.
pub fn Seams.count_passed(self, from: Vec, to: Vec, reach: F64) -> Int {
  @grilles.sum(grille => {
    if min(grille.gap(from), grille.gap(to)) >= reach { return 0 }
    (grille.strip_behind(to) - grille.strip_behind(from)).abs()
  })
}

// Returns whether a point is within `reach` of two faces that it sees, and that meet at an angle.
pub fn Seams.is_cornered(self, point: Vec, reach: F64) -> Bool {
  one = @grilles.first_where(grille => grille.gap(point) < reach) else return false
  @grilles.any(other => other.gap(point) < reach and other.normal.cross(one.normal).length() > 1e-6)
}
