import random
import ./generators { any_element, any_room, between }
import ./samples { hall }

test "the nearest edge of any patch is found if it's in view, and none is found that isn't" (
  seed: u32,
) {
  var rng = random.new(seed)
  room = any_room(edit rng)
  (side, viewer) = (between(edit rng, 1.0, 3.0), any_element(edit rng, room))
  (at, u) = (viewer.at, viewer.normal.sideways())
  v = viewer.normal.cross(u)
  seams = Seams(room, side, Quad(at.minus(u), at.minus(v), at.plus(u), at.plus(v)))

  var nearest = F64.infinity(), nearest_in_view = F64.infinity()
  for patch in room.patches(side) {
    for c, from in patch.quad.corners {
      edge = Seam { from, to: patch.quad.corners[(c + 1) % 4] }
      nearest = min(nearest, edge.distance(at))
      part = edge.seen_from(viewer) else continue
      nearest_in_view = min(nearest_in_view, part.distance(at))
    }
  }

  expect not seams.are_near(at, nearest_in_view - 1e-6)
  if nearest_in_view < nearest + 1e-9 { expect seams.are_near(at, nearest + 1e-6) }
}

// A panel at the foot of the left wall, whose front end is in a corner of the room.
const panel = Quad(Vec(0.0, 0.0, 0.0), Vec(0.0, 3.0, 0.0), Vec(0.0, 3.0, 1.0), Vec(0.0, 0.0, 1.0))

test "a wall sees the floor's seams where they end, but not its own" {
  seams = Seams(hall, 1.0, panel)
  expect seams.are_near(Vec(0.0, 2.3, 0.4), 0.51) and not seams.are_near(Vec(0.0, 2.3, 0.4), 0.49)
  expect seams.count_passed(Vec(0.0, 0.5, 0.01), Vec(0.0, 2.5, 0.01), 0.1) == 2
  expect seams.count_passed(Vec(0.0, 0.5, 0.2), Vec(0.0, 2.5, 0.2), 0.1) == 0
}

test "a gable and the floor make a corner, and a gable's two halves don't" {
  seams = Seams(hall, 1.0, panel)
  expect seams.is_cornered(Vec(0.0, 0.01, 0.01), 0.1)
  expect not seams.is_cornered(Vec(0.0, 0.01, 0.5), 0.1)
}
