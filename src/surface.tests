import ./samples { hall, lamp_at, quads_of }

fn whole(on: Site) -> Surface { Surface { name: "taonga", on, limit: 10 } }

fn expect_area(surface: Surface, area: F64) {
  expect surface.fault(hall) is none
  expect quads_of(surface, hall).sum(face => face.area()).is_near(area, 1e-9)
}

test "a whole face lies on the room's own, and looks inward" {
  (on, area) = each(
    (Site.left_wall, 24.0),
    (Site.right_wall, 24.0),
    (Site.front_wall, 28.0),
    (Site.back_wall, 28.0),
    (Site.roof, 120.0),
    (Site.floor, 96.0),
  )

  expect_area(whole(on), area)
  for face in quads_of(whole(on), hall) {
    centre = face.centre()
    expect hall.clearance(centre.at.plus(centre.normal.times(0.01))).is_near(0.01, 1e-9)
  }
}

test "left, right, front and back are as seen from the door" {
  expect quads_of(whole(:left_wall), hall)[0].centre().at == Vec(0.0, 6.0, 1.0)
  expect quads_of(whole(:right_wall), hall)[0].centre().at == Vec(8.0, 6.0, 1.0)
  expect quads_of(whole(:front_wall), hall)[0].centre().at.y == 0.0
  expect quads_of(whole(:back_wall), hall)[0].centre().at.y == 12.0
}

test "a block's face that's flush with the room's isn't exposed, but has gauges if it's on a wall" {
  // Its right side, left side, front and back come first, and then its bottom and its top.
  post = Surface { ..whole(:block), across: (0.0, 0.2), along: (11.8, 12.0) }
  expect post.faces(hall).map(face => face.backing) == [:nothing, :wall, :nothing, :wall]

  chest = Surface { ..whole(:block), across: (7.0, 8.0), along: (0.0, 1.0), up: (0.0, 0.5) }
  expect chest.faces(hall).map(face => face.backing) == [:wall, :nothing, :wall, :nothing, :nothing]

  clear = Surface { ..chest, across: (1e-12, 1.0), along: (1e-12, 1.0), up: (1e-12, 0.5) }
  expect clear.faces(hall).count(face => face.backing.is_exposed) == 6
}

test "the roof trims a panel" {
  expect_area(Surface { ..whole(:back_wall), up: (3.5, 5.0) }, 3.0)
  expect_area(Surface { ..whole(:front_wall), up: (1.0, 3.5) }, 17.0)
  expect_area(Surface { ..whole(:left_wall), along: (1.0, 3.0), up: (0.5, 4.0) }, 3.0)
}

test "a post has four sides, and a beam has six, which all look outward" {
  post = Surface { ..whole(:block), across: (3.6, 4.4), along: (5.0, 6.0) }
  expect_area(post, 2.0 * 4.7 + 2.0 * 0.8 * 4.85)

  beam = Surface { ..post, up: (3.0, 3.5) }
  expect_area(beam, 2.0 * (0.8 + 0.4 + 0.5))
  for face in quads_of(post, hall) + quads_of(beam, hall) {
    expect face.centre().at.minus(Vec(4.0, 5.5, 3.2)).dot(face.centre().normal) > 0.0
  }

  expect post.crowds(hall, lamp_at(Vec(4.0, 5.5, 2.0)), 0.05)
    and post.crowds(hall, lamp_at(Vec(4.44, 5.5, 2.0)), 0.05)
  expect not beam.crowds(hall, lamp_at(Vec(4.0, 5.5, 2.0)), 0.05)
}

expect Surface { ..whole(:roof), up: (1.0, 2.0) }.fault(hall) == "is on the roof, so it has no up"
expect Surface { ..whole(:floor), along: (1.0, 12.1) }.fault(hall) == "reaches outside the room"
expect Surface { ..whole(:left_wall), up: (2.0, 3.0) }.fault(hall) == "is wholly above the roof"
