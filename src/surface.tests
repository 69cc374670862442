import ./samples { hall, lamp_at }

fn whole(on: Site) -> Surface { Surface { name: "taonga", on, limit: 10 } }

fn expect_area(surface: Surface, area: F64) {
  expect surface.fault(hall) is none
  expect surface.faces(hall).sum(face => face.area()).is_near(area, 1e-9)
}

test "a whole face lies on the room's own, and looks inward" {
  (on, area) = each(
    (Site.left_wall, 24.0),
    (Site.right_wall, 24.0),
    (Site.front_wall, 28.0),
    (Site.back_wall, 28.0),
    (Site.roof, 120.0),
    (Site.floor, 96.0),
  )

  expect_area(whole(on), area)
  for face in whole(on).faces(hall) {
    centre = face.centre()
    expect hall.clearance(centre.at.plus(centre.normal.times(0.01))).is_near(0.01, 1e-9)
  }
}

test "left, right, front and back are as seen from the door" {
  expect whole(:left_wall).faces(hall)[0].centre().at == Vec(0.0, 6.0, 1.0)
  expect whole(:right_wall).faces(hall)[0].centre().at == Vec(8.0, 6.0, 1.0)
  expect whole(:front_wall).faces(hall)[0].centre().at.y == 0.0
  expect whole(:back_wall).faces(hall)[0].centre().at.y == 12.0
}

test "the roof trims a panel" {
  expect_area(Surface { ..whole(:back_wall), up: (3.5, 5.0) }, 3.0)
  expect_area(Surface { ..whole(:front_wall), up: (1.0, 3.5) }, 17.0)
  expect_area(Surface { ..whole(:left_wall), along: (1.0, 3.0), up: (0.5, 4.0) }, 3.0)
}

test "a post has four sides, and a beam has six, which all look outward" {
  post = Surface { ..whole(:block), across: (3.6, 4.4), along: (5.0, 6.0) }
  expect_area(post, 2.0 * 4.7 + 2.0 * 0.8 * 4.85)

  beam = Surface { ..post, up: (3.0, 3.5) }
  expect_area(beam, 2.0 * (0.8 + 0.4 + 0.5))
  for face in post.faces(hall) + beam.faces(hall) {
    expect face.centre().at.minus(Vec(4.0, 5.5, 3.2)).dot(face.centre().normal) > 0.0
  }

  expect post.crowds(hall, lamp_at(Vec(4.0, 5.5, 2.0)), 0.05)
    and post.crowds(hall, lamp_at(Vec(4.44, 5.5, 2.0)), 0.05)
  expect not beam.crowds(hall, lamp_at(Vec(4.0, 5.5, 2.0)), 0.05)
}

expect Surface { ..whole(:roof), up: (1.0, 2.0) }.fault(hall) == "is on the roof, so it has no up"
expect Surface { ..whole(:floor), along: (1.0, 12.1) }.fault(hall) == "reaches outside the room"
expect Surface { ..whole(:left_wall), up: (2.0, 3.0) }.fault(hall) == "is wholly above the roof"
