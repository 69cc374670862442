import random
import ./audit { Audit }
import ./generators { between }
import ./house { Mount, Position }
import ./plain
import ./room { Reflectances, Room }
import ./samples { small_house }
import ./surface { Site, Span }

test "there's a fitting for each heater that a mount allows, and for no other" {
  pairs = Model(small_house()).fittings.map(fitting => (fitting.mount, fitting.heater))
  expect pairs == [(0, 0), (0, 1), (1, 0), (1, 1), (2, 0)]
}

test "in a black room, the floor below a lamp gets what the inverse-square law says" {
  var small = small_house()
  small.room.reflectance = Reflectances { floor: 0.0, walls: 0.0, roof: 0.0 }
  small.mounts[0].at.along = 2.5
  heat = Study(small).floor_heat([0])

  // 480 W / (π × 2.5²) is 24.45 W/m² at the middle of the patch, and its mean is 23.21.
  expect heat.size == 24 and heat.find_max_by(each => each) == 2 * 4 + 1
  expect heat[9] == 2321
}

fn expect_probes_within_tolerance(given: House, surfaces: [Surface]) {
  scene = Model(given).probing(surfaces)
  expect Audit(scene.patches(), exchange.solve(scene), plain.solve(scene)).outside == 0
}

test "the probes at a surface's very edges are within the tolerance" {
  set_time_limit(120s)
  on = each(Site.all)
  var small = small_house(), surface = Surface { name: "In a corner", on, limit: 1 }
  if on.has_across {
    surface.across = (3.3, if on is :block { 3.99995 } else { 4.0 })
  }

  if on.has_along { surface.along = (5.5, 6.0) }
  small.mounts.truncate(1)
  expect_probes_within_tolerance(small, [surface])
}

test "the probes at the tips of a beam that a low-pitched roof cuts off are within the tolerance" {
  set_time_limit(120s)
  var small = small_house()
  small.room = Room {
    width: 7.16,
    length: 3.87,
    wall_height: 16.42,
    ridge_height: 17.05,
    reflectance: Reflectances { floor: 0.3, walls: 0.39, roof: 0.0 },
  }

  at = Position { across: 3.58, along: 3.74, up: 13.62 }
  small.mounts = [Mount { name: "m", at, aim: Position { ..at, along: 0.13 }, heaters: ["lamp"] }]
  beam = Surface { name: "Beam", on: :block, along: (0.0, 0.11), up: (16.876, 17.016), limit: 1 }
  expect_probes_within_tolerance(small, [beam])
}

// The top of a block may end at the eaves, be cut by the roof, or stop a hair short of either.
test "the probes on and under a roof are within the tolerance, however slight its slope" {
  set_time_limit(120s)
  (on, digits) = (each(Site.roof, Site.block), each(4..16))
  var rng = random.new(digits), small = small_house()
  small.mounts = [Mount { ..small.mounts[2], at: Position { across: 3.0, along: 3.0, up: 1.5 } }]
  small.patch_size = 2.0
  for _ in 0..5 {
    rise = F64(1 + rng.below(9)) / F64(10).powi(digits)
    small.room.ridge_height = 2.0 + rise
    across: Span = [(0.0, 0.2), (1.9, 2.1), (1.0, 4.0)][rng.below(3)]
    var surface = Surface { name: "Under the roof", on, across, along: (1.9, 2.1), limit: 1 }
    top = 2.0 + rise * [0.0, 0.5, 1.0, rng.float()][rng.below(4)] - [0.0, 1e-13][rng.below(2)]
    if on is :block { surface.up = (1.9, top) }
    expect_probes_within_tolerance(small, [surface])
  }
}

test "the probes on a strip of roof that ends micrometres past the ridge are within the tolerance" {
  set_time_limit(120s)
  var rng = random.new(each(0..12)), small = small_house()
  wall_height = between(edit rng, 20.0, 90.0)
  ridge_height = wall_height + between(edit rng, -20.0, 1.0).exp()
  small.room = Room { ..small.room, width: 100.0, length: 100.0, wall_height, ridge_height }
  small.patch_size = 50.0
  small.mounts.truncate(1)
  strips = List.filled_by(20, _ => {
    across: Span = (49.9, 50.0 + between(edit rng, 1e-6, 4e-6))
    Surface { name: "Tāhuhu", on: :roof, across, along: (60.0, 60.2), limit: 1 }
  })

  expect_probes_within_tolerance(small, strips)
}

// That's just where a gap stops counting as flush, so both calculations have to round it alike.
test "the probes on a block that's a nanometre from the floor or a wall are within the tolerance" {
  set_time_limit(120s)
  var rng = random.new(each(0..12)), small = small_house()
  small.patch_size = 2.0
  small.mounts.truncate(1)
  small.mounts[0].at = Position { across: 3.5, along: 1.0, up: 1.0 }
  across: Span = (1e-9, between(edit rng, 0.5, 3.0))
  along: Span = (1e-9, between(edit rng, 0.5, 3.0))
  chest = Surface { name: "Chest", on: :block, across, along, up: (1e-9, 0.3), limit: 1 }
  expect_probes_within_tolerance(small, [chest])
}
