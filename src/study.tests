import random
import ./audit { Audit }
import ./generators { any_element, any_room, any_surface, between }
import ./geometry { Element, Quad }
import ./house { Mount, Position }
import ./plain
import ./room { Reflectances, Room }
import ./rules
import ./samples { block, lamp_at, small_house }
import ./slow_models { direct_heat }
import ./surface { Site, Span }

test "there's a fitting for each heater that a mount allows, and for no other" {
  pairs = Model(small_house()).fittings.map(fitting => (fitting.mount, fitting.heater))
  expect pairs == [(0, 0), (0, 1), (1, 0), (1, 1), (2, 0)]
}

test "in a black room, the floor below a lamp gets what the inverse-square law says" {
  var small = small_house()
  small.room.reflectance = Reflectances { floor: 0.0, walls: 0.0, roof: 0.0 }
  small.mounts[0].at.along = 2.5
  heat = Study(small).floor_heat([0])

  // 480 W / (π × 2.5²) is 24.45 W/m² at the middle of the patch, and its mean is 23.21.
  expect heat.size == 24 and heat.find_max_by(each => each) == 2 * 4 + 1
  expect heat[9] == 2321
}

test "each surface's readings cover the plain calculation's heat, reflections included" {
  small = small_house()
  (study, model) = (Study(small), Model(small))
  var rng = random.new(3)
  for s, surface in small.protected {
    probes = surface.faces(small.room).flat_map(face => {
      List.filled_by(30, _ => Element { ..face.centre(), at: face.point(rng.float(), rng.float()) })
    })

    for f, totals in plain.solve(Scene { ..model.scene, probes: [probes] }) {
      watts = [480.0, 900.0, 480.0, 900.0, 480.0][f]
      heats = List.filled_by(probes.size, i => {
        100.0 * watts * (totals.probes[i] + direct_heat(model.scene.sources[f], probes[i]))
      })

      hottest = heats.max() else panic("no probes")
      ceiling = rules.peak(study.exposures[s], [f]).heat
      expect hottest <= F64(ceiling) < hottest * 1.1

      // The panel has one face, so its probes are spread evenly.
      mean = heats.sum() / F64(heats.size)
      if s == 0 {
        expect F64(study.exposures[s].means[f]).is_near(mean, mean * 0.05)
      }
    }
  }
}

// Returns a span at one end of a length, which is either flush with that end or stands off from it.
fn span_at_end(edit rng: random.Rng, whole: F64) -> Span {
  (size, gap) = (between(edit rng, 0.05, 0.6), [0.0, 0.0, 0.0, 1e-12, 1e-7, 0.01][rng.below(6)])
  if rng.below(2) == 0 { (gap, size) } else { (whole - size, whole - gap) }
}

// Returns the plain calculation's mean heat over some faces, for each radiant watt of one source.
fn plain_mean(scene: Scene, faces: [Quad]) -> F64 {
  pieces = faces.flat_map(face => face.split(8, 8))
  points = pieces.map(piece => piece.centre())
  reflected = plain.solve(Scene { ..scene, probes: [points] })[0].probes
  var power = 0.0
  for p, piece in pieces {
    power += piece.area() * (reflected[p] + direct_heat(scene.sources[0], points[p]))
  }

  power / pieces.sum(piece => piece.area())
}

test "a block's mean is that of the faces that have any room in front of them" {
  set_time_limit(120s)
  var rng = random.new(each(0..40)), small = small_house()
  (small.room.wall_height, small.room.ridge_height) = (3.0, 3.0)
  small.mounts = [small.mounts[2]]
  (across, along, up) =
    (span_at_end(edit rng, 4.0), span_at_end(edit rng, 6.0), span_at_end(edit rng, 3.0))
  post = Surface { name: "Post", on: :block, across, along, up, limit: 1 }
  small.protected = [post]
  small.heaters[0].watts = 100_000  // So that rounding up to 0.01 W/m² hides nothing.

  exposed = post.faces(small.room).filter(face => {
    Element { at, normal } = face.centre()
    ahead = at.plus(normal.times(1e-13))
    0.0 < ahead.x < 4.0 and 0.0 < ahead.y < 6.0 and 0.0 < ahead.z < 3.0
  })

  // The margins on direct and reflected heat come to a few percent.
  mean = 100.0 * 80_000.0 * plain_mean(Model(small).scene, exposed)
  expect 0.99 * mean < F64(Study(small).exposures[0].means[0]) < 1.05 * mean
}

// Returns points all round a face's edge, which crowd toward its corners, and some within it.
fn points_on(edit rng: random.Rng, face: Quad) -> List<Element> {
  var places = List<(F64, F64)>()
  for i in 0..6 {
    for along in [between(edit rng, -1.0, 0.0).exp() / F64(4).powi(i), rng.float()] {
      for edge in [1e-4, 1.0 - 1e-4] {
        places.extend([(along, edge), (1.0 - along, edge), (edge, along), (edge, 1.0 - along)])
      }

      places.push((rng.float(), rng.float()))
    }
  }

  places.map(((u, v)) => Element { ..face.centre(), at: face.point(u, v) })
}

// Returns a house with some lamps, which hang and point anywhere, and one protected surface.
fn any_house(edit rng: random.Rng, on: Site, lamps: Size) -> House {
  room = any_room(edit rng)
  surface = any_surface(edit rng, room, on)
  var drawn = House { ..small_house(), room, mounts: [], protected: [surface] }
  drawn.heaters[0].watts = 100_000  // So that rounding up to 0.01 W/m² hides nothing.
  drawn.patch_size = between(edit rng, 0.5, 2.0)
  while room.patch_count(drawn.patch_size) > 150 { drawn.patch_size *= 1.2 }
  while drawn.mounts.size < lamps {
    (at, aim) = (any_element(edit rng, room).at, any_element(edit rng, room).at)
    if surface.crowds(room, lamp_at(at), 0.05) { continue }
    drawn.mounts.push(Mount {
      name: "m{drawn.mounts.size}",
      at: Position { across: at.x, along: at.y, up: at.z },
      aim: Position { across: aim.x, along: aim.y, up: aim.z },
      heaters: ["lamp"],
    })
  }

  drawn
}

fn expect_tight_peaks(edit rng: random.Rng, drawn: House, layouts: [Layout]) {
  (study, scene) = (Study(drawn), Model(drawn).scene)
  points = drawn.protected[0].faces(drawn.room).flat_map(face => points_on(edit rng, face))
  totals = plain.solve(Scene { ..scene, probes: [points] })
  for layout in layouts {
    var hottest = 0.0
    for p, point in points {
      per_watt = layout.sum(f => totals[f].probes[p] + direct_heat(scene.sources[f], point))
      hottest = max(hottest, 100.0 * 80_000.0 * per_watt)
    }

    expect hottest <= F64(rules.peak(study.exposures[0], layout).heat) < hottest * 1.15 + 20.0
  }
}

test "a peak covers every point of its surface, right to the edges, with little to spare" {
  set_time_limit(120s)
  seed = each(0..140)
  var rng = random.new(seed)
  drawn = any_house(edit rng, Site.all[seed % Site.all.size], 2)
  expect_tight_peaks(edit rng, drawn, [[0], [1], [0, 1]])
}

test "a peak covers its surface for each of more heaters than there are lanes" {
  set_time_limit(120s)
  var rng = random.new(1)
  var drawn = any_house(edit rng, :floor, 35)
  drawn.protected = [Surface { name: "Poupou", on: :left_wall, along: (0.0, 0.5), limit: 1 }]
  expect_tight_peaks(edit rng, drawn, List.filled_by(35, f => List.filled(1, Size(f))))
}

test "a peak covers the very end of a long, thin border, in a corner of the room" {
  var small = small_house()
  small.room.reflectance = Reflectances { floor: 0.0, walls: 0.5, roof: 0.0 }
  small.heaters[0].watts = 100_000
  small.mounts = [
    Mount {
      name: "side",
      at: Position { across: 2.0, along: 3.0, up: 1.4 },
      aim: Position { across: 4.0, along: 2.9, up: 1.5 },
      heaters: ["lamp"],
    },
  ]

  small.protected = [Surface { name: "Border", on: :back_wall, up: (0.0, 0.001), limit: 1 }]
  end = Element { at: Vec(3.99999, 6.0, 0.00099), normal: Vec(0.0, -1.0, 0.0) }
  scene = Scene { ..Model(small).scene, probes: [[end]] }
  heat = plain.solve(scene)[0].probes[0] + direct_heat(scene.sources[0], end)
  expect 100.0 * 80_000.0 * heat <= F64(rules.peak(Study(small).exposures[0], [0]).heat)
}

fn expect_probes_within_tolerance(given: House, surfaces: [Surface]) {
  scene = Model(given).probing(surfaces)
  expect Audit(scene.patches(), exchange.solve(scene), plain.solve(scene)).outside == 0
}

test "the probes at a surface's very edges are within the tolerance" {
  set_time_limit(120s)
  on = each(Site.all)
  var small = small_house(), surface = Surface { name: "In a corner", on, limit: 1 }
  if on.has_across {
    surface.across = (3.3, if on is :block { 3.99995 } else { 4.0 })
  }

  if on.has_along { surface.along = (5.5, 6.0) }
  small.mounts.truncate(1)
  expect_probes_within_tolerance(small, [surface])
}

test "the probes at the tips of a beam that a low-pitched roof cuts off are within the tolerance" {
  set_time_limit(120s)
  var small = small_house()
  small.room = Room {
    width: 7.16,
    length: 3.87,
    wall_height: 16.42,
    ridge_height: 17.05,
    reflectance: Reflectances { floor: 0.3, walls: 0.39, roof: 0.0 },
  }

  at = Position { across: 3.58, along: 3.74, up: 13.62 }
  small.mounts = [Mount { name: "m", at, aim: Position { ..at, along: 0.13 }, heaters: ["lamp"] }]
  beam = Surface { name: "Beam", on: :block, along: (0.0, 0.11), up: (16.876, 17.016), limit: 1 }
  expect_probes_within_tolerance(small, [beam])
}

// The top of a block may end at the eaves, be cut by the roof, or stop a hair short of either.
test "the probes on and under a roof are within the tolerance, however slight its slope" {
  set_time_limit(120s)
  (on, digits) = (each(Site.roof, Site.block), each(4..16))
  var rng = random.new(digits), small = small_house()
  small.mounts = [Mount { ..small.mounts[2], at: Position { across: 3.0, along: 3.0, up: 1.5 } }]
  small.patch_size = 2.0
  for _ in 0..5 {
    rise = F64(1 + rng.below(9)) / F64(10).powi(digits)
    small.room.ridge_height = 2.0 + rise
    across: Span = [(0.0, 0.2), (1.9, 2.1), (1.0, 4.0)][rng.below(3)]
    var surface = Surface { name: "Under the roof", on, across, along: (1.9, 2.1), limit: 1 }
    top = 2.0 + rise * [0.0, 0.5, 1.0, rng.float()][rng.below(4)] - [0.0, 1e-13][rng.below(2)]
    if on is :block { surface.up = (1.9, top) }
    expect_probes_within_tolerance(small, [surface])
  }
}

test "the probes on a strip of roof that ends micrometres past the ridge are within the tolerance" {
  set_time_limit(120s)
  var rng = random.new(each(0..12)), small = small_house()
  wall_height = between(edit rng, 20.0, 90.0)
  ridge_height = wall_height + between(edit rng, -20.0, 1.0).exp()
  small.room = Room { ..small.room, width: 100.0, length: 100.0, wall_height, ridge_height }
  small.patch_size = 50.0
  small.mounts.truncate(1)
  strips = List.filled_by(20, _ => {
    across: Span = (49.9, 50.0 + between(edit rng, 1e-6, 4e-6))
    Surface { name: "Tāhuhu", on: :roof, across, along: (60.0, 60.2), limit: 1 }
  })

  expect_probes_within_tolerance(small, strips)
}

// That's just where a gap stops counting as flush, so both calculations have to round it alike.
test "the probes on a block that's a nanometre from the floor or a wall are within the tolerance" {
  set_time_limit(120s)
  var rng = random.new(each(0..12)), small = small_house()
  small.patch_size = 2.0
  small.mounts.truncate(1)
  small.mounts[0].at = Position { across: 3.5, along: 1.0, up: 1.0 }
  across: Span = (1e-9, between(edit rng, 0.5, 3.0))
  along: Span = (1e-9, between(edit rng, 0.5, 3.0))
  chest = Surface { name: "Chest", on: :block, across, along, up: (1e-9, 0.3), limit: 1 }
  expect_probes_within_tolerance(small, [chest])
}
