import random
import ./generators { any_element, any_room, any_surface, between }
import ./geometry { Element, Quad, Vec }
import ./house { House, Mount, Position }
import ./plain
import ./room { Reflectances }
import ./rules
import ./samples { lamp_at, quads_of, small_house }
import ./scene { Scene }
import ./slow_models { direct_heat }
import ./study { Layout, Model, Study }
import ./surface { Site, Span }

// Returns a span at one end of a length, which is either flush with that end or stands off from it.
fn span_at_end(edit rng: random.Rng, whole: F64) -> Span {
  (size, gap) = (between(edit rng, 0.05, 0.6), [0.0, 0.0, 0.0, 1e-12, 1e-7, 0.01][rng.below(6)])
  if rng.below(2) == 0 { (gap, size) } else { (whole - size, whole - gap) }
}

// Returns the plain calculation's mean heat over some faces, for each radiant watt of one source.
fn plain_mean(scene: Scene, faces: [Quad]) -> F64 {
  pieces = faces.flat_map(face => face.split(8, 8))
  points = pieces.map(piece => piece.centre())
  reflected = plain.solve(Scene { ..scene, probes: [points] })[0].probes
  var power = 0.0
  for p, piece in pieces {
    power += piece.area() * (reflected[p] + direct_heat(scene.sources[0], points[p]))
  }

  power / pieces.sum(piece => piece.area())
}

// Returns points all round a face's edge, which crowd toward its corners, and some within it.
fn points_on(edit rng: random.Rng, face: Quad) -> List<Element> {
  var places = List<(F64, F64)>()
  for i in 0..6 {
    for along in [between(edit rng, -1.0, 0.0).exp() / F64(4).powi(i), rng.float()] {
      for edge in [1e-4, 1.0 - 1e-4] {
        places.extend([(along, edge), (1.0 - along, edge), (edge, along), (edge, 1.0 - along)])
      }

      places.push((rng.float(), rng.float()))
    }
  }

  places.map(((u, v)) => Element { ..face.centre(), at: face.point(u, v) })
}

// Returns a house with some lamps, which hang and point anywhere, and one protected surface.
fn any_house(edit rng: random.Rng, on: Site, lamps: Size) -> House {
  room = any_room(edit rng)
  surface = any_surface(edit rng, room, on)
  var drawn = House { ..small_house(), room, mounts: [], protected: [surface] }
  drawn.heaters[0].watts = 100_000  // So that rounding up to 0.01 W/m² hides nothing.
  drawn.patch_size = between(edit rng, 0.5, 2.0)
  while room.patch_count(drawn.patch_size) > 150 { drawn.patch_size *= 1.2 }
  while drawn.mounts.size < lamps {
    (at, aim) = (any_element(edit rng, room).at, any_element(edit rng, room).at)
    if surface.crowds(room, lamp_at(at), 0.05) { continue }
    drawn.mounts.push(Mount {
      name: "m{drawn.mounts.size}",
      at: Position { across: at.x, along: at.y, up: at.z },
      aim: Position { across: aim.x, along: aim.y, up: aim.z },
      heaters: ["lamp"],
    })
  }

  drawn
}

fn expect_tight_peaks(edit rng: random.Rng, drawn: House, layouts: [Layout]) {
  (study, scene) = (Study(drawn), Model(drawn).scene)
  points = quads_of(drawn.protected[0], drawn.room).flat_map(face => points_on(edit rng, face))
  totals = plain.solve(Scene { ..scene, probes: [points] })
  for layout in layouts {
    var hottest = 0.0
    for p, point in points {
      per_watt = layout.sum(f => totals[f].probes[p] + direct_heat(scene.sources[f], point))
      hottest = max(hottest, 100.0 * 80_000.0 * per_watt)
    }

    expect hottest <= F64(rules.peak(study.exposures[0], layout).heat) < hottest * 1.15 + 20.0
  }
}

test "each surface's readings cover the plain calculation's heat, reflections included" {
  small = small_house()
  (study, model) = (Study(small), Model(small))
  var rng = random.new(3)
  for s, surface in small.protected {
    probes = quads_of(surface, small.room).flat_map(face => {
      List.filled_by(30, _ => Element { ..face.centre(), at: face.point(rng.float(), rng.float()) })
    })

    for f, totals in plain.solve(Scene { ..model.scene, probes: [probes] }) {
      watts = [480.0, 900.0, 480.0, 900.0, 480.0][f]
      heats = List.filled_by(probes.size, i => {
        100.0 * watts * (totals.probes[i] + direct_heat(model.scene.sources[f], probes[i]))
      })

      hottest = heats.max() else panic("no probes")
      ceiling = rules.peak(study.exposures[s], [f]).heat
      expect hottest <= F64(ceiling) < hottest * 1.1

      // The panel has one face, so its probes are spread evenly.
      mean = heats.sum() / F64(heats.size)
      if s == 0 {
        expect F64(study.exposures[s].means[f]).is_near(mean, mean * 0.05)
      }
    }
  }
}

test "a peak covers every point of its surface, right to the edges, with little to spare" {
  set_time_limit(120s)
  seed = each(0..140)
  var rng = random.new(seed)
  drawn = any_house(edit rng, Site.all[seed % Site.all.size], 2)
  expect_tight_peaks(edit rng, drawn, [[0], [1], [0, 1]])
}

test "a peak covers its surface for each of more heaters than there are lanes" {
  set_time_limit(120s)
  var rng = random.new(1)
  var drawn = any_house(edit rng, :floor, 35)
  drawn.protected = [Surface { name: "Poupou", on: :left_wall, along: (0.0, 0.5), limit: 1 }]
  expect_tight_peaks(edit rng, drawn, List.filled_by(35, f => List.filled(1, Size(f))))
}

test "a peak covers the very end of a long, thin border, in a corner of the room" {
  var small = small_house()
  small.room.reflectance = Reflectances { floor: 0.0, walls: 0.5, roof: 0.0 }
  small.heaters[0].watts = 100_000
  small.mounts = [
    Mount {
      name: "side",
      at: Position { across: 2.0, along: 3.0, up: 1.4 },
      aim: Position { across: 4.0, along: 2.9, up: 1.5 },
      heaters: ["lamp"],
    },
  ]

  small.protected = [Surface { name: "Border", on: :back_wall, up: (0.0, 0.001), limit: 1 }]
  end = Element { at: Vec(3.99999, 6.0, 0.00099), normal: Vec(0.0, -1.0, 0.0) }
  scene = Scene { ..Model(small).scene, probes: [[end]] }
  heat = plain.solve(scene)[0].probes[0] + direct_heat(scene.sources[0], end)
  expect 100.0 * 80_000.0 * heat <= F64(rules.peak(Study(small).exposures[0], [0]).heat)
}

test "a block's mean is that of the faces that have any room in front of them" {
  set_time_limit(120s)
  var rng = random.new(each(0..40)), small = small_house()
  (small.room.wall_height, small.room.ridge_height) = (3.0, 3.0)
  small.mounts = [small.mounts[2]]
  (across, along, up) =
    (span_at_end(edit rng, 4.0), span_at_end(edit rng, 6.0), span_at_end(edit rng, 3.0))
  post = Surface { name: "Post", on: :block, across, along, up, limit: 1 }
  small.protected = [post]
  small.heaters[0].watts = 100_000  // So that rounding up to 0.01 W/m² hides nothing.

  exposed = quads_of(post, small.room).filter(face => {
    Element { at, normal } = face.centre()
    ahead = at.plus(normal.times(1e-13))
    0.0 < ahead.x < 4.0 and 0.0 < ahead.y < 6.0 and 0.0 < ahead.z < 3.0
  })

  // The margins on direct and reflected heat come to a few percent.
  mean = 100.0 * 80_000.0 * plain_mean(Model(small).scene, exposed)
  expect 0.99 * mean < F64(Study(small).exposures[0].means[0]) < 1.05 * mean
}
