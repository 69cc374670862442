import random
import ./generators { any_element, any_room, between }
import ./geometry { Element, Vec }
import ./plain
import ./room { Reflectances, Room }
import ./samples { hall }

// The tolerance is written out as README.md states it, so that the code can't loosen it.
fn expect_within_tolerance(fast: [F64], expected: [F64]) {
  expect fast.size == expected.size
  for i, total in expected {
    expect fast[i].is_near(total, total * 0.001 + 0.001 / 1000.0)
  }
}

fn expect_plain_totals(scene: Scene) {
  fast = solve(scene)
  expect fast.size == scene.sources.size
  for i, expected in plain.solve(scene) {
    expect_within_tolerance(fast[i].patches, expected.patches)
    expect_within_tolerance(fast[i].probes, expected.probes)
  }
}

fn any_scene(edit rng: random.Rng, room: Room, side: F64, source_count: Size) -> Scene {
  sources = List.filled_by(source_count, i => {
    Source { emitters: List.filled_by(1 + i % 3, _ => any_element(edit rng, room)) }
  })

  probe_count = rng.below(9)
  probes = List.filled_by(probe_count, _ => any_element(edit rng, room))
  Scene { room, patch_size: side, sources, probes: [probes] }
}

test "the totals match the plain calculation's" (seed: u32) {
  var rng = random.new(seed)
  room = any_room(edit rng)
  side = between(edit rng, 1.5, 4.0)
  expect_plain_totals(any_scene(edit rng, room, side, 2))
}

test "the totals match however the sources fill the lanes" {
  var rng = random.new(1)
  expect_plain_totals(any_scene(edit rng, hall, 3.0, each(0, 1, 15, 16, 17, 33)))
}

test "the totals match in the darkest room, and in the brightest" {
  var rng = random.new(2)
  all = each(0.0, 0.95)
  room = Room { ..hall, reflectance: Reflectances { floor: all, walls: all, roof: all } }
  expect_plain_totals(any_scene(edit rng, room, 1.0, 2))
}

// Returns a scene in which a lamp shines up at the roof, with one probe.
fn probing(room: Room, patch_size: F64, probe: Element) -> Scene {
  lamp = Element { at: Vec(room.width / 2.0, 0.5, probe.at.z - 0.5), normal: Vec(0.0, 0.0, 1.0) }
  Scene { room, patch_size, sources: [Source { emitters: [lamp] }], probes: [[probe]] }
}

// The patch that fills the probe's view rises only 0.08 mm above the plane of the beam's side.
test "the totals match on the side of a beam, just below where a very steep roof cuts it" {
  room = Room { ..hall, width: 1.0, length: 1.0, wall_height: 1.0, ridge_height: 61.0 }
  probe = Element { at: Vec(0.25008, 0.5, 31.005), normal: Vec(-1.0, 0.0, 0.0) }
  expect_plain_totals(probing(room, 31.0, probe))
}

// This is nearer to the corner of one of the gable's patches than a 32-bit float can tell.
test "the totals match on a tall roof, a micrometre from where two patches meet it" {
  room = Room { ..hall, width: 93.2, length: 5.2, wall_height: 8.2, ridge_height: 64.5 }
  normal = Vec(56.3, 0.0, -46.6).unit()
  probe = Element {
    at: Vec(23.3, 1e-6, 36.35).plus(Vec(46.6, 0.0, 56.3).unit().times(1e-6)),
    normal,
  }

  lamp = Element { at: Vec(27.4, 2.1, 40.8), normal: Vec(0.0, 0.0, -1.0) }
  expect_plain_totals(Scene {
    room,
    patch_size: 7.71,
    sources: [Source { emitters: [lamp] }],
    probes: [[probe]],
  })
}

test "the totals match on the side of a post, however narrow its gap to a wall" {
  gap = each(0.0, 1e-12, 1e-8, 1e-6, 5e-5, 1e-4, 2e-4, 0.01)
  probe = Element { at: Vec(hall.width - gap, 3.3, 1.5), normal: Vec(1.0, 0.0, 0.0) }
  expect_plain_totals(probing(hall, 3.0, probe))
}

test "the totals match at a patch of which a lamp lights only a sliver" {
  room = Room { ..hall, width: 1.0, length: 1.0, wall_height: 1.0, ridge_height: 1.0 }
  black = Room { ..room, reflectance: Reflectances { floor: 0.0, walls: 0.0, roof: 0.0 } }
  lamp = Element { at: Vec(0.05, 0.55, 0.50009), normal: Vec(0.0, 0.0, -1.0) }
  expect_plain_totals(Scene {
    room: black,
    patch_size: 0.25,
    sources: [Source { emitters: [lamp] }],
    probes: [],
  })
}

test "the room absorbs what a heater radiates, to within 1%" {
  normal = each(Vec(0.0, 0.0, -1.0), Vec(-1.0, 0.0, 0.0), Vec(0.0, 0.6, 0.8))
  patches = hall.patches(0.5)
  source = Source { emitters: [Element { at: Vec(2.0, 4.0, 3.0), normal }] }
  totals = solve(Scene { room: hall, patch_size: 0.5, sources: [source], probes: [] })
  var absorbed = 0.0
  for i, patch in patches {
    absorbed += totals[0].patches[i] * patch.quad.area() * (1.0 - patch.reflectance)
  }

  expect absorbed.is_near(1.0, 0.01)
}

test "in a black room of any shape, the patches get all that a heater radiates" (seed: u32) {
  var rng = random.new(seed)
  room = Room {
    ..any_room(edit rng),
    reflectance: Reflectances { floor: 0.0, walls: 0.0, roof: 0.0 },
  }

  side = between(edit rng, 1.0, 4.0)
  scene = any_scene(edit rng, room, side, 3)
  for totals in solve(scene) {
    var absorbed = 0.0
    for i, patch in scene.patches() { absorbed += totals.patches[i] * patch.quad.area() }
    expect absorbed.is_near(1.0, 1e-4)
  }
}

// A patch and its mirror image are added up together, and here they differ by seven orders of
// magnitude.
test "the totals match at the far end of a passage, from a lamp that's 5 cm from a corner" {
  set_time_limit(120s)
  reflectance = Reflectances { floor: 0.9, walls: 0.1, roof: 0.1 }
  room = Room { width: 1.0, length: 12.0, wall_height: 1.0, ridge_height: 1.0, reflectance }
  emitter = Element { at: Vec(0.05, 0.05, 0.05), normal: Vec(-1.0, -1.0, -2.0).unit() }
  scene = Scene { room, patch_size: 0.2, sources: [Source { emitters: [emitter] }], probes: [] }
  expect_plain_totals(scene)

  // It takes finer patches than a test can afford to leave the tolerance, so the remedy is tried
  // too.
  reflections = follow(scene)
  (image, patch) = reflections.quarter.locate(room.patches(0.2)[0].quad.centre())
  mirrored = List.filled_by(images, m => List.filled(1, Source {
    emitters: [reflections.quarter.mirror(emitter, m)],
  }))

  for m in 0..images {
    again = F64(add_up_again(reflections, mirrored, image ^ m, [patch])[0][0])
    expect_within_tolerance([again], reflections.heat_at([(image ^ m, patch)], 0))
  }
}

// With so few patches, every lane's heat soon has the same shape, and the best shortcut through the
// reflections is a large difference between lanes, which magnifies their rounding.
test "the totals match in a bright passage that has only a few long patches" {
  var rng = random.new(each(0..20))
  reflectance = Reflectances { floor: 0.95, walls: 0.95, roof: 0.95 }
  room = Room { width: 1.0, length: 100.0, wall_height: 1.0, ridge_height: 1.0, reflectance }
  side = between(edit rng, 10.0, 30.0)
  expect_plain_totals(any_scene(edit rng, room, side, 3))
}
