import random
import ./generators { between }
import ./plain
import ./samples { hall }
import ./slow_models { direct_heat }

// A panel on the left wall, with a sloping top.
const panel = Quad(Vec(0.0, 0.0, 0.0), Vec(0.0, 1.0, 0.0), Vec(0.0, 1.0, 0.4), Vec(0.0, 0.0, 1.0))

fn panel_tiles(sources: [Source]) -> List<Tile> {
  tiles(
    [Face { quad: panel }],
    hall,
    1.0,
    sources.flat_map(source => source.emitters.map(emitter => emitter.at)),
  )
}

fn ceiling(tile: Tile, sources: [Source]) -> F64 {
  readings = sources.map(source => tile.direct(Emitters(source)))
  var highest = 0.0
  for k in 0..gauges_per_tile { highest = max(highest, readings.sum(row => F64(row[k]))) }
  highest
}

test "no point of a tile is hotter than its highest gauge" (seed: u32) {
  var rng = random.new(seed)
  count = 1 + rng.below(2)
  sources = List.filled_by(count, _ => {
    at = Vec(between(edit rng, 0.05, 2.0), between(edit rng, -1.0, 2.0), rng.float())
    normal = Vec(rng.float() - 0.7, rng.float() - 0.5, rng.float() - 0.5).unit()
    Source { emitters: [Element { at, normal }] }
  })

  covering = panel_tiles(sources)
  expect covering.sum(tile => tile.quad.area()).is_near(0.7, 1e-9)
  for tile in covering {
    highest = ceiling(tile, sources)
    for _ in 0..8 {
      point = Element { ..tile.centre, at: tile.quad.point(rng.float(), rng.float()) }
      expect sources.sum(source => direct_heat(source, point)) <= highest
    }
  }
}

fn blend_at(readings: Row, u: F64, v: F64) -> F64 {
  var blended = 0.0
  for k, reading in readings {
    (across, up) = ((3.0 * u - F64(k % 4)).abs(), (3.0 * v - F64(k / 4)).abs())
    blended += F64(reading) * max(1.0 - across, 0.0) * max(1.0 - up, 0.0)
  }

  blended
}

// The totals of several heaters' readings are only a ceiling if this holds for each of them.
test "a strip of any length gives no point more than the blend of the gauges around it" (
  seed: u32,
) {
  var rng = random.new(seed)
  at = Vec(between(edit rng, 0.1, 2.0), between(edit rng, -2.0, 1.0), rng.float())
  normal = Vec(rng.float() - 0.7, 0.0, rng.float() - 0.5).unit()
  count = [2, 15, 16, 17, 33][rng.below(5)]
  source = Source {
    emitters: List.filled_by(count, i => Element {
      at: Vec { ..at, y: at.y + 0.1 * F64(i) },
      normal,
    }),
  }

  emitters = Emitters(source)
  for tile in panel_tiles([source]) {
    (u, v) =
      (between(edit rng, -0.2, 1.2).clamp(0.0, 1.0), between(edit rng, -0.2, 1.2).clamp(0.0, 1.0))
    expect direct_heat(source, Element { ..tile.centre, at: tile.quad.point(u, v) })
      <= blend_at(tile.direct(emitters), u, v)
  }
}

test "a hot spot between gauges is caught, and overstated by under 2%" (seed: u32) {
  var rng = random.new(seed)
  at = Vec(between(edit rng, 0.05, 3.0), rng.float(), between(edit rng, 0.0, 0.4))
  sources = [Source { emitters: [Element { at, normal: Vec(-1.0, 0.0, 0.0) }] }]
  peak = 1.0 / (pi * at.x * at.x)
  highest = panel_tiles(sources).map(tile => ceiling(tile, sources)).max() else panic("no tiles")
  expect peak <= highest < peak * 1.02
}

// The heater faces down or away from the panel, so the edge of its light often crosses that.
test "at the edge of a heater's light, a tile's ceiling stays in proportion to its heat" (
  seed: u32,
) {
  var rng = random.new(seed)
  at = Vec(between(edit rng, 0.05, 0.5), rng.float(), between(edit rng, -0.1, 1.1))
  tilted = Vec(4.0 * rng.float(), rng.float() - 0.5, rng.float() - 0.5).unit()
  normal = [Vec(0.0, 0.0, -1.0), tilted][rng.below(2)]
  source = Source { emitters: [Element { at, normal }] }
  for tile in panel_tiles([source]) {
    readings = tile.direct(Emitters(source))
    var hottest = 0.0
    for i in 0..100 {
      (u, v) = (F64(i % 10) / 9.0, F64(i / 10) / 9.0)
      heat = direct_heat(source, Element { ..tile.centre, at: tile.quad.point(u, v) })
      expect heat <= blend_at(readings, u, v)
      hottest = max(hottest, heat)
    }

    // The allowance for rounding is at most a few millionths of the heat straight ahead.
    expect ceiling(tile, [source]) <= 1.5 * hottest + 1e-6 / (at.x * at.x)
  }
}

test "a surface gets no direct heat from a heater that's behind it, or has its back to it" {
  emitter = Element { at: Vec(each(-0.05, 0.05), 0.5, 0.3), normal: Vec(1.0, 0.0, 0.0) }
  sources = [Source { emitters: [emitter] }]
  expect panel_tiles(sources).all(tile => ceiling(tile, sources) == 0.0)
}

test "reflected heat keeps rising past the last probe, and doesn't fall past the first" {
  expect reflected([1.0, 7.0, 7.0, 1.0])[4..8].map(heat => heat.to_fixed(2))
    == ["1.02", "2.38", "5.78", "9.18"]
  expect reflected([1.0, 1.0, 7.0, 7.0])[12..].all(heat => heat.is_near(9.18, 2e-6))
}

// Lights just one of the hall's patches, which is the hardest contrast for the probes. The face's
// ceiling is compared with the plain heat at points of every distance from `focus`.
fn expect_tight_ceiling(face: Quad, lit_near: Vec, focus: Spot) {
  lit = hall.patches(1.0)
    .map(patch => patch.quad)
    .sorted_by(quad => quad.centre().at.distance(lit_near))[0]
  covering = tiles([Face { quad: face }], hall, 1.0, [])
  heats = probes(covering, hall).map(probe => [F32(plain.view_factor(probe, lit)); lanes])
  measured = Measured(covering, heats, 1)
  var highest = 0.0, hottest = 0.0, rng = random.new(1)
  for tile in 0..covering.size {
    for heat in measured.at_gauges(tile, 0).ceiling { highest = max(highest, F64(heat)) }
  }

  for _ in 0..4000 {
    reach = between(edit rng, -11.0, 0.0).exp()
    u = between(edit rng, focus.u - reach, focus.u + reach).clamp(1e-6, 1.0 - 1e-6)
    v = between(edit rng, focus.v - reach, focus.v + reach).clamp(1e-6, 1.0 - 1e-6)
    hottest =
      max(hottest, plain.view_factor(Element { ..face.centre(), at: face.point(u, v) }, lit))
  }

  expect hottest <= highest < hottest * 1.15
}

// Returns the side of a block that looks toward the right wall.
fn side_at(across: F64, along: (F64, F64), up: (F64, F64)) -> Quad {
  Quad(
    Vec(across, along.0, up.0),
    Vec(across, along.1, up.0),
    Vec(across, along.1, up.1),
    Vec(across, along.0, up.1),
  )
}

test "the ceiling covers the foot of a panel that ends near a bright patch of floor" {
  foot = side_at(0.0, (2.3, each(2.8, 2.99, 3.0, 3.001, 3.05)), (each(0.0, 0.02), 0.9))
  expect_tight_ceiling(foot, Vec(0.5, 3.5, 0.0), Spot { u: 1.0, v: 0.0 })
}

test "the ceiling covers a face of any proportions, right into its corner with a bright patch" {
  set_time_limit(120s)
  sizes = [0.001, 0.003, 0.03, 1.0]
  face = side_at(0.0, (0.0, sizes[each(0..4)]), (0.0, sizes[each(0..4)]))
  expect_tight_ceiling(face, Vec(0.5, 0.0, 0.4), Spot { u: 0.0, v: 1.0 })
  expect_tight_ceiling(face, Vec(0.5, 0.5, 0.0), Spot { u: 1.0, v: 0.0 })
}

test "the ceiling covers the middle of a face that looks at a bright patch from nearby" {
  face = side_at(hall.width - 0.001 - 0.1 * F64(each(0..25)), (3.0, 4.0), (1.0, 2.0))
  expect_tight_ceiling(face, Vec(hall.width, 3.5, 1.5), Spot { u: 0.5, v: 0.5 })
}

test "the ceiling covers the corner of a post that sees only a thin strip of a bright patch" {
  short = each(0.0001, 0.001, 0.004)
  face = side_at(3.0 - short, (2.3, 3.0 - short), (0.0, 0.9))
  expect_tight_ceiling(face, Vec(2.5, 3.5, 0.0), Spot { u: 1.0, v: 0.0 })
}

test "the ceiling covers the end of a beam, where a gable's bright patch just shows above it" {
  top = Quad(Vec(1.2, 0.0, 1.917), Vec(2.2, 0.0, 1.917), Vec(2.2, 1.0, 1.917), Vec(1.2, 1.0, 1.917))
  expect_tight_ceiling(top, Vec(1.2, 0.0, 1.45), Spot { u: 0.397, v: 0.0 })
}

test "the ceiling covers heat that curves upward, on a tile that has no spots" {
  face = side_at(0.0, (5.3, 5.7), (0.7, 1.1))
  (covering, rate) = (tiles([Face { quad: face }], hall, 1.0, []), each(-2.0, 0.5, 2.0))
  heats = probes(covering, hall).map(probe => [F32((rate * (probe.at.y - 5.5)).exp()); lanes])
  expect heats.size == 4
  for k, heat in Measured(covering, heats, 1).at_gauges(0, 0).ceiling {
    expect F64(heat) >= (rate * (0.4 * F64(k % 4) / 3.0 - 0.2)).exp()
  }
}
