import random
import ./samples { between, direct_heat, hall }

// A panel on the left wall, with a sloping top.
const panel = Quad(Vec(0.0, 0.0, 0.0), Vec(0.0, 1.0, 0.0), Vec(0.0, 1.0, 0.4), Vec(0.0, 0.0, 1.0))

fn panel_tiles(sources: [Source]) -> List<Tile> {
  tiles([panel], hall, 1.0, sources.flat_map(source => source.emitters.map(emitter => emitter.at)))
}

fn ceiling(tile: Tile, sources: [Source]) -> F64 {
  readings = sources.map(source => tile.direct(Emitters(source)))
  var highest = 0.0
  for k in 0..gauges_per_tile { highest = max(highest, readings.sum(row => F64(row[k]))) }
  highest
}

test "no point of a tile is hotter than its highest gauge" (seed: u32) {
  var rng = random.new(seed)
  count = 1 + rng.below(2)
  sources = List.filled_by(count, _ => {
    at = Vec(between(edit rng, 0.05, 2.0), between(edit rng, -1.0, 2.0), rng.float())
    normal = Vec(rng.float() - 0.7, rng.float() - 0.5, rng.float() - 0.5).unit()
    Source { emitters: [Element { at, normal }] }
  })

  covering = panel_tiles(sources)
  expect covering.sum(tile => tile.quad.area()).is_near(0.7, 1e-9)
  for tile in covering {
    highest = ceiling(tile, sources)
    for _ in 0..8 {
      point = Element { ..tile.centre, at: tile.quad.point(rng.float(), rng.float()) }
      expect sources.sum(source => direct_heat(source, point)) <= highest
    }
  }
}

test "a hot spot between gauges is caught, and overstated by under 2%" (seed: u32) {
  var rng = random.new(seed)
  at = Vec(between(edit rng, 0.05, 3.0), rng.float(), between(edit rng, 0.0, 0.4))
  sources = [Source { emitters: [Element { at, normal: Vec(-1.0, 0.0, 0.0) }] }]
  peak = 1.0 / (pi * at.x * at.x)
  highest = panel_tiles(sources).map(tile => ceiling(tile, sources)).max() else panic("no tiles")
  expect peak <= highest < peak * 1.02
}

test "a surface gets no direct heat from a heater that's behind it, or has its back to it" {
  emitter = Element { at: Vec(each(-0.05, 0.05), 0.5, 0.3), normal: Vec(1.0, 0.0, 0.0) }
  sources = [Source { emitters: [emitter] }]
  expect panel_tiles(sources).all(tile => ceiling(tile, sources) == 0.0)
}

test "reflected heat keeps rising past the last probe, and doesn't fall past the first" {
  expect reflected([1.0, 7.0, 7.0, 1.0])[4..8].map(heat => heat.to_fixed(2))
    == ["1.02", "2.38", "5.78", "9.18"]
  expect reflected([1.0, 1.0, 7.0, 7.0])[12..].all(heat => heat.is_near(9.18, 2e-6))
}
