// What each allowed heater would do alone at each mounting place. Radiant heat adds up, so any
// layout is a sum of these. All heat here is in hundredths of a W/m².
import parallel
import cpu/simd512
import ./exchange
import ./gauges { Emitters, Measured, Tile, gauges_per_tile }
import ./geometry { Line, Vec }
import ./guests { Guests, sleeping_patches }
import ./house { House, Proposal, clash, min_clearance }
import ./probes
import ./readings { Block, Reading, Readings, block_size, max_reading }
import ./rows { Row, zeros }
import ./scene { Scene, Source }
import ./surface { Surface }
import ./units { Flux, Target }

// One of the house's heaters at one of its mounts.
pub data Fitting { mount: Size, heater: Size }

// Positions in a study's `fittings`.
pub type Layout = List<Size>

// What a search found, warmest first, and whether it was sure to find the best.
pub data Outcome { layouts: List<Layout>, is_complete: Bool }

// The heat at one protected surface. Both lists have an item for each fitting.
pub data Exposure { gauge_count: Size, readings: List<Readings>, means: List<Int> }
  where gauge_count > 0
    and means.size == readings.size
    and every packed in readings { packed.tops.size == gauge_count.ceil_div(block_size) }

pub data Study {
  house: House,
  fittings: List<Fitting>,
  floors: List<List<Int>>,    // For each fitting, the heat at each floor patch.
  sleeping: List<Size>,       // The floor patches that guests sleep on.
  exposures: List<Exposure>,  // One for each protected surface.
  guests: List<Guests> = [],  // One for each kind of night.
}
  where exposures.size == house.protected.size
    and guests.size == house.nights.size
    and every exposure in exposures { exposure.readings.size == fittings.size }
    and every fitting in fittings {
      fitting.mount < house.mounts.size and fitting.heater < house.heaters.size
    }

// A house as the calculation of exchange sees it, with a source for each fitting. The scene has no
// probes, since they take less memory if they're made for one surface at a time.
pub data Model { fittings: List<Fitting>, scene: Scene, emitters: List<Vec> }

pub fn Model.new(house: House) -> Model {
  // Every heater that a mount allows has a fitting, so no layout loses one.
  claim every m, mount in house.mounts {
    every h, heater in house.heaters {
      if mount.heaters.has(heater.name) { result.fittings.has(Fitting { mount: m, heater: h }) }
    }
  }

  // Each fitting's source is its own heater, at its own mount.
  claim result.scene.sources.size == result.fittings.size
  claim every f, fitting in result.fittings {
    identical(
      result.scene.sources[f],
      house.mounts[fitting.mount].source(house.heaters[fitting.heater]),
    )
  }

  var fittings = List<Fitting>(), sources = List<Source>()
  for m, mount in house.mounts {
    for h, heater in house.heaters {
      if not mount.heaters.has(heater.name) { continue }
      fittings.push(Fitting { mount: m, heater: h })
      sources.push(mount.source(heater))
    }
  }

  emitters = sources.flat_map(source => source.emitters.map(emitter => emitter.at))
  scene = Scene { room: house.room, patch_size: house.patch_size, sources, probes: [] }
  Model { fittings, scene, emitters }
}

fn Model.tiles(self, surface: Surface) -> List<Tile> {
  gauges.tiles(surface.faces(@scene.room), @scene.room, @scene.patch_size, @emitters)
}

// Returns the scene with the probes of each of these surfaces.
pub fn Model.probing(self, surfaces: [Surface]) -> Scene {
  Scene { ..@scene, probes: surfaces.map(surface => gauges.probes(@tiles(surface), @scene.room)) }
}

const units_per_watt = F64(Flux(1).units)

fn units_above(heat: F64) -> Int {
  (heat * units_per_watt).ceil().to_int() else panic("heat is finite, away from a heater")
}

fn units_below(heat: F64) -> Int { -units_above(-heat) }

const tiles_per_block = block_size / gauges_per_tile

// One heater's heat at a tile's gauges. The `estimates` are for each radiant watt.
data TileHeat { readings: [Reading; gauges_per_tile], estimates: Row }

// A heater, as the surfaces see it. `source` says which of the measured heat is its own.
data Radiator { source: Size, emitters: Emitters, watts: F64 }

// This is where the proofs start: they take a reading as it's calculated here, rounded up.
inline fn Radiator.heat_at(self, tiles: [Tile], measured: Measured, tile: Size) -> TileHeat {
  (direct, reflected) = (tiles[tile].direct(@emitters), measured.at_gauges(tile, @source))
  scale = F32(@watts * units_per_watt)
  var readings: [Reading; gauges_per_tile] = [0; gauges_per_tile], estimates = zeros
  for k in 0..gauges_per_tile {
    estimates[k] = direct[k] + reflected.estimate[k]

    // No heat is out of this range, and an estimate that wasn't finite would stop the mean.
    heat = direct[k] + reflected.ceiling[k]
    readings[k] = (heat * scale).ceil().to_int_clamped(0, max_reading)
  }

  TileHeat { readings, estimates }
}

// Returns one heater's readings at a surface's gauges, and its mean heat where that's exposed.
simd fn read_gauges(tiles: [Tile], measured: Measured, heater: Radiator) -> (Readings, Int) {
  claim result.0.tops.size == (tiles.size * gauges_per_tile).ceil_div(block_size)
  claim every gauge in 0..tiles.size * gauges_per_tile {
    result.0.at(gauge)
      == heater.heat_at(tiles, measured, gauge / gauges_per_tile).readings[gauge % gauges_per_tile]
  }

  simd512.enable()
  var readings = Readings(), powers = [0.0; gauges_per_tile], area = 0.0
  var block: Block = [0; block_size]
  for i, tile in tiles {
    invariant readings.tops.size
      == if i == tiles.size { i.ceil_div(tiles_per_block) } else { i / tiles_per_block }
    invariant every gauge in 0..i * gauges_per_tile {
      kept = if gauge < readings.tops.size * block_size {
        readings.at(gauge)
      } else {
        block[gauge % block_size]
      }

      kept
        == heater.heat_at(tiles, measured, gauge / gauges_per_tile).readings[gauge
          % gauges_per_tile]
    }

    heat = heater.heat_at(tiles, measured, i)
    for k in 0..gauges_per_tile {
      powers[k] = F64(heat.estimates[k]).mul_add(tile.exposed_area, powers[k])
    }

    area += tile.exposed_area

    place = i % tiles_per_block * gauges_per_tile
    for k in 0..gauges_per_tile { block[place + k] = heat.readings[k] }
    if place + gauges_per_tile == block_size or i == tiles.size - 1 {
      for k in place + gauges_per_tile..block_size { block[k] = block[0] }
      readings.push(block)
    }
  }

  (readings, units_above(powers.sum() / F64(gauges_per_tile) / area * heater.watts))
}

fn Exposure.new(tiles: [Tile], measured: Measured, heaters: [Radiator]) -> Exposure {
  // No gauge of any tile is left out, and each has the reading that was calculated for its heater.
  claim result.gauge_count == tiles.size * gauges_per_tile and result.readings.size == heaters.size
  claim every f, heater in heaters {
    every gauge in 0..result.gauge_count {
      result.readings[f].at(gauge)
        == heater.heat_at(tiles, measured, gauge / gauges_per_tile).readings[gauge
          % gauges_per_tile]
    }
  }

  results = parallel.map(heaters, heater => read_gauges(tiles, measured, heater))
  means = results.map(result => result.1)
  var readings = List<Readings>()
  for (packed, _) in take results { readings.push(packed) }
  Exposure { gauge_count: tiles.size * gauges_per_tile, readings, means }
}

// Blocks take the longest, so they go first, and no core is left with one at the end.
inline fn each_surface(
  surfaces: [Surface],
  expose: pure fn(Surface) -> Exposure,
) -> List<Exposure> {
  // Each surface still gets its own exposure, and so is held to its own limit.
  claim result.size == surfaces.size
  claim every s, surface in surfaces { identical(result[s], expose(surface)) }

  order = surfaces.sorted_indexes((a, b) => a.on is :block and b.on is not :block)
  put_back(parallel.map(order, s => expose(surfaces[s])), order)
}

// Undoes a reordering. `order` says where each of the exposures belongs.
fn put_back(take exposures: List<Exposure>, order: [Int]) -> List<Exposure> {
  require order.size == exposures.size
  proved require order.all_distinct(s => s) and every s in order { 0 <= s < order.size }
  claim result.size == order.size
  claim every i, s in order { identical(result[s], (old exposures)[i]) }

  var placed = List.filled(order.size, Exposure { gauge_count: 1, readings: [], means: [] })
  for i, exposure in take exposures { placed[order[i]] = exposure }

  placed
}

pub fn Study.new(take house: House) -> Study {
  model = Model(house)
  watts = model.fittings.map(fitting => house.heaters[fitting.heater].radiant_watts())
  reflections = exchange.follow(model.scene)
  places = house.room.floor()
    .pieces(house.patch_size)
    .map(quad => reflections.quarter.locate(quad.centre()))
  floors = parallel.filled_by(watts.size, f => {
    reflections.heat_at(places, f).map(heat => units_below(heat * watts[f]))
  })

  heaters = List.filled_by(watts.size, f => {
    Radiator { source: f, emitters: Emitters(model.scene.sources[f]), watts: watts[f] }
  })

  exposures = each_surface(house.protected, surface => {
    tiles = model.tiles(surface)
    at_probes = probes.measure(reflections, gauges.probes(tiles, house.room))
    Exposure(tiles, Measured(tiles, at_probes, reflections.groups()), heaters)
  })

  sleeping = sleeping_patches(house)
  guests = house.nights.map(night => Guests(house, night))
  Study { house, fittings: model.fittings, floors, sleeping, exposures, guests }
}

pub fn Study.line(self, f: Size) -> Line {
  @house.mounts[@fittings[f].mount].line(@house.heaters[@fittings[f].heater])
}

// Returns, for each fitting, those at other mounts that it clashes with. It looks only `among` some
// of them.
pub fn Study.clashes(self, among: [Size]) -> List<Set<Size>> {
  var clashes = List.filled(@fittings.size, Set<Size>())

  // Going from the front of the house, a line is compared only with those that may start beside it.
  lines = among.map(f => (f, @line(f))).sorted_by(((_, line)) => line.centre.y - line.reach)
  for i, (f, line) in lines {
    for (g, other) in lines[i + 1..] {
      if other.centre.y - other.reach > line.centre.y + line.reach + 2.0 * min_clearance { break }
      if @fittings[f].mount == @fittings[g].mount or not clash(line, other) { continue }
      clashes[f].add(g)
      clashes[g].add(f)
    }
  }

  clashes
}

// Returns the heat at each floor patch.
pub fn Study.floor_heat(self, layout: [Size]) -> List<Int> {
  (columns, rows) = @house.room.floor().grid(@house.patch_size)
  List.filled_by(columns * rows, patch => layout.sum(f => @floors[f][patch]))
}

spec fn Study.is_named_in(self, proposal: Proposal, f: Int) -> Bool {
  require 0 <= f < @fittings.size

  proposal.heaters.get(@house.mounts[@fittings[f].mount].name) is some(name)
    and name == @house.heaters[@fittings[f].heater].name
}

// Whether a layout has just the fittings that one of the committee's own names, and each once.
pub spec fn Study.is_proposed(self, proposal: Proposal, layout: [Size]) -> Bool {
  layout.map(f => Int(f)) == range_list(0, @fittings.size).filter(f => @is_named_in(proposal, f))
}

pub fn Study.layout_of(self, proposal: Proposal) -> Layout {
  claim @is_proposed(proposal, result)

  var layout = Layout()
  for f, fitting in @fittings {
    wanted = proposal.heaters.get(@house.mounts[fitting.mount].name) else continue
    if wanted == @house.heaters[fitting.heater].name { layout.push(f) }
  }

  layout
}

// Returns the heat at one floor patch.
pub fn Study.heat_on(self, patch: Size, layout: [Size]) -> Int {
  layout.sum(f => @floors[f][patch])
}

// Returns how far some patches are below a target, added up.
pub fn Study.shortfall_on(self, patches: [Size], target: Target, layout: [Size]) -> Int {
  patches.sum(patch => max(target.units - @heat_on(patch, layout), 0))
}
