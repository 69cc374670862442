// What each allowed heater would do alone at each mounting place. Radiant heat adds up, so any
// layout is a sum of these. All heat here is in hundredths of a W/m².
import parallel
import ./exchange
import ./exposure { Tile, gauges_per_tile, probes_per_tile }
import ./house { House, Proposal }
import ./readings { Reading, Readings, block_size }
import ./scene { Scene, Source }
import ./units { Flux }

// One of the house's heaters at one of its mounts.
pub data Fitting { mount: Size, heater: Size }

// Positions in a study's `fittings`.
pub type Layout = List<Size>

// The heat at one protected surface. Both lists have an item for each fitting.
pub data Exposure { gauge_count: Size, readings: List<Readings>, means: List<Int> }
  where gauge_count > 0
    and every gauges in readings { gauges.tops.size == gauge_count.ceil_div(block_size) }

pub data Study {
  house: House,
  fittings: List<Fitting>,
  floors: List<List<Int>>,    // For each fitting, the heat at each floor patch.
  sleeping: List<Size>,       // The floor patches that guests sleep on.
  exposures: List<Exposure>,  // One for each protected surface.
}
  where exposures.size == house.protected.size
    and every exposure in exposures { exposure.readings.size == fittings.size }
    and every fitting in fittings {
      fitting.mount < house.mounts.size and fitting.heater < house.heaters.size
    }

// A house as the calculation of exchange sees it. The scene has a source for each fitting, and the
// probes of each tile of each protected surface.
pub data Model { fittings: List<Fitting>, tiles: List<List<Tile>>, scene: Scene }

pub fn Model.new(house: House) -> Model {
  var fittings = List<Fitting>(), sources = List<Source>()
  for m, mount in house.mounts {
    for h, heater in house.heaters {
      if not mount.heaters.has(heater.name) { continue }
      fittings.push(Fitting { mount: m, heater: h })
      sources.push(mount.source(heater))
    }
  }

  emitters = sources.flat_map(source => source.emitters.map(emitter => emitter.at))
  tiles = parallel.map(house.protected, surface => {
    exposure.tiles(surface.faces(house.room), house.patch_size, emitters)
  })

  probes = tiles.map(covering => covering.flat_map(tile => tile.probes()))
  Model {
    fittings,
    tiles,
    scene: Scene { room: house.room, patch_size: house.patch_size, sources, probes },
  }
}

const units_per_watt = F64(Flux(1).units)

fn units_above(heat: F64) -> Int {
  (heat * units_per_watt).ceil().to_int() else panic("heat is finite, away from a heater")
}

fn units_below(heat: F64) -> Int { -units_above(-heat) }

// Returns one heater's readings at a surface's gauges, and their mean by area. Every doubt counts
// against the heater: the reflected heat gets the whole tolerance, and each reading is rounded up.
fn read_gauges(tiles: [Tile], probes: [F64], source: Source, watts: F64) -> (Readings, Int) {
  var readings = List<Reading>(), power = 0.0, area = 0.0
  for i, tile in tiles {
    measured = probes[i * probes_per_tile..(i + 1) * probes_per_tile]
    reflected = exposure.reflected(measured.map(heat => heat + exchange.tolerance(heat)))
    gauge_area = tile.quad.area() / F64(gauges_per_tile)
    for k, direct in tile.direct(source) {
      heat = (direct + reflected[k]) * watts
      readings.push(units_above(heat))
      power += heat * gauge_area
      area += gauge_area
    }
  }

  (Readings.of(readings), units_above(power / area))
}

pub fn Study.new(take house: House) -> Study {
  model = Model(house)
  totals = exchange.solve(model.scene)
  watts = model.fittings.map(fitting => house.heaters[fitting.heater].radiant_watts())

  (columns, rows) = house.room.floor().grid(house.patch_size)
  floors = List.filled_by(totals.size, f => {
    totals[f].patches[..columns * rows].map(heat => units_below(heat * watts[f]))
  })

  var exposures = List<Exposure>(), first_probe = 0
  for tiles in model.tiles {
    end = first_probe + tiles.size * probes_per_tile
    results = parallel.filled_by(totals.size, f => {
      read_gauges(tiles, totals[f].probes[first_probe..end], model.scene.sources[f], watts[f])
    })

    exposures.push(Exposure {
      gauge_count: tiles.size * gauges_per_tile,
      readings: results.map(result => result.0),
      means: results.map(result => result.1),
    })

    first_probe = end
  }

  sleeping = house.sleeping_patches()
  Study { house, fittings: model.fittings, floors, sleeping, exposures }
}

// Returns the heat at each floor patch.
pub fn Study.floor_heat(self, layout: [Size]) -> List<Int> {
  (columns, rows) = @house.room.floor().grid(@house.patch_size)
  List.filled_by(columns * rows, patch => layout.sum(f => @floors[f][patch]))
}

pub fn Study.layout_of(self, proposal: Proposal) -> Layout {
  var layout = Layout()
  for f, fitting in @fittings {
    wanted = proposal.heaters.get(@house.mounts[fitting.mount].name) else continue
    if wanted == @house.heaters[fitting.heater].name { layout.push(f) }
  }

  layout
}

// Returns how far the sleeping patches are below the target, added up.
pub fn Study.shortfall(self, layout: [Size]) -> Int {
  @sleeping.sum(patch => max(@house.sleeping.target.units - layout.sum(f => @floors[f][patch]), 0))
}
