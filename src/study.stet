// What each allowed heater would do alone at each mounting place. Radiant heat adds up, so any
// layout is a sum of these. All heat here is in hundredths of a W/m².
import parallel
import ./exchange
import ./exposure { Exposure, Radiator, each_surface }
import ./gauges { Emitters, Measured, Tile }
import ./geometry { Line, Vec }
import ./guests { Guests, sleeping_patches }
import ./house { House, Proposal, clash, min_clearance }
import ./probes
import ./scene { Scene, Source }
import ./surface { Surface }
import ./units { Target, units_below }

// One of the house's heaters at one of its mounts.
pub data Fitting { mount: Size, heater: Size }

// Positions in a study's `fittings`.
pub type Layout = List<Size>

// What a search found, warmest first, and whether it was sure to find the best.
pub data Outcome { layouts: List<Layout>, is_complete: Bool }

pub data Study {
  house: House,
  fittings: List<Fitting>,
  floors: List<List<Int>>,    // For each fitting, the heat at each floor patch.
  sleeping: List<Size>,       // The floor patches that guests sleep on.
  exposures: List<Exposure>,  // One for each protected surface.
  guests: List<Guests> = [],  // One for each kind of night.
}
  where exposures.size == house.protected.size
    and guests.size == house.nights.size
    and every exposure in exposures { exposure.readings.size == fittings.size }
    and every fitting in fittings {
      fitting.mount < house.mounts.size and fitting.heater < house.heaters.size
    }

// A house as the calculation of exchange sees it, with a source for each fitting. The scene has no
// probes, since they take less memory if they're made for one surface at a time.
pub data Model { fittings: List<Fitting>, scene: Scene, emitters: List<Vec> }

pub fn Model.new(house: House) -> Model {
  // Every heater that a mount allows has a fitting, so no layout loses one.
  claim every m, mount in house.mounts {
    every h, heater in house.heaters {
      if mount.heaters.has(heater.name) { result.fittings.has(Fitting { mount: m, heater: h }) }
    }
  }

  // Each fitting's source is its own heater, at its own mount.
  claim result.scene.sources.size == result.fittings.size
  claim every f, fitting in result.fittings {
    identical(
      result.scene.sources[f],
      house.mounts[fitting.mount].source(house.heaters[fitting.heater]),
    )
  }

  var fittings = List<Fitting>(), sources = List<Source>()
  for m, mount in house.mounts {
    for h, heater in house.heaters {
      if not mount.heaters.has(heater.name) { continue }
      fittings.push(Fitting { mount: m, heater: h })
      sources.push(mount.source(heater))
    }
  }

  emitters = sources.flat_map(source => source.emitters.map(emitter => emitter.at))
  scene = Scene { room: house.room, patch_size: house.patch_size, sources, probes: [] }
  Model { fittings, scene, emitters }
}

fn Model.tiles(self, surface: Surface) -> List<Tile> {
  gauges.tiles(surface.faces(@scene.room), @scene.room, @scene.patch_size, @emitters)
}

// Returns the scene with the probes of each of these surfaces.
pub fn Model.probing(self, surfaces: [Surface]) -> Scene {
  Scene { ..@scene, probes: surfaces.map(surface => gauges.probes(@tiles(surface), @scene.room)) }
}

pub fn Study.new(take house: House) -> Study {
  model = Model(house)
  watts = model.fittings.map(fitting => house.heaters[fitting.heater].radiant_watts())
  reflections = exchange.follow(model.scene)
  places = house.room.floor()
    .pieces(house.patch_size)
    .map(quad => reflections.quarter.locate(quad.centre()))
  floors = parallel.filled_by(watts.size, f => {
    reflections.heat_at(places, f).map(heat => units_below(heat * watts[f]))
  })

  heaters = List.filled_by(watts.size, f => {
    Radiator { source: f, emitters: Emitters(model.scene.sources[f]), watts: watts[f] }
  })

  exposures = each_surface(house.protected, surface => {
    tiles = model.tiles(surface)
    at_probes = probes.measure(reflections, gauges.probes(tiles, house.room))
    Exposure(tiles, Measured(tiles, at_probes, reflections.groups()), heaters)
  })

  sleeping = sleeping_patches(house)
  guests = house.nights.map(night => Guests(house, night))
  Study { house, fittings: model.fittings, floors, sleeping, exposures, guests }
}

pub fn Study.line(self, f: Size) -> Line {
  @house.mounts[@fittings[f].mount].line(@house.heaters[@fittings[f].heater])
}

// Returns, for each fitting, those at other mounts that it clashes with. It looks only `among` some
// of them.
pub fn Study.clashes(self, among: [Size]) -> List<Set<Size>> {
  var clashes = List.filled(@fittings.size, Set<Size>())

  // Going from the front of the house, a line is compared only with those that may start beside it.
  lines = among.map(f => (f, @line(f))).sorted_by(((_, line)) => line.centre.y - line.reach)
  for i, (f, line) in lines {
    for (g, other) in lines[i + 1..] {
      if other.centre.y - other.reach > line.centre.y + line.reach + 2.0 * min_clearance { break }
      if @fittings[f].mount == @fittings[g].mount or not clash(line, other) { continue }
      clashes[f].add(g)
      clashes[g].add(f)
    }
  }

  clashes
}

// Returns the heat at each floor patch.
pub fn Study.floor_heat(self, layout: [Size]) -> List<Int> {
  (columns, rows) = @house.room.floor().grid(@house.patch_size)
  List.filled_by(columns * rows, patch => layout.sum(f => @floors[f][patch]))
}

spec fn Study.is_named_in(self, proposal: Proposal, f: Int) -> Bool {
  require 0 <= f < @fittings.size

  proposal.heaters.get(@house.mounts[@fittings[f].mount].name) is some(name)
    and name == @house.heaters[@fittings[f].heater].name
}

// Whether a layout has just the fittings that one of the committee's own names, and each once.
pub spec fn Study.is_proposed(self, proposal: Proposal, layout: [Size]) -> Bool {
  layout.map(f => Int(f)) == range_list(0, @fittings.size).filter(f => @is_named_in(proposal, f))
}

pub fn Study.layout_of(self, proposal: Proposal) -> Layout {
  claim @is_proposed(proposal, result)

  var layout = Layout()
  for f, fitting in @fittings {
    wanted = proposal.heaters.get(@house.mounts[fitting.mount].name) else continue
    if wanted == @house.heaters[fitting.heater].name { layout.push(f) }
  }

  layout
}

// Returns the heat at one floor patch.
pub fn Study.heat_on(self, patch: Size, layout: [Size]) -> Int {
  layout.sum(f => @floors[f][patch])
}

// Returns how far some patches are below a target, added up.
pub fn Study.shortfall_on(self, patches: [Size], target: Target, layout: [Size]) -> Int {
  patches.sum(patch => max(target.units - @heat_on(patch, layout), 0))
}
