// What each heater gives one protected surface, as it's read from that surface's gauges. All heat
// here is in hundredths of a W/m², unless it's for each radiant watt.
import parallel
import cpu/simd512
import ./gauges { Emitters, Measured, Tile, gauges_per_tile }
import ./readings { Block, Reading, Readings, block_size, max_reading }
import ./rows { Row, zeros }
import ./surface { Surface }
import ./units { units_above, units_per_watt }

// The heat at one protected surface. Both lists have an item for each fitting.
pub data Exposure { gauge_count: Size, readings: List<Readings>, means: List<Int> }
  where gauge_count > 0
    and means.size == readings.size
    and every packed in readings { packed.tops.size == gauge_count.ceil_div(block_size) }

const tiles_per_block = block_size / gauges_per_tile

// One heater's heat at a tile's gauges. The `estimates` are for each radiant watt.
data TileHeat { readings: [Reading; gauges_per_tile], estimates: Row }

// A heater, as the surfaces see it. `source` says which of the measured heat is its own.
pub data Radiator { source: Size, emitters: Emitters, watts: F64 }

// This is where the proofs start: they take a reading as it's calculated here, rounded up.
inline fn Radiator.heat_at(self, tiles: [Tile], measured: Measured, tile: Size) -> TileHeat {
  (direct, reflected) = (tiles[tile].direct(@emitters), measured.at_gauges(tile, @source))
  scale = F32(@watts * units_per_watt)
  var readings: [Reading; gauges_per_tile] = [0; gauges_per_tile], estimates = zeros
  for k in 0..gauges_per_tile {
    estimates[k] = direct[k] + reflected.estimate[k]

    // No heat is out of this range, and an estimate that wasn't finite would stop the mean.
    heat = direct[k] + reflected.ceiling[k]
    readings[k] = (heat * scale).ceil().to_int_clamped(0, max_reading)
  }

  TileHeat { readings, estimates }
}

// Returns one heater's readings at a surface's gauges, and its mean heat where that's exposed.
simd fn read_gauges(tiles: [Tile], measured: Measured, heater: Radiator) -> (Readings, Int) {
  claim result.0.tops.size == (tiles.size * gauges_per_tile).ceil_div(block_size)
  claim every gauge in 0..tiles.size * gauges_per_tile {
    result.0.at(gauge)
      == heater.heat_at(tiles, measured, gauge / gauges_per_tile).readings[gauge % gauges_per_tile]
  }

  simd512.enable()
  var readings = Readings(), powers = [0.0; gauges_per_tile], area = 0.0
  var block: Block = [0; block_size]
  for i, tile in tiles {
    invariant readings.tops.size
      == if i == tiles.size { i.ceil_div(tiles_per_block) } else { i / tiles_per_block }
    invariant every gauge in 0..i * gauges_per_tile {
      kept = if gauge < readings.tops.size * block_size {
        readings.at(gauge)
      } else {
        block[gauge % block_size]
      }

      kept
        == heater.heat_at(tiles, measured, gauge / gauges_per_tile).readings[gauge
          % gauges_per_tile]
    }

    heat = heater.heat_at(tiles, measured, i)
    for k in 0..gauges_per_tile {
      powers[k] = F64(heat.estimates[k]).mul_add(tile.exposed_area, powers[k])
    }

    area += tile.exposed_area

    place = i % tiles_per_block * gauges_per_tile
    for k in 0..gauges_per_tile { block[place + k] = heat.readings[k] }
    if place + gauges_per_tile == block_size or i == tiles.size - 1 {
      for k in place + gauges_per_tile..block_size { block[k] = block[0] }
      readings.push(block)
    }
  }

  (readings, units_above(powers.sum() / F64(gauges_per_tile) / area * heater.watts))
}

pub fn Exposure.new(tiles: [Tile], measured: Measured, heaters: [Radiator]) -> Exposure {
  // No gauge of any tile is left out, and each has the reading that was calculated for its heater.
  claim result.gauge_count == tiles.size * gauges_per_tile and result.readings.size == heaters.size
  claim every f, heater in heaters {
    every gauge in 0..result.gauge_count {
      result.readings[f].at(gauge)
        == heater.heat_at(tiles, measured, gauge / gauges_per_tile).readings[gauge
          % gauges_per_tile]
    }
  }

  results = parallel.map(heaters, heater => read_gauges(tiles, measured, heater))
  means = results.map(result => result.1)
  var readings = List<Readings>()
  for (packed, _) in take results { readings.push(packed) }
  Exposure { gauge_count: tiles.size * gauges_per_tile, readings, means }
}

// Blocks take the longest, so they go first, and no core is left with one at the end.
pub inline fn each_surface(
  surfaces: [Surface],
  expose: pure fn(Surface) -> Exposure,
) -> List<Exposure> {
  // Each surface still gets its own exposure, and so is held to its own limit.
  claim result.size == surfaces.size
  claim every s, surface in surfaces { identical(result[s], expose(surface)) }

  order = surfaces.sorted_indexes((a, b) => a.on is :block and b.on is not :block)
  put_back(parallel.map(order, s => expose(surfaces[s])), order)
}

// Undoes a reordering. `order` says where each of the exposures belongs.
fn put_back(take exposures: List<Exposure>, order: [Int]) -> List<Exposure> {
  require order.size == exposures.size
  proved require order.all_distinct(s => s) and every s in order { 0 <= s < order.size }
  claim result.size == order.size
  claim every i, s in order { identical(result[s], (old exposures)[i]) }

  var placed = List.filled(order.size, Exposure { gauge_count: 1, readings: [], means: [] })
  for i, exposure in take exposures { placed[order[i]] = exposure }

  placed
}
