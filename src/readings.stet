// One heater's readings at a surface's gauges, packed without loss.
//
// Neighbouring gauges read nearly the same. So a block of them keeps its highest reading, and how
// far each is below that, in as few bits as it takes. The highest readings also show which blocks
// can't hold a layout's peak.
import masks
import cpu/simd512

pub const block_size = 64

// A megawatt heater at 5 cm gives under a ten-thousandth of this.
pub const max_reading = (1 << 48) - 1

pub type Reading = Int where 0 <= it <= max_reading
pub type Block = [Reading; block_size]

pub type Readings {
  pub readonly tops: List<Reading> = [],
  // A plane has one bit of each gauge's drop below the top. A block's planes end where this says.
  ends: List<u32> = [],
  planes: List<u64> = [],
}
  claim @ends.size == @tops.size
  claim every block, end in @ends {
    end <= @planes.size and (block == 0 or @ends[block - 1] <= end)
  }

pub fn Readings.new() -> Readings { Readings {} }

// Any gauges that are left over in the last block repeat the last reading.
pub fn Readings.of(all: [Reading]) -> Readings {
  var readings = Readings()
  for part in all.chunks(block_size) {
    var block: Block = [0; block_size]
    for k in 0..block_size { block[k] = part[min(k, part.size - 1)] }
    readings.push(block)
  }

  readings
}

pub simd fn Readings.push(edit self, block: Block) {
  simd512.enable()
  var top: Reading = 0, bottom = block[0]
  for k in 0..block_size { (top, bottom) = (max(top, block[k]), min(bottom, block[k])) }

  // The planes are found a byte's worth at a time, since 64 bytes make one vector.
  depth = u64(top - bottom).bit_width()
  for shift in 0..min(depth, 48) by 8 {
    var bytes = [u8(0); block_size]
    for k in 0..block_size { bytes[k] = u8.wrap((top - block[k]) >> shift) }
    for bit in 0..min(depth - shift, 8) {
      mask = u8(1) << bit
      @planes.push(masks.bitmask_x64(k => bytes[k] & mask != 0))
    }
  }

  @tops.push(top)
  @ends.push(u32(@planes.size))
}

// Returns how far each of a block's gauges is below its top.
pub simd fn Readings.drops(self, block: Size) -> Block {
  require block < @tops.size
  claim never panics

  simd512.enable()
  var drops: Block = [0; block_size]
  start = if block == 0 { 0 } else { Int(@ends[block - 1]) }
  planes = @planes[start..Int(@ends[block])]
  for shift in 0..min(planes.size, 48) by 8 {
    var bytes = [u8(0); block_size]
    for bit, plane in planes[shift..].first_items(8) {
      mask = u8(1) << bit
      for k in 0..block_size {
        bytes[k] |= if (plane >> k) & 1 != 0 { mask } else { 0 }
      }
    }

    // A reading has 48 bits.
    for k in 0..block_size {
      drops[k] = (drops[k] | (Int(bytes[k]) <<% shift)) & max_reading
    }
  }

  drops
}

pub fn Readings.at(self, gauge: Size) -> Int {
  require gauge / block_size < @tops.size
  claim never panics

  @tops[gauge / block_size] - @drops(gauge / block_size)[gauge % block_size]
}

test "every reading comes back as it went in" (all: List<Reading>, small: List<u8>) {
  given = small.map(n => Reading(n)).repeat(9) + all
  readings = Readings.of(given)
  for gauge, reading in given { expect readings.at(gauge) == reading }
}

expect Readings.of([7, 7, 7]).planes.is_empty()
