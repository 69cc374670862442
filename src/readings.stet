// One heater's readings at a surface's gauges, packed without loss.
//
// Neighbouring gauges read nearly the same. So a block of them keeps its highest reading, and how
// far each is below that, in as few bits as it takes. The highest readings also show which blocks
// can't hold a layout's peak.
import masks
import cpu/simd512

pub const block_size = 64

// A megawatt heater at 5 cm gives under a ten-thousandth of this.
pub const max_reading = (1 << 48) - 1

pub type Reading = Int where 0 <= it <= max_reading
pub type Block = [Reading; block_size]

pub type Readings {
  pub readonly tops: List<Reading> = [],
  // A plane has one bit of each gauge's drop below the top. A block's planes end where this says.
  ends: List<u32> = [],
  planes: List<u64> = [],
}
  claim @ends.size == @tops.size and @planes.size == (@ends.last() else 0)
  claim every block, end in @ends {
    end <= @planes.size and (block == 0 or @ends[block - 1] <= end)
  }

pub fn Readings.new() -> Readings { Readings {} }

// Any gauges that are left over in the last block repeat the last reading.
pub fn Readings.of(all: [Reading]) -> Readings {
  var readings = Readings()
  for part in all.chunks(block_size) {
    var block: Block = [0; block_size]
    for k in 0..block_size { block[k] = part[min(k, part.size - 1)] }
    readings.push(block)
  }

  readings
}

spec fn is_set(number: Int, bit: Int) -> Bool { 0 <= bit < 48 and (number >> bit) & 1 == 1 }

// Whether some planes have one bit of one gauge's drop.
spec fn holds_bit(planes: [u64], gauge: Int, bit: Int) -> Bool {
  0 <= bit < planes.size and has_bit(planes[bit], gauge)
}

spec fn Readings.planes_of(self, block: Int) -> [u64] {
  require 0 <= block < @tops.size

  @planes[(if block == 0 { 0 } else { Int(@ends[block - 1]) })..Int(@ends[block])]
}

proof fn same_bits(one: Reading, other: Reading) {
  require every bit in 0..48 { is_set(one, bit) == is_set(other, bit) }
  claim one == other by bits
}

// Returns eight bits of each gauge's drop, from `shift` up.
inline fn split_off(block: Block, top: Reading, shift: Int) -> [u8; block_size] {
  require 0 <= shift <= 40
  claim every k in 0..block_size {
    every bit in shift..shift + 8 {
      has_bit(result[k], bit - shift) == is_set(top - block[k], bit)
    }
  }

  var bytes = [u8(0); block_size]
  for k in 0..block_size { bytes[k] = byte_of(top - block[k], shift) }
  bytes
}

inline fn byte_of(number: Int, shift: Int) -> u8 {
  require 0 <= shift <= 40
  claim every bit in shift..shift + 8 { has_bit(result, bit - shift) == is_set(number, bit) }

  u8.wrap(number >> shift)
}

inline fn plane_of(bytes: [u8; block_size], bit: Int) -> u64 {
  require 0 <= bit < 8
  claim every k in 0..block_size { has_bit(result, k) == has_bit(bytes[k], bit) }

  mask = u8(1) << bit
  masks.bitmask_x64(k => bytes[k] & mask != 0)
}

// Adds a plane for each of the lowest `depth` bits of a block's drops.
inline fn add_planes(edit planes: List<u64>, block: Block, top: Reading, depth: Int) {
  require 0 <= depth <= 48
  claim planes.size == old planes.size + depth and (old planes).is_prefix_of(planes)
  claim every at in old planes.size..planes.size {
    every k in 0..block_size {
      has_bit(planes[at], k) == is_set(top - block[k], at - old planes.size)
    }
  }

  // The planes are found a byte's worth at a time, since 64 bytes make one vector.
  for shift in 0..depth by 8 {
    invariant planes.size == old planes.size + min(shift, depth)
      and (old planes).is_prefix_of(planes)

    bytes = split_off(block, top, shift)
    for bit in 0..min(depth - shift, 8) {
      invariant every at in old planes.size..planes.size {
        every k in 0..block_size {
          has_bit(planes[at], k) == is_set(top - block[k], at - old planes.size)
        }
      }

      planes.push(plane_of(bytes, bit))
    }
  }
}

// Returns how many bits it takes to write any drop up to this one.
inline fn depth_of(deepest: Reading) -> Int {
  claim 0 <= result <= 48 and deepest >> result == 0

  u64(deepest).bit_width()
}

proof fn no_higher_bits(drop: Reading, deepest: Reading, depth: Int, bit: Int) {
  require 0 <= depth <= bit < 48, drop <= deepest, deepest >> depth == 0
  claim not is_set(drop, bit) by bits
}

pub simd fn Readings.push(edit self, block: Block) {
  claim @tops.size == old @tops.size + 1

  // Each reading comes back as it went in, and so do all the earlier ones.
  claim every gauge in old @tops.size * block_size..@tops.size * block_size {
    @at(gauge) == block[gauge % block_size]
  }

  claim every gauge in 0..old @tops.size * block_size { @at(gauge) == (old self).at(gauge) }

  simd512.enable()
  var top: Reading = 0, bottom = block[0]
  for k in 0..block_size { (top, bottom) = (max(top, block[k]), min(bottom, block[k])) }

  depth = depth_of(top - bottom)
  add_planes(edit @planes, block, top, depth)
  @tops.push(top)
  @ends.push(u32(@planes.size))

  spec last = @tops.size - 1
  prove every k in 0..block_size { @drops(last)[k] == top - block[k] } by {
    prove every bit in depth..48 { not is_set(top - block[k], bit) } by {
      no_higher_bits(top - block[k], top - bottom, depth, bit)
    }

    same_bits(@drops(last)[k], top - block[k])
  }

  prove every gauge in 0..last * block_size { @at(gauge) == (old self).at(gauge) } by {
    (b, k) = (gauge / block_size, gauge % block_size)
    same_bits(@drops(b)[k], (old self).drops(b)[k])
  }
}

// Returns the byte that up to eight planes hold for each gauge.
inline fn bytes_of(planes: [u64]) -> [u8; block_size] {
  require planes.size <= 8
  claim every k in 0..block_size {
    every bit in 0..8 { has_bit(result[k], bit) == holds_bit(planes, k, bit) }
  }

  var bytes = [u8(0); block_size]
  for bit, plane in planes {
    for k in 0..block_size { bytes[k] = with_bit(bytes[k], bit, (plane >> k) & 1 != 0) }
  }

  bytes
}

inline fn with_bit(byte: u8, bit: Int, is_wanted: Bool) -> u8 {
  require 0 <= bit < 8
  claim every b in 0..8 {
    has_bit(result, b) == (has_bit(byte, b) or b == bit and is_wanted)
  }

  mask = u8(1) << bit
  byte | (if is_wanted { mask } else { 0 })
}

inline fn with_byte(drop: Reading, shift: Int, byte: u8) -> Reading {
  require 0 <= shift <= 40
  claim every bit in 0..48 {
    is_set(result, bit) == (is_set(drop, bit) or bit < shift + 8 and has_bit(byte, bit - shift))
  }

  (drop | (Int(byte) <<% shift)) & max_reading
}

// Returns how far each of a block's gauges is below its top.
pub simd fn Readings.drops(self, block: Size) -> Block {
  require block < @tops.size
  claim never panics
  claim every k in 0..block_size {
    every bit in 0..48 {
      is_set(result[k], bit) == holds_bit(@planes_of(block), k, bit)
    }
  }

  simd512.enable()
  var drops: Block = [0; block_size]
  start = if block == 0 { 0 } else { Int(@ends[block - 1]) }
  planes = @planes[start..Int(@ends[block])]
  for shift in 0..min(planes.size, 48) by 8 {
    invariant every k in 0..block_size {
      every bit in 0..48 {
        is_set(drops[k], bit) == (bit < shift and holds_bit(planes, k, bit))
      }
    }

    bytes = bytes_of(planes[shift..].first_items(8))
    for k in 0..block_size { drops[k] = with_byte(drops[k], shift, bytes[k]) }
  }

  drops
}

pub fn Readings.at(self, gauge: Size) -> Int {
  require gauge / block_size < @tops.size
  claim never panics

  @tops[gauge / block_size] - @drops(gauge / block_size)[gauge % block_size]
}

test "every reading comes back as it went in" (all: List<Reading>, small: List<u8>) {
  given = small.map(n => Reading(n)).repeat(9) + all
  readings = Readings.of(given)
  for gauge, reading in given { expect readings.at(gauge) == reading }
}

expect Readings.of([7, 7, 7]).planes.is_empty()
