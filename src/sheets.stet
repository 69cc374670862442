// Work on whole sheets of heat, on all cores.
import parallel
import cpu/simd512
import ./quarter { Sheets, endways, images, sideways }
import ./rows { Heat, add_scaled, lanes, row_count, zeros }

pub fn blank(groups: Size, patch_count: Size) -> Sheets {
  parallel.filled_by(images * groups, _ => List.filled(patch_count, zeros))
}

pub fn copy_of(sheets: Sheets) -> Sheets { parallel.map(sheets, sheet => copy sheet) }

pub fn clear(edit sheets: Sheets) { sheets.parallel_each((_, edit sheet) => sheet.fill(zeros)) }

pub simd fn add_heat(edit totals: [Heat], heats: [Heat]) {
  require totals.size == heats.size

  simd512.enable()
  for i, heat in heats { add_scaled(edit totals[i], heat, 1.0) }
}

// Adds bands of sums, the first of which is for the patch `first`. Sums that are past the end of
// the sheets are left out.
pub fn add_bands(edit sheets: Sheets, first: Size, bands: [List<Heat>]) {
  sheets.parallel_each((s, edit sheet) => {
    for b, sums in bands {
      if first + b * lanes >= sheet.size { break }
      edit heats = sheet[first..].chunk_up_to(b, lanes)
      add_heat(edit heats, sums.chunk(s, lanes)[..heats.size])
    }
  })
}

// The work on this many bands of patches is shared out at a time, so that little waits to be added.
const bands_at_once = 128

// Works out the sums for every band of patches, and passes them to `add` a batch at a time.
pub inline fn each_band(
  patch_count: Size,
  band_at: pure fn(Size) -> List<Heat>,
  add: fn(Size, [List<Heat>]),
) {
  for first in 0..patch_count by bands_at_once * lanes {
    count = min(bands_at_once, row_count(patch_count - first))
    add(first, parallel.filled_by(count, b => band_at(first + b * lanes)))
  }
}

// Adds the images of some patterns to `sums`. With a `scale` of a quarter, it adds the patterns of
// some images. It starts at the patch `to` of one and `from` of the other, and goes on until either
// ends.
pub fn add_mixed(edit sums: Sheets, to: Size, sheets: Sheets, from: Size, scale: F32) {
  groups = sheets.size / images
  sums.parallel_each((s, edit sum) => {
    (g, image) = (s % groups, s / groups)
    count = min(sum.size - to, sheets[g].size - from)
    (side, end) = (
      if image & sideways == 0 { scale } else { -scale },
      if image & endways == 0 { F32(1) } else { -1.0 },
    )
    add_blend(
      edit sum[to..to + count],
      sheets[g][from..from + count],
      sheets[groups + g][from..from + count],
      sheets[2 * groups + g][from..from + count],
      sheets[3 * groups + g][from..from + count],
      [scale, side, scale * end, side * end],
    )
  })
}

simd fn add_blend(
  edit sums: [Heat],
  a: [Heat],
  b: [Heat],
  c: [Heat],
  d: [Heat],
  weights: [F32; 4],
) {
  require a.size == sums.size, b.size == sums.size, c.size == sums.size, d.size == sums.size

  simd512.enable()
  for i, edit sum in sums {
    for k in 0..lanes {
      front = a[i][k].mul_add(weights[0], b[i][k] * weights[1])
      sum[k] += front + c[i][k].mul_add(weights[2], d[i][k] * weights[3])
    }
  }
}
