// Exchange between every pair of patches that has one or both on a gable.
//
// These view factors repeat only in the room's mirror images, and working them out takes less time
// than storing them would. Each is Lambert's sum over edges, as in view.stet. Here every edge that
// counts lies square to the house's length, and neighbouring patches share theirs, so it takes far
// fewer steps.
import masks
import math { tau }
import cpu/simd512
import ./geometry { Quad }
import ./quarter { Piece, Quarter, Sheets, images, mix }
import ./rows { Heat, Row, gather_groups, lanes, scaled, zeros }
import ./view { Viewers }

// An edge that's this many times its length away is narrow enough for `series`. Nearer patches are
// left to view.stet.
const far_enough = 5.0

// Returns θ / tan θ for t = tan² θ, to within 3e-8 for t up to 0.042.
inline fn series(t: F32) -> F32 {
  t.mul_add(-0.139, 0.2).mul_add(t, -1.0 / 3.0).mul_add(t, 1.0)
}

// For an edge from a to b, these are (b × a)·normal, |a × b|² and a·b.
data Edge { turn: F32, squared: F32, along: F32 }

// Returns two edges' terms for the price of one division.
inline fn terms(a: Edge, b: Edge) -> (F32, F32) {
  both = 1.0 / (a.along * b.along)
  (a_inverse, b_inverse) = (both * b.along, both * a.along)
  (
    a.turn * a_inverse * series(a.squared * a_inverse * a_inverse),
    b.turn * b_inverse * series(b.squared * b_inverse * b_inverse),
  )
}

// The centres of up to sixteen of the quarter's patches, in each image.
type Band = List<Viewers>

fn band_from(quarter: Quarter, first: Size) -> Band {
  pieces = quarter.patches[first..].first_items(lanes)
  List.filled_by(images, image => Viewers(pieces.map(piece => quarter.mirror(piece.centre, image))))
}

// A band's view of a run of patches, in each image or pattern.
type Views = List<List<Row>>

fn blank_views(patches: Size) -> Views { List.filled(images, List.filled(patches, zeros)) }

// Turns the first `count` views from images into patterns, and adds what each pattern of heat, from
// the patch `first` on, reflects to the band.
simd fn reflect(
  edit views: Views,
  count: Size,
  reflectance: F32,
  heat: Sheets,
  first: Size,
  edit sums: [Heat],
) {
  simd512.enable()
  for i in 0..count {
    mixed = mix([views[0][i], views[1][i], views[2][i], views[3][i]])
    for pattern in 0..images { views[pattern][i] = scaled(mixed[pattern], reflectance) }
  }

  groups = heat.size / images
  for pattern, shares in views {
    gather_groups(shares[..count], edit sums.chunk(pattern, groups * lanes), g => {
      heat[pattern * groups + g][first..first + count]
    })
  }
}

// Returns what the long faces reflect to some bands of gable patches, from the patch `first` on.
// Each band has sixteen sums for each sheet. Several bands share each strip while it's in the
// cache.
pub fn to_gable(quarter: Quarter, heat: Sheets, first: Size, band_count: Size) -> List<List<Heat>> {
  rows = quarter.long_rows().count()
  cuts =
    List.filled_by(rows + 1, r => F32(quarter.long_rows().start(r) * quarter.room.length / 2.0))
  bands = List.filled_by(band_count, b => band_from(quarter, first + b * lanes))
  var sums = List.filled(band_count, List.filled(heat.size * lanes, zeros))
  var views = blank_views(rows)
  for start in 0..quarter.long_patch_count() by rows {
    strip = quarter.patches[start..start + rows]
    for b, band in bands {
      for image in 0..images by 2 {
        views.edit_two(image, image + 1, (edit left, edit right) => {
          view_long_strip(band[image], band[image + 1], strip, cuts, edit left, edit right)
        })
      }

      reflect(edit views, rows, strip[0].reflectance, heat, start, edit sums[b])
    }
  }

  sums
}

// Finds the views of a long strip from the left and right images of a band on one gable. The edges
// along the house add nothing, since the band faces that way.
simd fn view_long_strip(
  left: Viewers,
  right: Viewers,
  strip: [Piece],
  cuts: [F32],
  edit left_views: [Row],
  edit right_views: [Row],
) {
  require cuts.size == strip.size + 1, left_views.size == strip.size, right_views.size == strip.size

  simd512.enable()
  (from, to) = (strip[0].quad.corners[0], strip[0].quad.corners[1])
  (ex, ez) = (F32(to.x - from.x), F32(to.z - from.z))
  (gable_y, facing) = (left.at.y[0], left.normal.y[0] * F32(1.0 / tau))

  // What each edge has in common with the others, seen along the house.
  var turn = [zeros; 2], squared = [zeros; 2], along = [zeros; 2]
  for side in 0..2 {
    for k in 0..lanes {
      x = F32(from.x) - if side == 0 { left.at.x[k] } else { right.at.x[k] }
      z = F32(from.z) - left.at.z[k]
      cross = x.mul_add(ez, -(z * ex))
      (turn[side][k], squared[side][k]) = (cross * facing, cross * cross)
      along[side][k] = x.mul_add(x + ex, z * (z + ez))
    }
  }

  var before = [zeros; 2]
  for r, y in cuts {
    depth = (y - gable_y) * (y - gable_y)
    spread = depth * (ex * ex + ez * ez)
    var here = [zeros; 2]
    for k in 0..lanes {
      (here[0][k], here[1][k]) = terms(
        Edge { turn: turn[0][k], squared: squared[0][k] + spread, along: along[0][k] + depth },
        Edge { turn: turn[1][k], squared: squared[1][k] + spread, along: along[1][k] + depth },
      )
    }

    if r > 0 {
      for k in 0..lanes { left_views[r - 1][k] = before[0][k] - here[0][k] }
      for k in 0..lanes { right_views[r - 1][k] = before[1][k] - here[1][k] }
    }

    before = here
  }

  reach = F32(far_enough * from.distance(to))
  for r, piece in strip {
    if (cuts[r] - gable_y).abs() < reach or (cuts[r + 1] - gable_y).abs() < reach {
      (left_views[r], right_views[r]) = (left.view_of(piece.quad), right.view_of(piece.quad))
    }
  }
}

// The views of this many gable strips fit the first cache together.
const strips_at_once = 2

// Returns what the gables reflect to the band of patches from `first` on, as sixteen sums for each
// sheet. `heat` has only the gable's patches.
pub fn from_gable(quarter: Quarter, heat: Sheets, first: Size) -> List<Heat> {
  gable = quarter.gable()
  (strips, rows) = (gable.strips.count(), gable.rows.count())
  (wide, high) = gable.quad.extent()
  reach = F32(far_enough * max(wide / F64(strips), high / F64(rows)))
  band = band_from(quarter, first)
  var sums = List.filled(heat.size * lanes, zeros)
  var views = blank_views(strips_at_once * rows), uprights = blank_views(rows)

  // A strip with no width finds the first upright edges.
  (foot, top) = (gable.quad.corners[0], gable.quad.corners[3])
  for image, viewers in band {
    edge = Quad(foot, foot, top, top)
    view_gable_strip(viewers, edge, edit uprights[image], edit views[image][..rows])
  }

  for start in 0..strips by strips_at_once {
    end = min(start + strips_at_once, strips)
    for s in start..end {
      outline = gable.part((s, s + 1), (0, rows))
      for image, viewers in band {
        edit shares = views[image].chunk(s - start, rows)
        view_gable_strip(viewers, outline, edit uprights[image], edit shares)
        if not is_near(viewers, outline, reach) { continue }
        for r, piece in quarter.patches[gable.index(s, 0)..gable.index(s, rows)] {
          if is_near(viewers, piece.quad, reach) { shares[r] = viewers.view_of(piece.quad) }
        }
      }
    }

    count = (end - start) * rows
    reflect(edit views, count, F32(gable.reflectance), heat, start * rows, edit sums)
  }

  sums
}

inline fn outside(at: F32, low: F32, high: F32) -> F32 {
  if at < low { low - at } else if at > high { at - high } else { 0.0 }
}

// Returns whether the box around a part of the front gable is within reach of any element that
// isn't on that gable itself.
simd fn is_near(from: Viewers, part: Quad, reach: F32) -> Bool {
  simd512.enable()
  [inner_foot, outer_foot, _, inner_top] = part.corners
  (left, right) = (F32(outer_foot.x), F32(inner_foot.x))
  (bottom, top) = (F32(outer_foot.z), F32(inner_top.z))
  near = masks.bitmask_x16(k => {
    (x, z) = (outside(from.at.x[k], left, right), outside(from.at.z[k], bottom, top))
    (from.at.y[k] > 0.0) & (x * x + from.at.y[k] * from.at.y[k] + z * z < reach * reach)
  })

  near != 0
}

// Finds the views of a strip of the front gable. `uprights` comes with the terms of the edges up
// the strip's first side, and leaves with those of its second, which the next strip shares.
simd fn view_gable_strip(from: Viewers, strip: Quad, edit uprights: [Row], edit views: [Row]) {
  require uprights.size == views.size

  simd512.enable()
  if masks.bitmask_x16(k => from.at.y[k] > 0.0) == 0 {
    views.fill(zeros)
    return
  }

  [start, end, end_top, start_top] = strip.corners
  (start_rise, end_rise) = (F32(start_top.z / F64(views.size)), F32(end_top.z / F64(views.size)))
  ex = F32(end.x - start.x)

  // What doesn't change from row to row.
  var x = zeros, depth = zeros, level = zeros, turn_x = zeros, turn_y = zeros, turn_z = zeros
  var side = zeros, side_turn = zeros, side_squared = zeros, below = zeros
  for k in 0..lanes {
    (y, z) = (from.at.y[k], -from.at.z[k])
    x[k] = F32(start.x) - from.at.x[k]
    end_x = F32(end.x) - from.at.x[k]
    depth[k] = y * y
    level[k] = x[k].mul_add(end_x, depth[k])
    turn_x[k] = y * from.normal.x[k] * F32(1.0 / tau)
    turn_y[k] = from.normal.y[k] * F32(1.0 / tau)
    turn_z[k] = -y * from.normal.z[k] * ex * F32(1.0 / tau)
    side[k] = end_x.mul_add(end_x, depth[k])
    side_turn[k] = end_rise * turn_y[k].mul_add(end_x, turn_x[k])
    side_squared[k] = end_rise * end_rise * side[k]

    inverse = 1.0 / z.mul_add(z, level[k])
    squared = z.mul_add(z, depth[k]) * ex * ex
    below[k] = turn_y[k].mul_add(-z * ex, turn_z[k]) * inverse * series(squared * inverse * inverse)
  }

  var floor = zeros
  for k in 0..lanes { floor[k] = -from.at.z[k] }
  var low = copy floor
  for r in 0..views.size {
    (start_z, end_z) = (start_rise * F32(r + 1), end_rise * F32(r + 1))
    ez = end_z - start_z
    length = ex * ex + ez * ez
    var shares = zeros, upright = uprights[r]
    for k in 0..lanes {
      (z, high) = (start_z + floor[k], end_z + floor[k])
      cross = x[k].mul_add(ez, -(z * ex))
      (above, beside) = terms(
        Edge {
          turn: turn_y[k].mul_add(cross, turn_x[k].mul_add(ez, turn_z[k])),
          squared: cross.mul_add(cross, depth[k] * length),
          along: z.mul_add(high, level[k]),
        },
        Edge { turn: side_turn[k], squared: side_squared[k], along: low[k].mul_add(high, side[k]) },
      )

      share = (below[k] - above) + (beside - upright[k])

      // A patch of this gable sees nothing of it.
      shares[k] = if depth[k] > 0.0 { share } else { 0.0 }
      (below[k], low[k], upright[k]) = (above, high, beside)
    }

    (views[r], uprights[r]) = (shares, upright)
  }
}
