// Radiant exchange as a textbook has it: 64-bit floats, a pair at a time. This is the check on
// exchange.stet and the vector code that it uses, so it must share none of that.
import math { tau }
import parallel
import ./geometry { Element, Quad, Vec }
import ./room { Patch }
import ./scene { Scene, Source, Totals }

// Returns the share of an element's view that a quad fills, by Lambert's formula.
pub fn view_factor(from: Element, quad: Quad) -> F64 {
  corners = quad.corners.map(corner => corner.minus(from.at))
  if corners.all(corner => corner.dot(from.normal) < 1e-9) { return 0.0 }

  // An element doesn't see a quad that faces its own way, however rounding has tilted the two.
  if quad.centre().normal.distance(from.normal) < 1e-7 { return 0.0 }

  // Keep the part that's in front of the element.
  var outline = List<Vec>()
  for i, corner in corners {
    next = corners[(i + 1) % 4]
    (height, next_height) = (corner.dot(from.normal), next.dot(from.normal))
    if height >= 0.0 { outline.push(corner) }
    if (height >= 0.0) != (next_height >= 0.0) {
      outline.push(corner.toward(next, height / (height - next_height)))
    }
  }

  var total = 0.0
  for i, corner in outline {
    next = outline[(i + 1) % outline.size]
    axis = corner.cross(next)
    if axis.length() > 0.0 {
      total += axis.length().atan2(corner.dot(next)) * axis.unit().dot(from.normal)
    }
  }

  total.abs() / tau
}

fn weighted_sum(weights: [F64], values: [F64]) -> F64 {
  var total = 0.0
  for i, weight in weights { total += weight * values[i] }
  total
}

fn reflected(patches: [Patch], arriving: [F64]) -> List<F64> {
  List.filled_by(arriving.size, i => patches[i].reflectance * arriving[i])
}

// Repeats "arriving = direct + what's reflected from everywhere else" until it settles.
fn patch_totals(patches: [Patch], views: [List<F64>], source: Source) -> List<F64> {
  direct = patches.map(patch => {
    share = source.emitters.sum(emitter => view_factor(emitter, patch.quad))
    share / F64(source.emitters.size) / patch.quad.area()
  })

  var arriving = direct
  loop {
    leaving = reflected(patches, arriving)
    var change = 0.0
    for i, view in views {
      total = direct[i] + weighted_sum(view, leaving)
      change = max(change, (total - arriving[i]).abs())
      arriving[i] = total
    }

    if change < 1e-10 { return arriving }
  }
}

// Returns the totals for each source.
pub fn solve(scene: Scene) -> List<Totals> {
  patches = scene.patches()
  views = parallel.map(patches, patch => view_from(patches, patch.quad.centre()))
  arriving = parallel.map(scene.sources, source => patch_totals(patches, views, source))
  leaving = arriving.map(totals => reflected(patches, totals))
  probes = parallel.map(scene.probes.flatten(), probe => {
    view = view_from(patches, probe)
    leaving.map(heat => weighted_sum(view, heat))
  })

  List.filled_by(arriving.size, i => Totals { patches: arriving[i], probes: probes.map(p => p[i]) })
}

fn view_from(patches: [Patch], element: Element) -> List<F64> {
  patches.map(patch => view_factor(element, patch.quad))
}
