import random
import ./generators { any_element }
import ./samples { hall }

test "from far enough, a cluster's nodes give its patches' heat, even if one has it all" {
  var rng = random.new(each(0..10))
  quarter = Quarter(hall, 0.3)
  heat = List.filled_by(quarter.patches.size, i => {
    var row = zeros
    row[0] = 1.0
    row[1] = if i % 97 == 0 { 1.0 } else { 0.0 }
    row
  })

  reflections = Reflections(quarter, List.filled(images, heat))
  at = any_element(edit rng, hall).at
  for cluster in reflections.clusters {
    distance = cluster.bounds.distance(Bounds.around([at]))
    if cluster.children.is_empty() or distance < far_enough * cluster.longest_edge { continue }

    from = Viewers([Element { at, normal: cluster.quad.centre().at.minus(at).unit() }])
    var by_nodes = [zeros; lanes], by_patches = [zeros; lanes]
    reflections.add_nodes(cluster, 0, from, edit by_nodes)
    reflections.add_patches(reflections.patches_of(cluster), 0, [from], edit by_patches)
    expect by_nodes[0][0].is_near(by_patches[0][0], 1e-5 * by_patches[0][0] + 1e-8)
    expect by_nodes[0][1].is_near(by_patches[0][1], 1e-4 * by_patches[0][1] + 1e-9)
  }
}
