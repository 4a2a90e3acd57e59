import ./forest { any_forest }

pub fn plain_triangles(corners: [Point]) -> List<Triangle> {
  index = PointIndex(corners)
  var triples = Set<[Int; 3]>()
  for first, corner in corners {
    others = index.nearest(corner, 6).filter(at => corners[at] != corner)
    for rank, second in others {
      for third in others[..rank] {
        var triple: [Int; 3] = [first, second, third]
        triple.sort()
        triples.add(triple)
      }
    }
  }

  triples.map(([a, b, c]) => Triangle(corners[a], corners[b], corners[c]))
}

test "a mesh has the plain version's triangles, in the same order" (seed: Int) {
  corners = any_forest(seed, 150).earlier.positions
  (mesh, plain) = (Mesh(corners), plain_triangles(corners))
  expect mesh.all() == plain

  count = min(plain.size, 30)
  expect mesh.sample(30) == List.filled_by(count, number => plain[number * plain.size / count])
}
