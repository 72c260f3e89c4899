expect station_places(170, [120, 50, 120]) == [0, 50, 100, 120, 150, 170]
expect station_places(30, []) == [0, 15, 30]

test "a knot is one node of both ropes, and the links add up to each rope's length" {
  var rigging = Rigging()
  peg = Anchor { side: :left, x: 0, y: 0 }
  knot = Knot { rope: 0, place: 133 }
  _ = rigging.add(Rope { length: 275, start: :anchor(peg), finish: :loose })
  _ = rigging.add(Rope { length: 80, start: :loose, finish: :knot(knot) })

  mesh = Mesh(rigging)
  expect mesh.stations.get(1)?.last()?.node == mesh.node_at(knot)
  expect mesh.links.filter(link => link.rope == 0).sum(link => link.length).is_near(2.75, 1e-9)
  expect mesh.links.filter(link => link.rope == 1).sum(link => link.length).is_near(0.8, 1e-9)
  expect mesh.kilograms.sum().is_near(3.55, 1e-9)
  expect mesh.anchors.filter_map(anchor => anchor) == [peg]
}

test "a knot on a newer rope is one node of both too" {
  var rigging = Rigging()
  for x in [i16(0), 100] {
    _ = rigging.add(Rope {
      length: 200,
      start: :anchor(Anchor { side: :left, x, y: 0 }),
      finish: :loose,
    })
  }

  knot = Knot { rope: 1, place: 133 }
  expect rigging.move_end(0, :finish, :knot(knot))
  mesh = Mesh(rigging)
  expect mesh.stations.get(0)?.last()?.node == mesh.node_at(knot)
}
