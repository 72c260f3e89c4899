import ../rules/rigging { Rigging }
import ../rules/rope { Anchor, End, Knot, Rope }

fn peg(x: i16, y: i16) -> End { :anchor(Anchor { side: :left, x, y }) }

// Hangs the ropes from a start with every free node at the origin. Gravity is 10 here.
fn hang(ropes: [Rope]) -> (Mesh, Pose) {
  var rigging = Rigging()
  for rope in ropes { _ = rigging.add(rope) }
  mesh = Mesh(rigging)
  var pose = Pose {
    points: mesh.anchors.map(anchor => anchor?.point() else Point {}),
    tensions: List.filled(mesh.links.size, 1.0),
  }

  expect balance(
    mesh,
    mesh.kilograms.map(mass => Pull { force: Point { y: mass * 10.0 } }),
    edit pose,
  )
  (mesh, pose)
}

// The catenary with a = 10 over a span of 20 is 20 sinh(1) = 23.50 long, and sags by
// 10 (cosh(1) - 1) = 5.43. Its tension is 10 weights of a meter in the middle, and 15.43 at the
// ends.
test "a rope hangs in a catenary" {
  (mesh, pose) = hang([Rope { length: 2350, start: peg(0, 0), finish: peg(2000, 0) }])
  for point in pose.points {
    expect point.y.is_near(10.0 * (1.0.cosh() - ((point.x - 10.0) / 10.0).cosh()), 0.01)
  }

  expect pose.tensions[mesh.links.size / 2].is_near(100.0, 0.5)
  expect pose.tensions[0].is_near(154.3, 2.5)
}

test "a loose end hangs straight down, and the rope above it carries its weight" {
  (mesh, pose) = hang([
    Rope { length: 200, start: peg(300, 100), finish: :loose },
    Rope { length: 400, start: :knot(Knot { rope: 0, place: 100 }), finish: :loose },
  ])

  expect pose.points[mesh.size() - 1].distance_to(Point { x: 3.0, y: 6.0 }) < 0.01
  expect pose.tensions[0].is_near(57.5, 0.1)
}

test "a rope doesn't push, so one that's too long for its place carries only itself" {
  (mesh, pose) = hang([
    Rope { length: 300, start: peg(0, 0), finish: :loose },
    Rope { length: 100, start: :knot(Knot { rope: 0, place: 300 }), finish: peg(0, 350) },
  ])

  expect pose.points[mesh.node_at(Knot { rope: 0, place: 300 })].y.is_near(3.0, 0.01)
  expect pose.tensions[mesh.links.size - 1] < 1.0
}

test "a rope that's drawn straight barely stretches" {
  (mesh, pose) = hang([Rope { length: 2000, start: peg(0, 0), finish: peg(2000, 0) }])
  expect mesh.links.all(link => heading_of(link, pose.points).length() < 1.0005)
}

test "a rope that just reaches straight down between two anchors carries little but its own weight" {
  (_, pose) = hang([Rope { length: 500, start: peg(0, 0), finish: peg(0, 500) }])
  expect 22.0 < pose.tensions[0] < 50.0
}
