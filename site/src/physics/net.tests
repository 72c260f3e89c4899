import ../rules/point { centimeters }
import ../rules/rigging { Rigging }
import ../rules/rope { Anchor, End, Knot, Rope }

const frame = 1.0 / 60.0

fn peg(x: i16, y: i16) -> End { :anchor(Anchor { side: :left, x, y }) }

fn mesh_of(ropes: [Rope]) -> Frozen<Mesh> {
  var rigging = Rigging()
  for rope in ropes { _ = rigging.add(rope) }
  Frozen.of(Mesh(rigging))
}

// Measures a rope the way that it's drawn, point to point.
fn shown_length(course: Course) -> F64 {
  Course.through(course.with_slack_shown().marks.map(mark => mark.point)).length()
}

test "an arch falls through and settles where it would rest, at its own length all the way" {
  mesh = mesh_of([Rope { length: 2000, start: peg(0, 0), finish: peg(1600, 0) }])
  arch = Course.through([Point {}, Point { x: 8.0, y: -6.0 }, Point { x: 16.0 }])
  var net = Net.laid_along(mesh, Map.of([arch], course => (0, course))) else panic("not laid")
  expect net.courses().get(0)?.point_at(10.0).y.is_near(-6.0, 0.1) == true

  for _ in 0..600 {
    expect net.advance(frame, [], none)
    expect shown_length(net.courses().values()[0]).is_near(20.0, 0.04)
  }

  rest = Net.at_rest(mesh) else panic("no rest")
  for node, point in net.pose.points { expect point.distance_to(rest.pose.points[node]) < 0.02 }
  expect net.top_speed() < 0.02
}

test "ropes that can't reach their anchors have no pose" {
  expect Net.at_rest(mesh_of([Rope { length: 990, start: peg(0, 0), finish: peg(1000, 0) }]))
    is none
}

test "a burden adds its weight to the rope that it hangs on" {
  mesh = mesh_of([Rope { length: 400, start: peg(0, 0), finish: :loose }])
  net = Net.at_rest(mesh)?.settled_under([Burden { node: 8, kilograms: 60.0 }])
    else panic("no pose")
  expect net.pulls_by_rope().values()[0].is_near(63.75, 0.01)
}

test "a tug draws a rope aside, and it swings back" {
  mesh = mesh_of([Rope { length: 400, start: peg(0, 0), finish: :loose }])
  var net = Net.at_rest(mesh) else panic("no rest")
  for _ in 0..120 {
    net.advance(frame, [], Tug { grip: Knot { rope: 0, place: 390 }, goal: Point { x: 30.0 } })
  }

  expect net.pose.points[8].x > 3.9
  for _ in 0..600 { net.advance(frame, [], none) }
  expect net.pose.points[8].x.abs() < 0.05
}

type Tie = anchored(u8, u8) | knotted(u8, u8) | left_loose

// Ties a rope wherever its two ends say, with some slack, as a person could have drawn it.
fn add_tangle(edit rigging: Rigging, courses: Map<RopeId, Course>, ties: [Tie; 2], slack: u8) {
  ends = ties.map(tie => match tie {
    :anchored(x, y) => (peg(i16(x) * 12, i16(y) * 6), Point { x: F64(x) * 0.12, y: F64(y) * 0.06 })
    :knotted(choice, share) if not courses.is_empty() => {
      (rope, course) = (Int(choice) % courses.size, courses.values()[Int(choice) % courses.size])
      place = centimeters(course.length()) * share / 255
      (End.knot(Knot { rope, place }), course.point_at(meters(place)))
    }
    else => (End.loose, Point { x: 16.0, y: 9.0 })
  })

  length = centimeters(ends[0].1.distance_to(ends[1].1)) + 1 + slack
  _ = rigging.add(Rope { length: length.clamp(10, 8000), start: ends[0].0, finish: ends[1].0 })
}

test "any tangle has a resting pose, and keeps its lengths while it moves" (
  ropes: [([Tie; 2], u8); 6],
) {
  set_time_limit(2m)
  var rigging = Rigging(), courses = Map<RopeId, Course>()
  for (ties, slack) in ropes {
    add_tangle(edit rigging, courses, ties, slack)
    var net = Net.laid_along(Frozen.of(Mesh(rigging)), courses) else panic("not laid")
    expect net.settled_under([]) is not none and Net.at_rest(net.mesh) is not none
    for _ in 0..4 { expect net.advance(0.03, [], none) }
    courses = net.courses()
    for id, rope in rigging.ropes {
      expect shown_length(courses.values()[id])
        .is_near(meters(rope.length), meters(rope.length) / 200.0)
    }
  }
}
