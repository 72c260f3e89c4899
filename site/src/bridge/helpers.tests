import random
import ../rules/course { Course }
import ../rules/design { Design }
import ../rules/point { Point, scene_height, scene_width }
import ../rules/rope { Anchor, Rope, RopeId }
import ./bridge { Bridge }

pub fn points(pairs: [(F64, F64)]) -> List<Point> { pairs.map(((x, y)) => Point { x, y }) }

pub fn line(pairs: [(F64, F64)]) -> Course { Course.through(points(pairs)) }

// Two square cliffs, whose lips are at (8, 6) and (24, 6).
pub fn gorge() -> Bridge {
  var bridge = Bridge()
  bridge.draw_cliff(line([(2.0, 6.0), (8.0, 6.0), (8.0, 19.0)]))
  bridge.draw_cliff(line([(30.0, 6.0), (24.0, 6.0), (24.0, 19.0)]))
  bridge
}

pub fn draw(edit bridge: Bridge, pairs: [(F64, F64)]) {
  bridge.hang(bridge.draft_rope(points(pairs), 0.5))
}

pub fn settle(edit bridge: Bridge) {
  for _ in 0..300 { bridge.advance(1.0 / 30.0, [], none) }
}

// A drawing with its ropes at rest, as a reload would hang it.
pub fn rested(design: Design) -> Bridge { Bridge.at_rest(design) else panic("no rest") }

// Draws these ropes in the gorge. Each is drawn over the others as they hang at rest.
pub fn rested_after_each(ropes: [[(F64, F64)]]) -> Bridge {
  var bridge = gorge()
  for corners in ropes {
    draw(edit bridge, corners)
    bridge = rested(bridge.design)
  }

  bridge
}

// Draws these ropes in the gorge. Each is drawn over the others while they're still as they were
// drawn.
pub fn rested_after_all(ropes: [[(F64, F64)]]) -> Bridge {
  var bridge = gorge()
  for corners in ropes { draw(edit bridge, corners) }
  rested(bridge.design)
}

// The hardest pull on any rope at rest, in kilograms.
pub fn hardest_pull(bridge: Bridge) -> F64 { bridge.rest.pulls_by_rope().values().max() else 0.0 }

pub fn rope_of(bridge: Bridge, id: RopeId) -> Rope {
  bridge.design.rigging.ropes.get(id) else panic("no such rope")
}

pub fn course_of(bridge: Bridge, id: RopeId) -> Course {
  bridge.net.courses().get(id) else panic("no such rope")
}

// A gorge with a nearly straight cable at each of these heights.
pub fn cables_at(heights: [F64]) -> Bridge {
  var bridge = gorge()
  for y in heights { draw(edit bridge, [(8.0, y), (16.0, y + 0.3), (24.0, y)]) }
  settle(edit bridge)
  bridge
}

// A gorge with one rope, which is so taut that it's only just within the 0.5% that a rope may give.
// It can bear a porter, but a llama would stretch it past that, so then it has no pose.
pub fn overtaut() -> Bridge {
  var design: Design = copy gorge().design
  _ = design.rigging.add(Rope {
    length: 1603,
    start: :anchor(Anchor { side: :left, x: 800, y: 600 }),
    finish: :anchor(Anchor { side: :right, x: 2400, y: 788 }),
  })

  rested(design)
}

fn anywhere(edit rng: random.Rng) -> Point {
  Point { x: rng.float() * scene_width, y: 2.0 + rng.float() * (scene_height - 5.0) }
}

// Half of these are on a rope, so that ropes come to hang from one another.
pub fn somewhere_on(bridge: Bridge, edit rng: random.Rng) -> Point {
  courses = bridge.net.courses().values()
  if courses.is_empty() or rng.below(2) == 0 { return anywhere(edit rng) }
  course = courses[rng.below(courses.size)]
  course.point_at(course.length() * rng.float())
}

// Draws at random, as a careless hand might.
pub fn make_a_stroke(edit bridge: Bridge, edit rng: random.Rng) {
  (from, to) = (somewhere_on(bridge, edit rng), somewhere_on(bridge, edit rng))
  middle = from.toward(to, 0.5) + Point { y: F64(rng.below(4)) - 1.0 }
  stroke = Course.through([from, middle, to])
  match rng.below(12) {
    0 => bridge.draw_cliff(stroke)
    1 => bridge.untie(bridge.design.rigging.ropes.keys().filter(_ => rng.below(20) == 0))
    2 | 3 => bridge.weave(:ties, stroke)
    4 | 5 => bridge.weave(:walkway, stroke)
    6 | 7 => bridge.hang(
      bridge.draft_rope([Point { ..from, x: 7.0 }, middle, Point { ..to, x: 25.0 }], 0.5)
    )
    else => bridge.hang(bridge.draft_rope([from, middle, to], 0.5))
  } catch refusal {
    expect refusal != :too_taut
  }
}
