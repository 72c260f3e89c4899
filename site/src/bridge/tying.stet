// What the ends of a stroke touch, and so what its rope is tied to.
import ../rules/course { Course }
import ../rules/design { Design }
import ../rules/point { Point, centimeters, meters }
import ../rules/rope { End, Knot, RopeId }

pub const shortest_stroke = 0.5

pub data Grip { end: End, point: Point }

// A rope as it would be made from a stroke, with its ends moved onto what they touch.
pub data Draft { course: Course, start: End, finish: End }

pub fn Draft.would_fall(self) -> Bool {
  @start == :loose and @finish == :loose and @course.length() >= shortest_stroke
}

pub fn draft_rope(
  design: Design,
  courses: Map<RopeId, Course>,
  stroke: [Point],
  reach: F64,
) -> Draft {
  require not stroke.is_empty()

  start = grip_at(design, courses, stroke[0], reach)
  finish = grip_at(design, courses, stroke[stroke.size - 1], reach)
  middle = stroke[1..max(1, stroke.size - 1)]
  Draft {
    course: Course.through([start.point] + middle + [finish.point]),
    start: start.end,
    finish: finish.end,
  }
}

// Where both are in reach, rock is chosen unless the rope is clearly what was meant.
pub fn grip_at(design: Design, courses: Map<RopeId, Course>, point: Point, reach: F64) -> Grip {
  anchor = design.cliffs().filter_map(cliff => cliff.anchor_for(point, reach)).first()
  rope_reach = if anchor is some(it) {
    max(reach / 2.0, it.point().distance_to(point))
  } else {
    reach
  }

  if touched(design, courses, point, rope_reach) is some(knot) {
    return grip_on_rope(design, courses, knot, reach)
  }

  if anchor is some(it) {
    Grip { end: :anchor(it), point: it.point() }
  } else {
    Grip { end: :loose, point }
  }
}

// The nearest place on a rope, if one is within reach. Where cords crowd a cable, the cable wins.
pub fn touched(design: Design, courses: Map<RopeId, Course>, point: Point, reach: F64) -> Knot? {
  var best: Knot? = none, least = reach
  for rope, course in courses {
    mark = course.nearest(point)
    is_cord = design.rigging.ropes[rope].is_cord()
    distance = mark.point.distance_to(point) + if is_cord { reach / 3.0 } else { 0.0 }
    if distance >= least { continue }
    least = distance
    best = Knot { rope, place: centimeters(mark.along) }
  }

  best
}

// The rope under a tap, or each one that a swipe crosses or brushes.
pub fn swept(
  design: Design,
  courses: Map<RopeId, Course>,
  stroke: Course,
  reach: F64,
) -> List<RopeId> {
  if stroke.length() < reach {
    knot = touched(design, courses, stroke.point_at(0.0), reach) else return []
    return [knot.rope]
  }

  brushed = stroke.sampled(0.2).filter_map(point => touched(design, courses, point, 0.2)?.rope)
  crossed = courses.filter((_, course) => any i in 1..stroke.marks.size {
    course.is_crossed_by(stroke.marks[i - 1].point, stroke.marks[i].point)
  })

  Set.of(brushed + crossed.keys()).keys()
}

// A knot near a rope's end goes on that very end, or shares its anchor if it has one.
fn grip_on_rope(design: Design, courses: Map<RopeId, Course>, near: Knot, reach: F64) -> Grip {
  rope = design.rigging.ropes.get(near.rope) else panic("a course has no rope")
  course = courses.get(near.rope) else panic("a knot has no course")
  (end, end_place) = if near.place * 2 < rope.length {
    (rope.start, 0)
  } else {
    (rope.finish, Int(rope.length))
  }

  is_at_end = meters((near.place - end_place).abs()) < reach / 2.0
  if is_at_end and end is :anchor(anchor) { return Grip { end, point: anchor.point() } }
  knot = if is_at_end { Knot { ..near, place: end_place } } else { near }
  Grip { end: :knot(knot), point: course.point_at(meters(knot.place)) }
}
