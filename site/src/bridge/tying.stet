// What the ends of a stroke touch, and so what its rope is tied to.
import ../rules/course { Course }
import ../rules/design { Design }
import ../rules/point { Point, centimeters, meters }
import ../rules/rope { End, Knot, RopeId }

pub const shortest_stroke = 0.5

pub data Grip { end: End, point: Point }

// A rope as it would be made from a stroke, with its ends moved onto what they touch.
pub data Draft { course: Course, start: End, finish: End }

pub fn Draft.would_fall(self) -> Bool {
  @start == :loose and @finish == :loose and @course.length() >= shortest_stroke
}

pub fn draft_rope(
  design: Design,
  courses: Map<RopeId, Course>,
  stroke: [Point],
  reach: F64,
) -> Draft {
  require not stroke.is_empty()

  start = grip_at(design, courses, stroke[0], reach)
  finish = grip_at(design, courses, stroke[stroke.size - 1], reach)
  middle = stroke[1..max(1, stroke.size - 1)]
  Draft {
    course: Course.through([start.point] + middle + [finish.point]),
    start: start.end,
    finish: finish.end,
  }
}

// Where both are in reach, rock is chosen unless the rope is clearly what was meant.
pub fn grip_at(design: Design, courses: Map<RopeId, Course>, point: Point, reach: F64) -> Grip {
  anchor = design.cliffs().filter_map(cliff => cliff.anchor_for(point, reach)).first()
  rope_reach = if anchor is some(it) {
    max(reach / 2.0, it.point().distance_to(point))
  } else {
    reach
  }

  if nearest_knot(courses, point, rope_reach) is some(knot) {
    return grip_on_rope(design, courses, knot, reach)
  }

  if anchor is some(it) {
    Grip { end: :anchor(it), point: it.point() }
  } else {
    Grip { end: :loose, point }
  }
}

// The nearest place on any rope, if one is within reach.
pub fn nearest_knot(courses: Map<RopeId, Course>, point: Point, reach: F64) -> Knot? {
  var best: Knot? = none, least = reach
  for rope, course in courses {
    mark = course.nearest(point)
    if mark.point.distance_to(point) >= least { continue }
    least = mark.point.distance_to(point)
    best = Knot { rope, place: centimeters(mark.along) }
  }

  best
}

// A knot near a rope's end goes on that very end, or shares its anchor if it has one.
fn grip_on_rope(design: Design, courses: Map<RopeId, Course>, near: Knot, reach: F64) -> Grip {
  rope = design.rigging.ropes.get(near.rope) else panic("a course has no rope")
  course = courses.get(near.rope) else panic("a knot has no course")
  (end, end_place) = if near.place * 2 < rope.length {
    (rope.start, 0)
  } else {
    (rope.finish, Int(rope.length))
  }

  is_at_end = meters((near.place - end_place).abs()) < reach / 2.0
  if is_at_end and end is :anchor(anchor) { return Grip { end, point: anchor.point() } }
  knot = if is_at_end { Knot { ..near, place: end_place } } else { near }
  Grip { end: :knot(knot), point: course.point_at(meters(knot.place)) }
}
