// Reads a scribble as a stretch between two cables.
import ../rules/course { Axis, Course }
import ../rules/point { Point, centimeters }
import ../rules/rigging { Rigging }
import ../rules/rope { RopeId }
import ../rules/weave { Span }
import ./gap { Choice, Gap, Reading, drop_between, widest_gap }
import ./sighting { Outlook }

const shortest_span = 40

// The stretch that a scribble covers, and the same with the other cable taken for the lower.
pub data Scribble { span: Span, flipped: Span, reading: Reading }

// The places on each cable that are across from a scribble, wherever it's between the two. `drop`
// adds up how far the first cable is below the second at those points.
data Cover { on_first: List<Int>, on_second: List<Int>, drop: F64 }

pub fn Scribble.find(rigging: Rigging, courses: Map<RopeId, Course>, stroke: Course) -> Scribble? {
  cables = rigging.cables_among(courses)
  points = stroke.sampled(max(0.2, stroke.length() / 240.0))
  outlooks = points.map(point => Outlook(cables, point))
  Choice { first, second, reading } = try Choice.by_vote(outlooks)
  cover = match reading {
    :upright => read_upright(cables[first], cables[second], points)
    :facing => try read_facing(cables, first, second, outlooks)
  }

  on_first = try span_over(cover.on_first, first, second)
  on_second = try span_over(cover.on_second, second, first)
  (span, flipped) = if cover.drop > 0.0 { (on_first, on_second) } else { (on_second, on_first) }
  if span.to - span.from < shortest_span { return none }
  Scribble { span, flipped, reading }
}

// An upright scribble covers what's straight above and below it. Its cords need both cables, so it
// stops at the end of either.
fn read_upright(first: Course, second: Course, points: [Point]) -> Cover {
  var between = List<Point>(), drop = 0.0
  for drawn in points {
    point = kept_plumb(first, kept_plumb(second, drawn))
    height = drop_between(first.depth_under(point), second.depth_under(point)) else continue
    if height.abs() > widest_gap { continue }
    between.push(point)
    drop += height
  }

  Cover {
    on_first: places_across(first, between, :vertical),
    on_second: places_across(second, between, :vertical),
    drop,
  }
}

// Any other covers the nearest stretch of each cable, straight across whichever way that runs.
fn read_facing(
  cables: Map<RopeId, Course>,
  first: RopeId,
  second: RopeId,
  outlooks: [Outlook],
) -> Cover? {
  var between = List<Point>(), gaps = List<Gap>()
  for outlook in outlooks {
    (a, b) = (outlook.sighting_of(first, cables), outlook.sighting_of(second, cables))
    gap = Gap.between(a, b) else continue
    between.push(outlook.point)
    gaps.push(gap)
  }

  Cover {
    on_first: try places_facing(cables[first], between, gaps.map(it => it.first.nearest.along)),
    on_second: try places_facing(cables[second], between, gaps.map(it => it.second.nearest.along)),
    drop: gaps.sum(gap => gap.across.y),
  }
}

// `nearest` has the distance along the cable that's nearest to each point.
fn places_facing(cable: Course, points: [Point], nearest: [F64]) -> List<Int>? {
  places_across(cable, points, cable.axis_across(try nearest.min(), try nearest.max()))
}

fn places_across(cable: Course, points: [Point], axis: Axis) -> List<Int> {
  points.map(point => centimeters(cable.across_from(point, axis)))
}

fn span_over(places: [Int], lower: RopeId, upper: RopeId) -> Span? {
  Span { lower, upper, from: try places.min(), to: try places.max() }
}

// A point, moved across as little as will put it over or under a cable.
fn kept_plumb(course: Course, point: Point) -> Point {
  var left = course.marks[0].point.x, right = left
  for mark in course.marks {
    (left, right) = (min(left, mark.point.x), max(right, mark.point.x))
  }

  Point { ..point, x: point.x.clamp(left, right) }
}

// Whether a stroke doubles back so often that it can't have been meant as a rope.
pub fn is_zigzag(stroke: Course) -> Bool {
  points = stroke.sampled(0.2)
  var corners = 0, was_turning = false
  for i in 4..points.size {
    (before, after) = (points[i - 2] - points[i - 4], points[i] - points[i - 2])
    is_turning = before.direction().dot(after.direction()) < 0.2
    if is_turning and not was_turning { corners += 1 }
    was_turning = is_turning
  }

  corners >= 5
}
