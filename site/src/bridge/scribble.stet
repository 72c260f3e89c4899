// Works out which two cables a scribble is between.
import ../rules/course { Axis, Course }
import ../rules/point { Point, centimeters }
import ../rules/rigging { Rigging }
import ../rules/rope { RopeId }
import ../rules/weave { Span }

const widest_gap = 12.0
const shortest_span = 40

// The stretch that a scribble covers, and the same with the other cable taken for the lower. It's
// upright if it's between two level cables, with one above it and the other below.
pub data Scribble { span: Span, flipped: Span, is_upright: Bool }

// The nearest place on a cable, as it's seen from some point of the scribble. `breadth` is 1 for a
// cable that's seen from the side, and falls to 0 for one that's seen end on. `depth` is how far a
// level cable passes under the point, and is negative if it passes over.
data Sighting { rope: RopeId, point: Point, heading: Point, breadth: F64, depth: F64? }

// Two cables that a point is between, and the way across from the second to the first.
data Gap { first: Sighting, second: Sighting, across: Point, is_upright: Bool }

// The scribble is woven wherever it's between the two cables that get the most votes.
pub fn Scribble.find(rigging: Rigging, courses: Map<RopeId, Course>, stroke: Course) -> Scribble? {
  cables = courses.filter((id, _) => rigging.ropes.get(id) is some(rope) and rope.weft is none)
  points = stroke.sampled(max(0.2, stroke.length() / 240.0))
  (first, second, is_upright) = try likeliest_pair(cables, points)

  var between = List<Point>(), lean = 0.0
  for drawn in points {
    // Upright cords need both cables, so their row stops at the end of either.
    point = if is_upright {
      kept_plumb(cables[first], kept_plumb(cables[second], drawn))
    } else {
      drawn
    }

    (a, b) = (sight(first, cables[first], point), sight(second, cables[second], point))
    gap = Gap.between(a, b) else continue
    if is_upright and not gap.is_upright { continue }
    between.push(point)
    lean += gap.across.y
  }

  (lower, upper) = if lean > 0.0 { (first, second) } else { (second, first) }
  span = try span_beside(cables, lower, upper, between, is_upright)
  if span.to - span.from < shortest_span { return none }
  Scribble { span, flipped: try span_beside(cables, upper, lower, between, is_upright), is_upright }
}

// Each point votes for every pair of cables that it's between, and for whether they're woven
// upright. So a scribble can stray over the lines, and pass ropes that hang across its gap.
fn likeliest_pair(cables: Map<RopeId, Course>, points: [Point]) -> (RopeId, RopeId, Bool)? {
  var votes = Map<(RopeId, RopeId, Bool), F64>()
  drift = drift_of(points)
  for point in points {
    var gaps = gaps_among(cables_in_view(cables, point))

    // Between level cables, the only other gap that counts is one between two hangers.
    if gaps.any(gap => gap.is_upright) {
      gaps.retain(gap => gap.is_upright or gap.is_between_hangers(drift))
    }

    for gap in gaps {
      votes.get_or_insert((gap.first.rope, gap.second.rope, gap.is_upright), 0.0) += gap.vote()
    }
  }

  votes.keys().max_by(pair => votes[pair])
}

// The way that a scribble is heading, however it zigzags.
fn drift_of(points: [Point]) -> Point {
  var drift = Point {}
  for i in 0..points.size / 2 { drift += points[points.size - 1 - i] - points[i] }
  drift.direction()
}

// A cable is out of view if it's behind another that runs within about 45 degrees of it. But a
// level one that passes over or under the point is only hidden by another level one that passes
// between.
fn cables_in_view(cables: Map<RopeId, Course>, point: Point) -> List<Sighting> {
  var sightings = List<Sighting>(), in_view = List<Sighting>()
  for rope, course in cables { sightings.push(sight(rope, course, point)) }
  for far in sightings.sorted_by(it => it.point.distance_to(point)) {
    is_hidden = in_view.any(near => {
      near.heading.dot(far.heading) > 0.7
        and cables[near.rope].is_crossed_by(point, far.point)
        and (far.depth is not some(depth) or (near.depth is some(it) and 0.0 < it / depth < 1.0))
    })

    if not is_hidden { in_view.push(far) }
  }

  in_view
}

fn sight(rope: RopeId, course: Course, from: Point) -> Sighting {
  mark = course.nearest(from)
  heading = (mark.point - from).direction()
  run = (course.point_at(mark.along + 0.1) - course.point_at(mark.along - 0.1)).direction()
  depth = if is_level(course) { course.depth_under(from) } else { none }
  Sighting { rope, point: mark.point, heading, breadth: run.turned().dot(heading).abs(), depth }
}

// Whether a cable's ends are further apart across than up or down.
fn is_level(course: Course) -> Bool {
  chord = course.point_at(course.length()) - course.point_at(0.0)
  chord.x.abs() > chord.y.abs()
}

// A point, moved across as little as will put it over or under a cable.
fn kept_plumb(course: Course, point: Point) -> Point {
  var left = course.marks[0].point.x, right = left
  for mark in course.marks {
    (left, right) = (min(left, mark.point.x), max(right, mark.point.x))
  }

  Point { ..point, x: point.x.clamp(left, right) }
}

fn gaps_among(in_view: [Sighting]) -> List<Gap> {
  in_view.flat_map(a => in_view.filter(b => a.rope < b.rope).filter_map(b => Gap.between(a, b)))
}

// This is none unless the point that these were seen from is in a gap between them.
fn Gap.between(first: Sighting, second: Sighting) -> Gap? {
  (across, is_upright) = if first.depth is some(a) and second.depth is some(b) and a * b < 0.0 {
    (Point { y: a - b }, true)
  } else if first.heading.dot(second.heading) < -0.3 {
    (first.point - second.point, false)
  } else {
    return none
  }

  if across.length() <= widest_gap { Gap { first, second, across, is_upright } } else { none }
}

// Whether neither side is a level cable that passes over or under the scribble, and the scribble
// runs along both, to within about 17 degrees.
fn Gap.is_between_hangers(self, drift: Point) -> Bool {
  [@first, @second].all(side => side.depth is none and side.heading.dot(drift).abs() < 0.3)
}

// A vote counts for more the more squarely the two cables face each other, and in a narrow gap,
// since that catches fewer points. Level ones count as square, however steep they are there.
fn Gap.vote(self) -> F64 {
  squareness = if @is_upright {
    1.0
  } else {
    -@first.heading.dot(@second.heading) * @first.breadth * @second.breadth
  }

  squareness / max(@across.length(), 0.5).sqrt()
}

// The stretch of the lower cable that's straight across from these points.
fn span_beside(
  cables: Map<RopeId, Course>,
  lower: RopeId,
  upper: RopeId,
  points: [Point],
  is_upright: Bool,
) -> Span? {
  cable = cables[lower]
  nearest = points.map(point => cable.nearest(point).along)
  axis = axis_of(cable, try nearest.min(), try nearest.max(), is_upright)
  places = points.map(point => centimeters(cable.across_from(point, axis)))
  Span { lower, upper, from: try places.min(), to: try places.max() }
}

// The way that a row's cords go from this stretch of its lower cable.
pub fn axis_of(cable: Course, from: F64, to: F64, is_upright: Bool) -> Axis {
  if is_upright { :vertical } else { cable.axis_across(from, to) }
}

// Whether a stroke doubles back so often that it can't have been meant as a rope.
pub fn is_zigzag(stroke: Course) -> Bool {
  points = stroke.sampled(0.2)
  var corners = 0, was_turning = false
  for i in 4..points.size {
    (before, after) = (points[i - 2] - points[i - 4], points[i] - points[i - 2])
    is_turning = before.direction().dot(after.direction()) < 0.2
    if is_turning and not was_turning { corners += 1 }
    was_turning = is_turning
  }

  corners >= 5
}
