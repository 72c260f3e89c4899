// Works out which two cables a scribble is between.
import ../rules/course { Course }
import ../rules/point { Point, centimeters }
import ../rules/rigging { Rigging }
import ../rules/rope { RopeId }
import ../rules/weave { Span }

const widest_gap = 12.0
const shortest_span = 40

// The stretch that a scribble covers, and the same with the other cable taken for the lower.
pub data Scribble { span: Span, flipped: Span }

// The nearest place on a cable, as it's seen from some point of the scribble. `breadth` is 1 for a
// cable that's seen from the side, and falls to 0 for one that's seen end on.
data Sighting { rope: RopeId, point: Point, heading: Point, breadth: F64 }

// The scribble is woven wherever it's between the two cables that get the most votes.
pub fn Scribble.find(rigging: Rigging, courses: Map<RopeId, Course>, stroke: Course) -> Scribble? {
  cables = courses.filter((id, _) => rigging.ropes.get(id) is some(rope) and rope.weft is none)
  points = stroke.sampled(max(0.2, stroke.length() / 240.0))
  (first, second) = try likeliest_pair(cables, points)

  var between = List<Point>(), lean = 0.0
  for point in points {
    (a, b) = (sight(first, cables[first], point), sight(second, cables[second], point))
    if not are_opposite(a, b) { continue }
    between.push(point)
    lean += a.point.y - b.point.y
  }

  (lower, upper) = if lean > 0.0 { (first, second) } else { (second, first) }
  span = try span_beside(cables, lower, upper, between)
  if span.to - span.from < shortest_span { return none }
  Scribble { span, flipped: try span_beside(cables, upper, lower, between) }
}

// Each point votes for every pair of cables that it's between, so a scribble can stray over the
// lines, and pass ropes that hang across its gap. A vote counts for more the more squarely the two
// face each other, and in a narrow gap, since that catches fewer points.
fn likeliest_pair(cables: Map<RopeId, Course>, points: [Point]) -> (RopeId, RopeId)? {
  var votes = Map<(RopeId, RopeId), F64>()
  for point in points {
    in_view = cables_in_view(cables, point)
    for a in in_view {
      for b in in_view {
        if a.rope >= b.rope or not are_opposite(a, b) { continue }
        squareness = -a.heading.dot(b.heading) * a.breadth * b.breadth
        votes.get_or_insert((a.rope, b.rope), 0.0) += squareness
          / max(a.point.distance_to(b.point), 0.5).sqrt()
      }
    }
  }

  votes.keys().max_by(pair => votes[pair])
}

// A cable is out of view if it's behind another that runs within about 45 degrees of it.
fn cables_in_view(cables: Map<RopeId, Course>, point: Point) -> List<Sighting> {
  var sightings = List<Sighting>(), in_view = List<Sighting>()
  for rope, course in cables { sightings.push(sight(rope, course, point)) }
  for far in sightings.sorted_by(it => it.point.distance_to(point)) {
    is_hidden = in_view.any(near => {
      near.heading.dot(far.heading) > 0.7 and cables[near.rope].is_crossed_by(point, far.point)
    })

    if not is_hidden { in_view.push(far) }
  }

  in_view
}

fn sight(rope: RopeId, course: Course, from: Point) -> Sighting {
  mark = course.nearest(from)
  heading = (mark.point - from).direction()
  run = (course.point_at(mark.along + 0.1) - course.point_at(mark.along - 0.1)).direction()
  Sighting { rope, point: mark.point, heading, breadth: run.turned().dot(heading).abs() }
}

// Whether the point that these were seen from is in a gap between them.
fn are_opposite(a: Sighting, b: Sighting) -> Bool {
  a.heading.dot(b.heading) < -0.3 and a.point.distance_to(b.point) <= widest_gap
}

// The stretch of the lower cable that's straight across from these points.
fn span_beside(
  cables: Map<RopeId, Course>,
  lower: RopeId,
  upper: RopeId,
  points: [Point],
) -> Span? {
  cable = cables[lower]
  nearest = points.map(point => cable.nearest(point).along)
  run = cable.point_at(try nearest.max()) - cable.point_at(try nearest.min())
  places = points.map(point => centimeters(cable.across_from(point, run)))
  Span { lower, upper, from: try places.min(), to: try places.max() }
}

// Whether a stroke doubles back so often that it can't have been meant as a rope.
pub fn is_zigzag(stroke: Course) -> Bool {
  points = stroke.sampled(0.2)
  var corners = 0, was_turning = false
  for i in 4..points.size {
    (before, after) = (points[i - 2] - points[i - 4], points[i] - points[i - 2])
    is_turning = before.direction().dot(after.direction()) < 0.2
    if is_turning and not was_turning { corners += 1 }
    was_turning = is_turning
  }

  corners >= 5
}
