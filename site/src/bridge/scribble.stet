// Works out which two cables a scribble is between.
import ../rules/course { Course, Mark }
import ../rules/point { Point, centimeters }
import ../rules/rigging { Rigging }
import ../rules/rope { RopeId }
import ../rules/weave { Span }

const widest_gap = 12.0
const shortest_span = 40

// The nearest place on a cable to some point of the scribble.
data Sighting { rope: RopeId, mark: Mark }

// The points that lie between one pair of cables. `lean` is over zero if the first is the lower.
data Tally { weight: F64 = 0.0, lean: F64 = 0.0, points: List<Point> = [] }

// Each point votes for the cables on either side of it, so a scribble can stray over the lines. A
// narrow gap catches fewer points, so its votes count for more.
pub fn span_of(rigging: Rigging, courses: Map<RopeId, Course>, stroke: Course) -> Span? {
  cables = courses.filter((id, _) => rigging.ropes.get(id) is some(rope) and rope.weft is none)
  var tallies = Map<(RopeId, RopeId), Tally>()
  for point in stroke.sampled(max(0.2, stroke.length() / 240.0)) {
    (a, b) = cables_around(cables, point) else continue
    edit tally = tallies.get_or_insert((a.rope, b.rope), Tally {})
    tally.weight += 1.0 / max(a.mark.point.distance_to(b.mark.point), 0.5).sqrt()
    tally.lean += a.mark.point.y - b.mark.point.y
    tally.points.push(point)
  }

  (first, second) = try tallies.keys().max_by(pair => tallies.get(pair)?.weight else 0.0)
  winner = try tallies.get((first, second))
  (lower, upper) = if winner.lean > 0.0 { (first, second) } else { (second, first) }
  (from, to) = try stretch_beside(try cables.get(lower), winner.points)
  if to - from < shortest_span { none } else { Span { lower, upper, from, to } }
}

// The first and last places on a cable that are straight across from these points.
fn stretch_beside(cable: Course, points: [Point]) -> (Int, Int)? {
  nearest = points.map(point => cable.nearest(point).along)
  run = cable.point_at(try nearest.max()) - cable.point_at(try nearest.min())
  places = points.map(point => centimeters(cable.across_from(point, run)))
  (try places.min(), try places.max())
}

// The nearest cable and the nearest on the other side, with the older of the two first.
fn cables_around(cables: Map<RopeId, Course>, point: Point) -> (Sighting, Sighting)? {
  var sightings = List<Sighting>()
  for rope, course in cables {
    sightings.push(Sighting { rope, mark: course.nearest(point) })
  }

  sightings.sort_by(it => it.mark.point.distance_to(point))

  near = try sightings.first()
  toward_near = (near.mark.point - point).direction()
  far = try sightings.first_where(it => (it.mark.point - point).direction().dot(toward_near) < -0.3)
  if near.mark.point.distance_to(far.mark.point) > widest_gap { return none }
  if near.rope < far.rope { (near, far) } else { (far, near) }
}

// Whether a stroke doubles back so often that it can't have been meant as a rope.
pub fn is_zigzag(stroke: Course) -> Bool {
  points = stroke.sampled(0.2)
  var corners = 0, was_turning = false
  for i in 4..points.size {
    (before, after) = (points[i - 2] - points[i - 4], points[i] - points[i - 2])
    is_turning = before.direction().dot(after.direction()) < 0.2
    if is_turning and not was_turning { corners += 1 }
    was_turning = is_turning
  }

  corners >= 5
}
