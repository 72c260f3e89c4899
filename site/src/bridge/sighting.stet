// How the cables look from one point of a scribble.
import ../rules/course { Course, Mark }
import ../rules/point { Point }
import ../rules/rope { RopeId }

// Two headings are alike if they're within about 45 degrees, which has this cosine.
const alike = 0.7

// A cable's nearest place, and the heading to that. `breadth` is 1 for a cable that's seen from the
// side, and falls to 0 for one that's seen end on. `depth` is how far a level cable passes under
// the point, and is negative if it passes over.
pub data Sighting { rope: RopeId, nearest: Mark, heading: Point, breadth: F64, depth: F64? }

// The cables that aren't hidden behind a nearer one, with the nearest first. There can be hundreds
// of others, and keeping those for every point of a scribble would slow its preview.
pub data Outlook { point: Point, in_view: List<Sighting> }

pub fn Outlook.new(cables: Map<RopeId, Course>, point: Point) -> Outlook {
  var sightings = cables.map((rope, course) => sight(rope, course, point))
  sightings.sort_by(it => it.nearest.point.distance_to(point))

  var in_view = List<Sighting>()
  for far in sightings {
    is_hidden = in_view.any(near => {
      near.can_hide(far) and cables[near.rope].is_crossed_by(point, far.nearest.point)
    })

    if not is_hidden { in_view.push(far) }
  }

  Outlook { point, in_view }
}

// How a cable looks from here, even if it's hidden.
pub fn Outlook.sighting_of(self, rope: RopeId, cables: Map<RopeId, Course>) -> Sighting {
  @in_view.first_where(it => it.rope == rope) else sight(rope, cables[rope], @point)
}

// A cable can only hide one that's seen at much the same heading, so a hanger doesn't hide the
// cables that it crosses.
fn Sighting.can_hide(self, far: Sighting) -> Bool {
  // A level cable that's over or under the point is also in view straight up or down.
  if far.depth is some(depth) and not @is_in_the_way_to(depth) { return false }
  @heading.dot(far.heading) > alike
}

// Whether this is a level cable that passes between the point and the place at this depth under it.
fn Sighting.is_in_the_way_to(self, depth: F64) -> Bool {
  @depth is some(own) and 0.0 < own / depth < 1.0
}

fn sight(rope: RopeId, course: Course, from: Point) -> Sighting {
  nearest = course.nearest(from)
  heading = (nearest.point - from).direction()
  run = (course.point_at(nearest.along + 0.1) - course.point_at(nearest.along - 0.1)).direction()
  depth = if is_level(course) { course.depth_under(from) } else { none }
  Sighting { rope, nearest, heading, breadth: run.turned().dot(heading).abs(), depth }
}

// Whether a cable's ends are further apart across than up or down.
fn is_level(course: Course) -> Bool {
  chord = course.point_at(course.length()) - course.point_at(0.0)
  chord.x.abs() > chord.y.abs()
}
