// Chooses the two cables that a scribble is between, and which way it's to be read.
import ../rules/course { Axis, Course }
import ../rules/point { Point }
import ../rules/rope { RopeId }
import ./sighting { Outlook, Sighting }

pub const widest_gap = 12.0

// Two cables face each other if their headings are more than about 107 degrees apart, which has
// this cosine.
const opposite = -0.3

// A scribble runs along a cable if it's within about 17 degrees of that, which has this sine.
const most_askew = 0.3

// A scribble is `upright` if it's between two level cables, with one above it and the other below.
// Otherwise its cables have to be `facing` each other across it.
pub type Reading = upright | facing

// The way that a row's cords go from this stretch of its lower cable.
pub fn Reading.axis_of_cords(self, lower: Course, from: F64, to: F64) -> Axis {
  match self {
    :upright => :vertical
    :facing => lower.axis_across(from, to)
  }
}

pub data Choice { first: RopeId, second: RopeId, reading: Reading }

// Two cables that a point is between, and the way across from the second to the first. `squareness`
// is 1 if they face each other squarely, and less as they turn away.
pub data Gap { first: Sighting, second: Sighting, reading: Reading, across: Point, squareness: F64 }

// Each point votes for every gap that it's in. So a scribble can stray over the lines, and pass
// ropes that hang across its gap.
pub fn Choice.by_vote(outlooks: [Outlook]) -> Choice? {
  var votes = Map<Choice, F64>()
  drift = drift_of(outlooks.map(outlook => outlook.point))
  for outlook in outlooks {
    for gap in candidates(outlook.in_view, drift) {
      choice = Choice { first: gap.first.rope, second: gap.second.rope, reading: gap.reading }
      votes.get_or_insert(choice, 0.0) += gap.vote()
    }
  }

  votes.keys().max_by(choice => votes[choice])
}

// The way that a scribble is heading, however it zigzags.
fn drift_of(points: [Point]) -> Point {
  var drift = Point {}
  for i in 0..points.size / 2 { drift += points[points.size - 1 - i] - points[i] }
  drift.direction()
}

// The gaps that a point can vote for. If it's in an upright one, the only others that count are
// those between two hangers.
fn candidates(in_view: [Sighting], drift: Point) -> List<Gap> {
  gaps =
    in_view.flat_map(a => in_view.filter(b => a.rope < b.rope).filter_map(b => Gap.between(a, b)))
  if gaps.all(gap => gap.reading == :facing) { return gaps }
  gaps.filter(gap => gap.reading == :upright or gap.is_between_hangers(drift))
}

// This is none unless the point that these were seen from is in a gap between them.
pub fn Gap.between(first: Sighting, second: Sighting) -> Gap? {
  gap = try (upright_gap(first, second) else facing_gap(first, second))
  if gap.across.length() <= widest_gap { gap } else { none }
}

// Level cables count as square, however steep they are here.
fn upright_gap(first: Sighting, second: Sighting) -> Gap? {
  across = Point { y: try drop_between(first.depth, second.depth) }
  Gap { first, second, reading: :upright, across, squareness: 1.0 }
}

// How far one cable is below another, given their depths under a point. It's none unless the point
// is between them.
pub fn drop_between(first: F64?, second: F64?) -> F64? {
  if first is some(a) and second is some(b) and a * b < 0.0 { a - b } else { none }
}

fn facing_gap(first: Sighting, second: Sighting) -> Gap? {
  cosine = first.heading.dot(second.heading)
  if cosine >= opposite { return none }
  across = first.nearest.point - second.nearest.point
  squareness = -cosine * first.breadth * second.breadth
  Gap { first, second, reading: :facing, across, squareness }
}

// Whether neither side is a level cable that passes over or under the scribble, and the scribble
// runs along both.
fn Gap.is_between_hangers(self, drift: Point) -> Bool {
  [@first, @second].all(side => side.depth is none and side.heading.dot(drift).abs() < most_askew)
}

// A vote counts for more in a square gap, and in a narrow one, since that catches fewer points.
fn Gap.vote(self) -> F64 { @squareness / max(@across.length(), 0.5).sqrt() }
