// The walk over a cliff top, and where the party stands on one, as it waits and once it has
// arrived.
import ../rules/cliff { Cliff }
import ../rules/course { Course }
import ../rules/point { Point, centimeters, meters, scene_width }
import ./party { Party }

// How many meters of ground are walked on each side. The leader usually stops a little short.
const approach = 4.5
const spare_ground = 0.8

// A leader waits this far along the walk, which leaves room for those behind. With no route to
// walk, they wait this far back from the lip.
const usual_wait = 2.9
const back_from_the_lip = 1.6

// Someone who's this far from the edge of the scene is wholly in it.
const elbow_room = 1.0

// Where a ladder is needed, it leans by this much for each meter that it climbs.
const ladder_lean = 0.45

// The points lead to where the ladder starts, and a leader who arrives stops `finish` meters from
// the first of them.
pub data Clifftop { points: List<Point>, finish: F64 }

pub fn Clifftop.leading_to(anchor: Point, cliff: Cliff, party: Party) -> Clifftop {
  inland = if cliff.side == :left { -1.0 } else { 1.0 }
  above = if cliff.ground_at(anchor.x) is some(y) { Point { x: anchor.x, y } } else { cliff.lip() }
  x = above.x + inland * min(2.0, (anchor.y - above.y).abs() * ladder_lean)

  // Distances along this go inland from the lip. It goes on, level, out of the picture.
  edge = cliff.ground[0]
  ground = Course.through(cliff.ground.reversed() + [edge + Point { x: inland * scene_width }])
  ladder_top = ground.nearest(Point { x, y: cliff.ground_at(x) else edge.y }).along
  halt = halt_on(ground, ladder_top + approach - spare_ground, party)

  // If they don't all fit inland of the ladder, the way doubles back toward the lip to make room.
  turn = min(ladder_top, halt - party.ground_needed())
  far_end = max(turn + approach, halt + spare_ground)
  Clifftop {
    points: ground.between(turn, far_end).reversed() + ground.between(turn, ladder_top)[1..],
    finish: far_end - halt,
  }
}

// How far along the left cliff's walk the leader waits. They move up to bring the last of the party
// into the picture, as far as there's ground to stand on.
pub fn Clifftop.start(self, party: Party) -> F64 {
  last = Course.through(@points).point_at(usual_wait - party.length())
  min(usual_wait + max(elbow_room - last.x, 0.0), approach)
}

// How far along a cliff's ground, from the edge of the picture, the leader waits if there's no
// route.
pub fn start_without_route(cliff: Cliff) -> F64 {
  Course.through(cliff.ground).length() - back_from_the_lip
}

// Of the places for the leader to finish that leave everyone on the ground, this shows the most of
// them, and is otherwise the nearest to the usual one.
fn halt_on(ground: Course, usual: F64, party: Party) -> F64 {
  var places: List<F64> = [usual]
  for along in centimeters(party.ground_needed())..centimeters(ground.length()) by 5 {
    places.push(meters(along))
  }

  places.min_by(
    lead => (centimeters(out_of_view(ground, lead, party)), centimeters((lead - usual).abs()))
  ) else panic("the usual place is always there")
}

// How far the party would reach past the sides and the top of the picture.
fn out_of_view(ground: Course, lead: F64, party: Party) -> F64 {
  party.members().sum(member => {
    feet = ground.point_at(lead - member.behind)
    max(0.0, elbow_room - min(feet.x, scene_width - feet.x))
      + max(0.0, member.figure.height - feet.y)
  })
}
