// Puts the party on its route, and walks it.
import math { pi }
import ../crossing/party { Figure }
import ../crossing/route { Footing, forward }
import ../rules/course { Course }
import ../rules/point { Point }
import ../state/workshop
import ./figures { Bearing, Llama, Person }
import ./paths { spot }

const step_length = 0.62

// Feet go on top of the turf or the sticks, which are this thick.
const sole = 0.2

// With no route, the party stands on the left cliff's ground.
pub view Travelers() {
  cliff = workshop.design.left else return
  course = workshop.route?.course_on(workshop.bridge.net) else Course.through(cliff.ground)

  for i, member in workshop.party.members() key i {
    along = workshop.trial.feet[i]
    <Traveler
      figure={member.figure}
      course={course}
      along={along}
      onward={forward(workshop.trial.goal())}
      is_walking={workshop.trial.is_walking(i)}
      footing={workshop.route?.footing_at(along) else :ground}
    />
  }
}

// `onward` is 1 on the way to the right cliff, and -1 on the way back.
view Traveler(
  figure: Figure,
  course: Course,
  along: F64,
  onward: F64,
  is_walking: Bool,
  footing: Footing,
) {
  here = course.point_at(along)
  heading = course.point_at(along + onward * 0.5) - course.point_at(along - onward * 0.5)
  mirror = Point { x: if heading.x * onward < -0.2 { -onward } else { onward }, y: 1.0 }
  gait = if is_walking { some(along / step_length * pi) } else { none }

  <g
    class="traveler"
    data-figure={figure.name}
    transform="translate({spot(here - Point { y: sole })}) scale({spot(mirror)})"
  >
    if figure == :llama {
      hind = feet(course, along - onward * 0.38, gait).map(foot => (foot - here) * mirror)
      fore = feet(course, along + onward * 0.38, gait.map(phase => phase + 1.2))
        .map(foot => (foot - here) * mirror)
      <Llama
        feet={hind + fore}
        slope={heading.y.atan2(heading.x.abs()).to_degrees().clamp(-45.0, 45.0)}
      />
    } else {
      <Person
        feet={feet(course, along, gait).map(foot => (foot - here) * mirror)}
        sway={gait?.sin() else 0.0}
        bearing={bearing_on(footing)}
        has_pack={figure == :porter}
      />
    }
  </g>
}

// Two feet that take turns to swing forward. With no gait, they stand a little apart.
fn feet(course: Course, along: F64, gait: F64?) -> List<Point> {
  phase = gait else return [course.point_at(along - 0.1), course.point_at(along + 0.1)]
  [phase, phase + pi].map(turn => {
    course.point_at(along + turn.sin() * step_length / 2.0)
      - Point { y: 0.14 * max(0.0, turn.cos()) }
  })
}

fn bearing_on(footing: Footing) -> Bearing {
  if workshop.stage == :arrived { :waving } else if footing == :rope { :balancing } else { :easy }
}

pub view Ladders() {
  for i, (from, to) in workshop.route?.ladders() else [] key i {
    <path class="ladder" d={ladder(from, to)}/>
  }
}

fn ladder(from: Point, to: Point) -> Text {
  side = (to - from).direction().turned() * 0.2
  var path = "M{spot(from + side)}L{spot(to + side)}M{spot(from - side)}L{spot(to - side)}"
  for rung in Course.through([from, to]).sampled(0.35) {
    path.add("M{spot(rung + side)}L{spot(rung - side)}")
  }

  path
}
