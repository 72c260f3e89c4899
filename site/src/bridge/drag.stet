// Works out which adjustment a drag asks for.
import ../rules/course { Course }
import ../rules/point { Point }
import ../rules/rigging { Rigging }
import ../rules/rope { RopeId, Tip }
import ./adjusting
import ./bridge { Bridge }
import ./tying { Grip }

// Each of these many meters of height pays out a step, which is in centimeters.
const height_per_step = 0.25
const step = 10

// Ends that are this close, in meters, are together, and two ropes are equally near a press if
// there's no more than a hair in it.
const together = 0.05
const hair = 0.01

pub type Adjustment =
  | pay_out(rope: RopeId, amount: Int)
  | move_end(rope: RopeId, tip: Tip, grip: Grip)

// An end of a drawn rope, and where it is now.
pub data Handle { rope: RopeId, tip: Tip, point: Point }

pub fn handles(rigging: Rigging, courses: Map<RopeId, Course>) -> List<Handle> {
  rigging.cables_among(courses)
    .map((rope, course) => [
      Handle { rope, tip: :start, point: course.point_at(0.0) },
      Handle { rope, tip: :finish, point: course.point_at(course.length()) },
    ])
    .flat_map(pair => pair)
}

// This is none if the drag didn't begin on a drawn rope. A tap asks for the rope as it already is.
pub fn Adjustment.find(bridge: Bridge, drag: [Point], reach: F64) -> Adjustment? {
  require not drag.is_empty()

  (rigging, press, drop) = (bridge.design.rigging, drag[0], drag[drag.size - 1])
  cables = rigging.cables_among(bridge.net.courses())

  // A hand trembles by a few pixels as it taps.
  is_tap = drag.all(point => point.distance_to(press) < reach / 4.0)
  if handle_at(rigging, cables, press, reach) is some(Handle { rope, tip, point }) {
    stay = Grip { end: rigging.ropes[rope].end_at(tip), point }
    return :move_end(rope, tip, if is_tap { stay } else { bridge.grip_for(rope, drop, reach) })
  }

  steps = ((drop.y - press.y) / height_per_step).round().to_int_clamped()
  :pay_out(
    try tying.touched(bridge.design, cables, press, reach)?.rope,
    if is_tap { 0 } else { steps * step },
  )
}

fn handle_at(rigging: Rigging, cables: Map<RopeId, Course>, press: Point, reach: F64) -> Handle? {
  all = handles(rigging, cables)
  nearest = try all.min_by(it => it.point.distance_to(press))
  if nearest.point.distance_to(press) >= reach { return none }

  bunch = all.filter(it => it.point.distance_to(nearest.point) <= together)
  least = try bunch.map(it => cables[it.rope].distance_to(press)).min()
  bunch.filter(it => cables[it.rope].distance_to(press) <= least + hair).max_by(it => it.rope)
}

pub fn Adjustment.changes(self, rigging: Rigging) -> Bool {
  match self {
    :pay_out(_, amount) => amount != 0
    :move_end(rope, tip, grip) => grip.end != rigging.ropes[rope].end_at(tip)
  }
}

// The ropes that would come away or fall. It's none if the knots or the rope's length already rule
// the adjustment out. Whether the ropes could hang takes too long to find while they're dragged.
pub fn Adjustment.losses(self, rigging: Rigging) -> List<RopeId>? {
  adjusted = match self {
    :pay_out(rope, amount) => adjusting.paid_out(rigging, rope, amount)
    :move_end(rope, tip, grip) => adjusting.with_end_moved(rigging, rope, tip, grip.end)
  } catch _ {
    return none
  }

  rigging.ropes.keys().filter(id => not adjusted.ropes.has(id))
}

pub fn Adjustment.make(self, edit bridge: Bridge) {
  match self {
    :pay_out(rope, amount) => bridge.pay_out(rope, amount)
    :move_end(rope, tip, grip) => bridge.move_end(rope, tip, grip)
  }
}
