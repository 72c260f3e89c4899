// The chosen tool, and the stroke that's being drawn with it.
import ../bridge/tying
import ../physics/net { Tug }
import ../rules/course { Course }
import ../rules/point { Point }
import ../rules/rope { Knot, RopeId }
import ./intent { Intent, intent_of }
import ./tool { Tool }
import ./workshop

// A stroke only gains a point after this many meters, so a trembling hand adds no length.
const stride = 0.25

data Stroke {
  pointer: Int,
  // How near, in meters, an end has to be to touch something.
  reach: F64,
  trail: List<Point>,
  // Where the pointer is now, which may be short of a stride from the trail.
  tip: Point,
  // The place on a rope where the stroke began, if it began on one.
  grip: Knot?,
}

pub var tool = if workshop.design.cliffs().size < 2 { Tool.cliff } else { Tool.rope }
var stroke: Stroke? = none

// The latest rope as it was drawn, which lingers for a moment to show how far the rope has moved.
pub var afterimage: List<Point>? = none

// The rope that the pointer is resting on, and the ropes whose row it's on in the table.
pub var pointed_at: (RopeId, Point)? = none
pub var picked_out = List<RopeId>()

pub live is_drawing = @stroke is not none and @tool != :tug

pub live tug = if @tool == :tug and @stroke is some(Stroke { grip: some(grip), tip, .. }) {
  some(Tug { grip, goal: tip })
} else {
  none
}

pub live drawn: List<Point>? = @stroke.map(it => it.trail + [it.tip])

pub live intent: Intent? =
  @stroke.map(it => intent_of(workshop.bridge, @tool, it.trail + [it.tip], it.reach))

pub fn choose(chosen: Tool) {
  cancel()
  @tool = chosen
}

pub fn is_held_by(pointer: Int) -> Bool { @stroke?.pointer == pointer }

// A second finger is ignored.
pub fn begin(pointer: Int, tip: Point, reach: F64) {
  if @stroke is not none and not is_held_by(pointer) { return }
  cancel()
  grip = tying.touched(workshop.design, workshop.courses, tip, 2.0 * reach)
  @stroke = Stroke { pointer, reach, trail: [tip], tip, grip }
}

pub fn move(pointer: Int, tip: Point) {
  if @stroke is none { hover(tip) }
  if edit @stroke is some(stroke) and stroke.pointer == pointer {
    stroke.tip = tip
    if stroke.trail[stroke.trail.size - 1].distance_to(tip) >= stride { stroke.trail.push(tip) }
  }
}

fn hover(point: Point) {
  @pointed_at =
    tying.touched(workshop.design, workshop.courses, point, 0.35).map(knot => (knot.rope, point))
}

pub fn leave() { @pointed_at = none }

pub fn pick_out(ropes: [RopeId]) { @picked_out = ropes }

pub fn lift(pointer: Int) {
  if not is_held_by(pointer) { return }
  (some(points), some(meant)) = (copy @drawn, copy @intent) else return
  @stroke = none
  match meant {
    :cliff => draw_cliff(points)
    :weave(style, _) => workshop.change(bridge => bridge.weave(style, Course.through(points)))
    :tug => {}
    :untie(ropes) => workshop.change(bridge => bridge.untie(ropes))
    :adjust(adjustment) => workshop.adjust(adjustment)
    :rope(draft) => {
      workshop.hang(draft)
      linger(points)
    }
  }
}

// Once the second cliff is there, a rope is what comes next.
fn draw_cliff(points: [Point]) {
  had_both = workshop.design.cliffs().size == 2
  workshop.change(bridge => bridge.draw_cliff(Course.through(points)))
  if not had_both and workshop.design.cliffs().size == 2 { @tool = :rope }
}

action linger(points: List<Point>) {
  restart if running

  @afterimage = points
  await sleep(2500ms)
  @afterimage = none
}

// Whatever was pointed at may be about to go, so that's forgotten too.
pub fn cancel() {
  @stroke = none
  @pointed_at = none
  @picked_out = []
}

pub fn lose(pointer: Int) {
  if is_held_by(pointer) { cancel() }
}
