// The chosen tool, and the stroke that's being drawn with it.
import ../bridge/tying
import ../physics/net { Tug }
import ../rules/course { Course }
import ../rules/point { Point, scene_height, scene_width }
import ../rules/rope { Knot, RopeId }
import ./intent { Intent, intent_of }
import ./tool { Tool }
import ./workshop

// A stroke only gains a point after this many meters, so a trembling hand adds no length.
const stride = 0.25

// `tip` is where the pointer is now, which may be short of a stride from the trail. `grip` is the
// place on a rope where the stroke began, if it began on one.
data Stroke { pointer: Int, trail: List<Point>, tip: Point, grip: Knot? }

pub var tool = if workshop.design.cliffs().size < 2 { Tool.cliff } else { Tool.rope }
var stroke: Stroke? = none

// How near, in meters, an end has to be to touch something. It's further on a small screen.
var reach = 0.5

// The latest rope as it was drawn, which lingers for a moment to show how far the rope has moved.
pub var afterimage: List<Point>? = none

// The rope that the pointer is resting on, and the ropes whose row it's on in the table.
pub var pointed_at: (RopeId, Point)? = none
pub var picked_out = List<RopeId>()

pub live is_drawing = @stroke is not none and @tool != :tug

pub live tug = if @tool == :tug and @stroke is some(Stroke { grip: some(grip), tip, .. }) {
  some(Tug { grip, goal: tip })
} else {
  none
}

pub live drawn: List<Point>? = @stroke.map(it => it.trail + [it.tip])
pub live intent: Intent? = @drawn.map(points => intent_of(workshop.bridge, @tool, points, @reach))

pub fn choose(chosen: Tool) {
  cancel()
  @tool = chosen
}

fn point_of(event: PointerEvent) -> Point {
  scale = scene_width / event.width
  Point {
    x: (event.x * scale).clamp(0.0, scene_width),
    y: (event.y * scale).clamp(0.0, scene_height),
  }
}

// A second finger or another button is ignored.
pub fn press(event: PointerEvent) {
  if event.button != 0 or (@stroke is some(stroke) and stroke.pointer != event.id) { return }
  cancel()
  @reach = (16.0 * scene_width / event.width).clamp(0.5, 1.2)
  tip = point_of(event)
  grip = tying.touched(workshop.design, workshop.courses, tip, 2.0 * @reach)
  @stroke = Stroke { pointer: event.id, trail: [tip], tip, grip }
}

pub fn move(event: PointerEvent) {
  if @stroke is none { hover(point_of(event)) }
  if edit @stroke is some(stroke) and stroke.pointer == event.id {
    stroke.tip = point_of(event)
    if stroke.trail[stroke.trail.size - 1].distance_to(stroke.tip) >= stride {
      stroke.trail.push(stroke.tip)
    }
  }
}

fn hover(point: Point) {
  @pointed_at =
    tying.touched(workshop.design, workshop.courses, point, 0.35).map(knot => (knot.rope, point))
}

pub fn leave() { @pointed_at = none }

pub fn pick_out(ropes: [RopeId]) { @picked_out = ropes }

pub fn lift(event: PointerEvent) {
  if @stroke?.pointer != event.id { return }
  move(event)
  (some(points), some(meant)) = (copy @drawn, copy @intent) else return
  @stroke = none
  match meant {
    :cliff => draw_cliff(points)
    :weave(style, _) => workshop.change(bridge => bridge.weave(style, Course.through(points)))
    :tug => {}
    :untie(ropes) => workshop.change(bridge => bridge.untie(ropes))
    :rope(draft) => {
      workshop.hang(draft)
      linger(points)
    }
  }
}

// Once the second cliff is there, a rope is what comes next.
fn draw_cliff(points: [Point]) {
  had_both = workshop.design.cliffs().size == 2
  workshop.change(bridge => bridge.draw_cliff(Course.through(points)))
  if not had_both and workshop.design.cliffs().size == 2 { @tool = :rope }
}

action linger(points: List<Point>) {
  restart if running

  @afterimage = points
  await sleep(2500ms)
  @afterimage = none
}

// Whatever was pointed at may be about to go, so that's forgotten too.
pub fn cancel() {
  @stroke = none
  @pointed_at = none
  @picked_out = []
}

pub fn lose(event: PointerEvent) {
  if @stroke?.pointer == event.id { cancel() }
}

// A pointer that's lifted in another window is never reported.
task cancel_on_blur {
  loop {
    await Window.wait_for(["blur"])
    cancel()
  }
}
