// The chosen tool, and the stroke that's being drawn with it.
import ../rules/course { Course }
import ../rules/point { Point, scene_height, scene_width }
import ./tool { Tool }
import ./workshop

// A stroke only gains a point after this many meters, so a trembling hand adds no length.
const stride = 0.25

// `tip` is where the pointer is now, which may be short of a stride from the trail.
data Stroke { pointer: Int, trail: List<Point>, tip: Point }

pub var tool = Tool.cliff
var stroke: Stroke? = none

pub live drawn: List<Point>? = @stroke.map(it => it.trail + [it.tip])

pub fn choose(chosen: Tool) {
  cancel()
  @tool = chosen
}

fn point_of(event: PointerEvent) -> Point {
  scale = scene_width / event.width
  Point {
    x: (event.x * scale).clamp(0.0, scene_width),
    y: (event.y * scale).clamp(0.0, scene_height),
  }
}

// A second finger or another button is ignored.
pub fn press(event: PointerEvent) {
  if event.button != 0 or @stroke is not none { return }
  @stroke = Stroke { pointer: event.id, trail: [point_of(event)], tip: point_of(event) }
}

pub fn move(event: PointerEvent) {
  if edit @stroke is some(stroke) and stroke.pointer == event.id {
    stroke.tip = point_of(event)
    if stroke.trail[stroke.trail.size - 1].distance_to(stroke.tip) >= stride {
      stroke.trail.push(stroke.tip)
    }
  }
}

pub fn lift(event: PointerEvent) {
  if @stroke?.pointer != event.id { return }
  move(event)
  points = copy @drawn else return
  @stroke = none
  match @tool {
    :cliff => workshop.change(bridge => bridge.draw_cliff(Course.through(points)))
  }
}

pub fn cancel() { @stroke = none }
