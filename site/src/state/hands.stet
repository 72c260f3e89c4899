// Works the pen from a mouse, a finger or the keyboard.
import ../rules/point { Point, scene_height, scene_width }
import ./pen

// An end touches what's within this many meters, or this many pixels on a small screen.
const least_reach = 0.5
const reach_in_pixels = 16.0
const most_reach = 1.2

// No real pointer has this id.
const keyboard = -1

// Where the keyboard's pen is. It's only shown while the keyboard is in use.
pub var cursor = Point { x: scene_width / 4.0, y: 6.0 }
pub var shows_cursor = false

fn inside_scene(point: Point) -> Point {
  Point { x: point.x.clamp(0.0, scene_width), y: point.y.clamp(0.0, scene_height) }
}

fn point_of(event: PointerEvent) -> Point {
  inside_scene(Point { x: event.x, y: event.y } * (scene_width / event.width))
}

pub fn press(event: PointerEvent) {
  if event.button != 0 { return }
  put_cursor_away()
  pen.begin(
    event.id,
    point_of(event),
    (reach_in_pixels * scene_width / event.width).clamp(least_reach, most_reach),
  )
}

pub fn move(event: PointerEvent) { pen.move(event.id, point_of(event)) }

pub fn lift(event: PointerEvent) {
  move(event)
  pen.lift(event.id)
}

// The arrows move the pen, further with Shift, and Space or Enter puts it down or lifts it.
pub fn press_key(event: KeyEvent) {
  if event.ctrl or event.meta or event.alt { return }
  if heading_of(event.key) is some(heading) {
    @cursor = inside_scene(@cursor + heading * if event.shift { 2.0 } else { 0.5 })
    pen.move(keyboard, @cursor)
  } else if event.key is not " " | "Enter" {
    return
  } else if not event.repeat {
    if pen.is_held_by(keyboard) {
      pen.lift(keyboard)
    } else {
      pen.begin(keyboard, @cursor, least_reach)
    }
  }

  @shows_cursor = true
  event.prevent_default()
}

table heading_of(key: Str) -> Point? {
  "ArrowLeft"  => Point { x: -1.0 }
  "ArrowRight" => Point { x: 1.0 }
  "ArrowUp"    => Point { y: -1.0 }
  "ArrowDown"  => Point { y: 1.0 }
  else         => none
}

pub fn put_cursor_away() {
  @shows_cursor = false
  pen.lose(keyboard)
}

// A pointer that's lifted in another window is never reported.
task cancel_on_blur {
  loop {
    await Window.wait_for(["blur"])
    pen.cancel()
  }
}
