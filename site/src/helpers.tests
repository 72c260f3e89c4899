// Steps and readings that the page tests share. Positions are in the scene's meters.
import test_tabs { BrowserTab, css }
import ./rules/point { Point }

pub const scene = css(".scene")

// Moves the pointer through these corners, in straight lines.
pub fn trace_through(tab: BrowserTab, corners: [(F64, F64)]) {
  for (x, y) in corners { tab.point_at(scene, x, y) }
}

pub fn begin_stroke(tab: BrowserTab, corners: [(F64, F64)]) {
  trace_through(tab, corners[..1])
  tab.pointer_down()
  trace_through(tab, corners[1..])
}

pub fn draw(tab: BrowserTab, corners: [(F64, F64)]) {
  begin_stroke(tab, corners)
  tab.pointer_up()
}

// The corners of a path that's drawn with only M and L.
pub fn corners_of(tab: BrowserTab, selector: Str) -> List<Point> {
  path = tab.attribute(css(selector), "d") else panic("there's no such path")
  path[1..].split('L').list().map(pair => {
    (x, y) = pair.cut(' ')
    Point { x: x.to_float() else panic("no x"), y: y?.to_float() else panic("no y") }
  })
}
