// Steps and readings that the page tests share. Positions are in the scene's meters.
import json
import test_tabs { BrowserTab, css, open_tab, wait }
import ./rules/course { Course }
import ./rules/design { Design }
import ./rules/point { Point }

pub const scene = css(".scene")

// Moves the pointer through these corners, in straight lines.
pub fn trace_through(tab: BrowserTab, corners: [(F64, F64)]) {
  for (x, y) in corners { tab.point_at(scene, x, y) }
}

pub fn begin_stroke(tab: BrowserTab, corners: [(F64, F64)]) {
  trace_through(tab, corners[..1])
  tab.pointer_down()
  trace_through(tab, corners[1..])
}

pub fn draw(tab: BrowserTab, corners: [(F64, F64)]) {
  begin_stroke(tab, corners)
  tab.pointer_up()
}

pub fn draw_and_settle(tab: BrowserTab, corners: [(F64, F64)]) {
  draw(tab, corners)
  wait(6s)
}

// Chooses from the Examples menu.
pub fn choose(tab: BrowserTab, item: Str) {
  tab.click("Examples")
  tab.click(item)
}

// The corners of a path that's drawn with only M and L.
pub fn corners_of(tab: BrowserTab, selector: Str) -> List<Point> {
  path = tab.attribute(css(selector), "d") else panic("there's no such path")
  path[1..].split('L').list().map(point_from)
}

// The points of a path that's a row of dots.
pub fn dots_of(tab: BrowserTab, selector: Str) -> List<Point> {
  path = tab.attribute(css(selector), "d") else panic("there's no such path")
  path[1..].replace("h0", "").split('M').list().map(point_from)
}

fn point_from(pair: Str) -> Point {
  (x, y) = pair.cut(' ')
  Point { x: x.to_float() else panic("no x"), y: y?.to_float() else panic("no y") }
}

pub fn open_blank() -> BrowserTab {
  tab = open_tab("/")
  tab.set_frame_rate(20)
  tab.click("Draw your own")
  tab
}

// Two square cliffs, whose lips are at (8, 6) and (24, 6). It leaves the rope tool in hand.
pub fn draw_gorge(tab: BrowserTab) {
  draw(tab, [(2.0, 6.0), (8.0, 6.0), (8.0, 18.5)])
  draw(tab, [(30.0, 6.0), (24.0, 6.0), (24.0, 18.5)])
}

pub fn open_gorge() -> BrowserTab {
  tab = open_blank()
  draw_gorge(tab)
  tab
}

// Draws these ropes in the gorge, lets each settle, and picks up a tool.
pub fn open_ropes(ropes: [[(F64, F64)]], tool: Str = "Rope") -> BrowserTab {
  tab = open_gorge()
  for corners in ropes { draw_and_settle(tab, corners) }
  tab.click(tool)
  tab
}

// A rope's line, measured from the picture.
pub fn drawn_rope(tab: BrowserTab, id: Int) -> Course {
  Course.through(corners_of(tab, ".hanging[data-rope='{id}'] .fiber"))
}

// A gorge with two settled cables: 0 is a handrail between posts, and 1 runs from lip to lip.
pub fn open_cables() -> BrowserTab {
  tab = open_gorge()
  draw(tab, [(7.8, 4.6), (16.0, 6.6), (24.2, 4.6)])
  draw(tab, [(8.0, 6.0), (16.0, 8.0), (24.0, 6.0)])
  wait(3s)
  tab
}

// A zigzag in the gap between those two, from x = 11 to x = 21.
pub const scribble = List.filled_by(21, i => {
  x = 11.0 + F64(i) / 2.0
  (x, 7.03 - 0.027 * (x - 16.0).powi(2) + if i % 2 == 0 { 0.55 } else { -0.55 })
})

pub fn traveler_at(tab: BrowserTab, figure: Str) -> Point {
  transform = tab.attribute(css(".traveler[data-figure='{figure}']"), "transform")
    else panic("nobody's there")
  point_from(transform.strip_prefix("translate(")?.cut(')').0 else "")
}

pub fn progress(tab: BrowserTab) -> Text { tab.texts(css(".progress")).join("") }

pub fn captions(tab: BrowserTab) -> List<Text> { tab.texts(css(".scene > .caption")) }

// The whole table, row by row, and then its first and last columns.
pub fn cells(tab: BrowserTab) -> List<Text> { tab.texts(css(".ledger td")) }
pub fn parts(tab: BrowserTab) -> List<Text> { tab.texts(css(".ledger td:first-child")) }
pub fn strands(tab: BrowserTab) -> List<Text> { tab.texts(css(".ledger td:last-child")) }

// The text that's saved stands for a drawing, so two that are equal are alike to the last digit.
pub fn saved(tab: BrowserTab) -> Text {
  tab.stored(:local, "design") else panic("nothing was saved")
}

pub fn saved_design(tab: BrowserTab) -> Design { json.decode<Design>(saved(tab)) }

// The lengths of the drawing's cords, by their ids.
pub fn cords(tab: BrowserTab) -> Map<Int, Int> {
  cords = saved_design(tab).rigging.ropes.filter((_, rope) => rope.weft is not none)
  Map.of(cords.keys(), id => (id, Int(cords[id].length)))
}

pub fn expect_lengths(found: [Int], lengths: [Int], within: Int) {
  expect found.size == lengths.size
  for i, length in found { expect (length - lengths[i]).abs() <= within }
}

pub fn expect_upper_ends(tab: BrowserTab, left: F64, right: F64) {
  heads = cords(tab).keys().map(id => drawn_rope(tab, id)).map(it => it.point_at(it.length()).x)
  expect heads[0].is_near(left, 0.25) and heads[heads.size - 1].is_near(right, 0.25)
}

// Loads are given to within 3 kg or 3%, whichever is more.
pub fn expect_load(tab: BrowserTab, row: Int, kilograms: Int) {
  shown = tab.texts(css(".ledger td:nth-child(3)"))[row].strip_suffix(" kg")?.to_int()
  expect shown is some(load) and (load - kilograms).abs() <= max(3, kilograms * 3 / 100)
}
