import test_tabs { css, open_tab }
import ./helpers { corners_of, draw }
import ./rules/point { Point }

with test_tabs

test "a line becomes a cliff, and another on the same side replaces it" {
  tab = open_tab("/")
  draw(tab, [(2.0, 6.0), (8.0, 6.0), (7.0, 15.0)])
  expect corners_of(tab, ".rock-edge")[0].distance_to(Point { x: 8.0, y: 6.0 }) < 0.15
  draw(tab, [(2.0, 9.0), (5.0, 9.0), (5.0, 15.0)])
  expect corners_of(tab, ".rock-edge")[0].distance_to(Point { x: 5.0, y: 9.0 }) < 0.15
  draw(tab, [(30.0, 6.0), (24.0, 6.0)])
  expect tab.count(css(".cliff")) == 2
}

test "a tap makes no cliff, and the page says why" {
  tab = open_tab("/")
  draw(tab, [(5.0, 5.0)])
  expect tab.count(css(".cliff")) == 0 and tab.is_visible("Drag a longer line to draw a cliff.")
}
