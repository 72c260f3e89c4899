import test_tabs { BrowserTab, css, wait }
import ../helpers { begin_stroke, captions, cells, draw, draw_and_settle, drawn_rope, open_gorge }
import ../shapes { vee }

with test_tabs

test "a drawn line shows its length, and then settles into a catenary of that length" {
  set_time_limit(2m)
  tab = open_gorge()
  begin_stroke(tab, vee)
  expect captions(tab) == ["20.0 m"] and tab.count(css(".grip")) == 2
  tab.pointer_up()
  for _ in 0..10 {
    wait(500ms)
    expect drawn_rope(tab, 0).length().is_near(20.0, 0.08)
  }

  // A catenary that's 20 long over a span of 16 sags by 5.31.
  expect drawn_rope(tab, 0).point_at(10.0).distance_to(Point { x: 16.0, y: 11.31 }) < 0.08
}

test "a rope hangs from another, and its knot stays at the same place along it" {
  set_time_limit(2m)
  tab = open_gorge()
  draw(tab, vee)
  wait(5s)
  touched = drawn_rope(tab, 0).point_at(6.0)
  draw(tab, [(touched.x, touched.y), (touched.x + 6.0, 4.0)])
  for _ in 0..8 {
    wait(400ms)
    expect drawn_rope(tab, 0).point_at(6.0).distance_to(drawn_rope(tab, 1).point_at(0.0)) < 0.06
  }

  expect drawn_rope(tab, 0).point_at(6.0).y > touched.y + 0.2
  expect tab.count(css(".knot")) == 3 and tab.count(css(".fray")) == 1
}

test "a rope that touches nothing falls into the river" {
  set_time_limit(2m)
  tab = open_gorge()
  begin_stroke(tab, [(12.0, 3.0), (20.0, 3.0)])
  expect tab.count(css(".grip")) == 0
  tab.pointer_up()
  wait(1s)
  expect tab.count(css(".falling")) == 1 and tab.count(css(".hanging")) == 0

  // It has dropped 4.9 m, give or take a frame.
  drop =
    tab.attribute(css(".falling"), "transform")?.strip_prefix("translate(0 ")?.strip_suffix(")")
  expect drop?.to_float()?.is_near(4.9, 0.5) == true
  expect tab.is_visible("Neither end touched a cliff or a rope, so that one fell.")
  wait(2s)
  expect tab.count(css(".falling")) == 0
}

test "a rope falls when its cliff is drawn away from under it" {
  set_time_limit(2m)
  tab = open_gorge()
  draw(tab, [(7.5, 7.0), (12.0, 7.0)])
  tab.click("Cliff")
  draw(tab, [(4.0, 6.0), (4.0, 18.5)])
  expect tab.count(css(".falling")) == 1 and tab.count(css(".hanging")) == 0
}

fn center_of(tab: BrowserTab, circle: Str) -> Point {
  [some(x), some(y)] = ["cx", "cy"].map(name => tab.attribute(css(circle), name)?.to_float())
    else panic("there's no such circle")
  Point { x, y }
}

test "a peg and a knot are drawn where they hold, while the ropes swing" {
  set_time_limit(2m)
  tab = open_gorge()
  draw(tab, [(7.5, 8.0), (13.5, 8.0)])
  draw(tab, [(11.5, 11.0), (11.5, 8.0)])
  for _ in 0..3 {
    wait(200ms)
    (host, guest) = (drawn_rope(tab, 0), drawn_rope(tab, 1))
    for point in [
      host.point_at(0.0),
      center_of(tab, ".peg"),
      center_of(tab, ".knot[data-rope='0']"),
    ] {
      expect point.distance_to(Point { x: 7.5, y: 8.0 }) < 0.05
    }

    for point in [guest.point_at(9.0), center_of(tab, ".knot[data-rope='1']")] {
      expect point.distance_to(host.point_at(4.0)) < 0.06
    }
  }
}

test "a rope that's folded double is still drawn at its whole length" {
  set_time_limit(2m)
  tab = open_gorge()

  // It has three pieces, and the middle one hangs slack at the bottom of the fold.
  draw(tab, [(7.0, 10.0), (7.0, 10.74), (7.0, 10.0)])
  wait(2s)
  expect drawn_rope(tab, 0).length().is_near(1.48, 0.06)
}

test "the ropes hold still while a stroke is drawn, and then go on" {
  set_time_limit(2m)
  tab = open_gorge()
  draw(tab, [(7.5, 8.0), (13.5, 8.0)])
  wait(200ms)
  begin_stroke(tab, [(20.0, 3.0), (21.0, 3.0)])
  held = drawn_rope(tab, 0)
  wait(1s)
  expect drawn_rope(tab, 0) == held
  tab.press("escape")
  wait(1s)
  expect drawn_rope(tab, 0).point_at(6.0).y > held.point_at(6.0).y + 2.0
}

test "an end that's up to 2 m above a cliff gets a post, and one that's higher is left frayed" {
  set_time_limit(2m)
  (height, posts, frayed, row) =
    each((4.1, 2, 0, "Rope 1, 19.6 m, 92 kg, 4"), (3.9, 1, 1, "Rope 1, 19.7 m, 20 kg, 1"))

  tab = open_gorge()
  draw_and_settle(tab, [(7.0, 4.1), (16.0, 8.0), (25.0, height)])
  expect tab.count(css(".post")) == posts and tab.count(css(".fray")) == frayed
  expect cells(tab).join(", ") == row
}
