import test_tabs { BrowserTab, becomes_true, css, wait }
import ../helpers {
  cords, dots_of, draw, draw_and_settle, drawn_rope, expect_lengths, expect_load, expect_upper_ends,
  open_cables, open_ropes, progress, scribble, strands,
}
import ../shapes { deep, shallow, zigzag }

with test_tabs

test "the walkway tool lays a floor, and scribbling twice doesn't lay two" {
  set_time_limit(2m)
  tab = open_cables()
  tab.click("Walkway")
  for _ in 0..2 {
    draw(tab, scribble)
    wait(500ms)
    expect tab.count(css(".floor")) == 1 and tab.count(css(".matting")) == 1
  }
}

test "the floor lies on the lower cable where it was scribbled, and each cord is knotted to both" {
  set_time_limit(2m)
  tab = open_cables()
  tab.click("Walkway")
  draw(tab, scribble)
  wait(500ms)
  (upper, lower) = (drawn_rope(tab, 0), drawn_rope(tab, 1))
  sticks = dots_of(tab, ".floor .bark")
  expect sticks.all(stick => lower.distance_to(stick) < 0.03)
  expect sticks[0].x.is_near(11.0, 0.3) and sticks[sticks.size - 1].x.is_near(21.0, 0.3)

  knots = dots_of(tab, ".hitch")
  expect knots.count(knot => lower.distance_to(knot) < 0.01) == 21
  expect knots.count(knot => upper.distance_to(knot) < 0.01) == 21
}

test "a walkway over a deep rope is woven where it's scribbled" {
  set_time_limit(2m)
  tab = open_ropes([shallow, deep], tool: "Walkway")
  draw_and_settle(tab, zigzag(10.0, 15.0, 8.0, 10.0))
  lengths = cords(tab).values()
  expect lengths.size == 14
  expect_lengths([lengths[0], lengths[13]], [506, 818], 10)
  expect_upper_ends(tab, 10.0, 15.0)
}

const handrail = [(7.9, 4.6), (16.0, 8.6), (24.1, 4.6)]
const footrope = [(8.0, 6.0), (16.0, 10.0), (24.0, 6.0)]
const whole_way = [(8.0, 5.3), (12.0, 7.9), (16.0, 8.8), (20.0, 7.9), (24.0, 5.3)]

// Gives the lengths of its cords.
fn expect_light_handrail(tab: BrowserTab) -> List<Int> {
  expect_load(tab, 0, 35)
  expect_load(tab, 1, 134)
  expect strands(tab)[..2] == ["2", "6"] and cords(tab).size == 37
  cords(tab).values()
}

test "a walkway has the same loads and strands, wherever the pen is lifted" {
  set_time_limit(4m)
  tab = open_ropes([handrail, footrope], tool: "Walkway")
  draw_and_settle(tab, whole_way)
  from_one_stroke = expect_light_handrail(tab)

  tab.click("Undo")
  (left, right) = (whole_way[..3], whole_way[2..])
  [first, second] = each([left, right], [right, left])

  // Half a walkway is enough to bring the villager out, and the ropes only settle once they're off.
  draw(tab, first)
  expect becomes_true(40s, () => progress(tab) == "It held, and the villager is safely across.")
  draw_and_settle(tab, second)
  expect_lengths(expect_light_handrail(tab), from_one_stroke, 1)
}
