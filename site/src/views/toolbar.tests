import test_tabs { css, wait }
import ../helpers { begin_stroke, draw, drawn_rope, open_cables, open_gorge, scene, scribble }
import ../shapes { vee }

with test_tabs

test "untying a rope drops it, with all that hung from it alone" {
  set_time_limit(2m)
  tab = open_gorge()
  draw(tab, vee)
  wait(4s)
  draw(tab, [(16.0, 11.3), (16.0, 14.0)])
  draw(tab, [(7.5, 15.0), (7.5, 16.5)])
  tab.click("Untie")
  begin_stroke(tab, [(11.0, 7.0), (11.0, 12.0)])
  expect tab.count(css(".doomed")) == 1
  tab.pointer_up()
  expect tab.count(css(".falling")) == 2 and tab.count(css(".hanging")) == 1
}

test "a swipe unties a rope that it brushes without crossing" {
  set_time_limit(2m)
  tab = open_gorge()
  draw(tab, vee)
  wait(10s)
  tab.click("Untie")
  draw(tab, [(15.4, 11.45), (16.6, 11.45)])
  expect tab.count(css(".falling")) == 1 and tab.count(css(".hanging")) == 0
}

test "a tap on one tie unties the whole row, and a tap on nothing says what to do" {
  set_time_limit(2m)
  tab = open_cables()
  draw(tab, scribble)
  tab.click("Untie")
  draw(tab, [(16.0, 2.0)])
  expect tab.is_visible("Tap a rope, or swipe across some, to untie them.")
  draw(tab, [(16.0, 7.0)])
  expect tab.count(css(".falling")) == 9 and tab.count(css(".hanging")) == 2
}

test "undo and redo step through the changes, and skip the strokes that were refused" {
  set_time_limit(2m)
  tab = open_gorge()
  draw(tab, vee)
  draw(tab, [(12.0, 3.0), (20.0, 3.0)])
  expect tab.is_disabled("Redo")
  tab.click("Undo")
  expect tab.count(css(".cord")) == 0 and tab.count(css(".cliff")) == 2
  tab.press("ctrl+shift+z")
  expect drawn_rope(tab, 0).length().is_near(20.0, 0.08)
  for _ in 0..3 { tab.press("ctrl+z") }
  expect tab.count(css(".cliff")) == 0
  for _ in 0..2 { tab.press("ctrl+z") }
  expect tab.is_disabled("Undo")
}

test "Escape, Undo or another tool drops a stroke that's under way" {
  set_time_limit(2m)
  key = each("escape", "ctrl+z", "3")
  tab = open_gorge()
  begin_stroke(tab, vee)
  expect tab.count(css(".pencil")) == 1
  tab.press(key)
  tab.pointer_up()
  expect tab.count(css(".pencil")) == 0 and tab.count(css(".cord")) == 0
}

test "a second finger doesn't disturb a stroke, and a canceled touch makes nothing" {
  set_time_limit(2m)
  tab = open_gorge()
  tab.finger_down(scene, 8.0, 6.0)
  tab.finger_move(scene, 16.0, 12.0)
  tab.finger_down(scene, 3.0, 3.0, finger: 2)
  tab.finger_move(scene, 5.0, 3.0, finger: 2)
  tab.finger_up(finger: 2)
  tab.finger_move(scene, 24.0, 6.0)
  tab.finger_up()
  expect drawn_rope(tab, 0).length().is_near(20.0, 0.08)

  tab.finger_down(scene, 8.0, 9.0)
  tab.finger_move(scene, 16.0, 15.0)
  tab.cancel_touch()
  expect tab.count(css(".cord")) == 1 and tab.count(css(".scene > .caption")) == 0
}

test "a tug pulls a sleeping rope aside without stretching it, and it swings back" {
  set_time_limit(2m)
  tab = open_gorge()
  draw(tab, vee)
  wait(10s)
  tab.click("Tug")
  begin_stroke(tab, [(16.0, 11.3), (16.0, 2.0)])
  wait(6s)
  expect drawn_rope(tab, 0).point_at(10.0).y < 3.0
    and drawn_rope(tab, 0).length().is_near(20.0, 0.08)
  tab.pointer_up()
  wait(6s)
  expect drawn_rope(tab, 0).point_at(10.0).y.is_near(11.31, 0.08) and tab.count(css(".cord")) == 1
}
