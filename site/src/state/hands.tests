import test_tabs { BrowserTab, becomes_true, css, wait }
import ../helpers {
  begin_stroke, cells, draw, draw_and_settle, drawn_rope, open_gorge, progress, scene,
}
import ../shapes { vee }

with test_tabs

fn press_keys(tab: BrowserTab, key: Str, times: Int) {
  for _ in 0..times { tab.press(key) }
}

test "a rope can be drawn with the keyboard" {
  set_time_limit(2m)
  tab = open_gorge()
  tab.focus(scene)
  tab.press("space")
  tab.press("down")
  press_keys(tab, "shift+right", 8)
  tab.press("up")
  tab.press("enter")
  expect drawn_rope(tab, 0).length().is_near(17.0, 0.08) and tab.count(css(".peg")) == 2
}

test "leaving the scene drops the keyboard's stroke" {
  set_time_limit(2m)
  tab = open_gorge()
  tab.focus(scene)
  tab.press("space")
  press_keys(tab, "shift+right", 2)
  expect tab.count(css(".pencil")) == 1 and tab.count(css(".cursor")) == 1
  tab.press("tab")
  expect tab.count(css(".pencil")) == 0
    and tab.count(css(".cursor")) == 0
    and tab.count(css(".cord")) == 0
}

test "going to another tab drops a stroke that's under way" {
  set_time_limit(2m)
  tab = open_gorge()
  begin_stroke(tab, vee)
  expect tab.count(css(".pencil")) == 1
  tab.hide()
  tab.show()
  tab.pointer_up()
  expect tab.count(css(".pencil")) == 0 and tab.count(css(".cord")) == 0
}

fn expect_anchored_at(tab: BrowserTab, x: F64, y: F64) {
  wait(6s)
  rope = drawn_rope(tab, 0)
  expect rope.point_at(rope.length()).distance_to(Point { x, y }) < 0.02
}

test "an end that's let go past either side of the picture is anchored on that edge" {
  set_time_limit(3m)
  (start, past, edge) = each((8.0, 33.0, 32.0), (24.0, -0.3, 0.0))
  tab = open_gorge()
  draw(tab, [(start, 8.0), (16.0, 11.0), (past, 8.0)])
  expect_anchored_at(tab, edge, 8.0)
  expect cells(tab) == ["Rope 1", "24.8 m", "144 kg", "6"]
  tab.press("s")
  expect becomes_true(40s, () => progress(tab) == "It held, and the villager is safely across.")
}

type Hand = mouse | finger | keys | adjust

test "a rope hangs from the right edge, whatever takes its end there" {
  set_time_limit(3m)
  hand = each(Hand.mouse, Hand.finger, Hand.keys, Hand.adjust)
  tab = open_gorge()
  match hand {
    :mouse => draw(tab, [(20.0, 8.0), (33.0, 8.0)])
    :finger => {
      tab.finger_down(scene, 20.0, 8.0)
      tab.finger_move(scene, 33.0, 8.0)
      tab.finger_up()
    }
    :keys => {
      tab.focus(scene)
      tab.press("shift+down")
      press_keys(tab, "shift+right", 6)
      tab.press("space")
      press_keys(tab, "shift+right", 7)
      tab.press("space")
    }
    :adjust => {
      draw_and_settle(tab, [(20.0, 8.0), (31.0, 8.0)])
      tab.click("Adjust")
      draw(tab, [(31.0, 8.0), (33.0, 8.0)])
    }
  }

  expect tab.count(css(".hanging")) == 1
  expect cells(tab)[1] == if hand == :adjust { "11.0 m" } else { "12.0 m" }
  expect_anchored_at(tab, 32.0, 8.0)
}

test "ends that are a meter short of the cliffs only reach them on a small screen" {
  set_time_limit(2m)
  short = [(9.0, 6.0), (16.0, 10.0), (23.0, 6.0)]
  tab = open_gorge()
  tab.resize(1280, 800)
  draw(tab, short)
  expect tab.count(css(".falling")) == 1 and tab.count(css(".hanging")) == 0
  expect tab.is_visible("Neither end touched a cliff or a rope, so that one fell.")

  tab.resize(360, 740)
  draw_and_settle(tab, short)
  expect tab.count(css(".peg")) == 2 and cells(tab)[3] == "4"
}
