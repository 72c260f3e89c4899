import test_tabs { BrowserTab, css }
import ../helpers { drawn_rope, open_gorge, scene }

with test_tabs

fn press_keys(tab: BrowserTab, key: Str, times: Int) {
  for _ in 0..times { tab.press(key) }
}

test "a rope can be drawn with the keyboard" {
  set_time_limit(2m)
  tab = open_gorge()
  tab.focus(scene)
  tab.press("space")
  tab.press("down")
  press_keys(tab, "shift+right", 8)
  tab.press("up")
  tab.press("enter")
  expect drawn_rope(tab, 0).length().is_near(17.0, 0.08) and tab.count(css(".peg")) == 2
}

test "leaving the scene drops the keyboard's stroke" {
  set_time_limit(2m)
  tab = open_gorge()
  tab.focus(scene)
  tab.press("space")
  press_keys(tab, "shift+right", 2)
  expect tab.count(css(".pencil")) == 1 and tab.count(css(".cursor")) == 1
  tab.press("tab")
  expect tab.count(css(".pencil")) == 0
    and tab.count(css(".cursor")) == 0
    and tab.count(css(".cord")) == 0
}
