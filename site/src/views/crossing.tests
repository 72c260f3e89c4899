import json
import test_tabs { BrowserTab, becomes_true, css, open_tab, wait }
import ../bridge/helpers as bridges { overtaut }
import ../helpers {
  cells, choose, draw, draw_and_settle, drawn_rope, open_cables, open_gorge, progress, scene,
  scribble, traveler_at,
}
import ../rules/design { Design }
import ../rules/point { Point }
import ../shapes { vee }

with test_tabs

fn width_of_rope(tab: BrowserTab) -> F64 {
  tab.attribute(css(".hanging .fiber"), "stroke-width")?.to_float() else panic("no width")
}

test "a rope is thickened for whoever is to cross it" {
  set_time_limit(2m)
  tab = open_gorge()
  expect tab.is_disabled("Send across")
  draw(tab, vee)
  expect width_of_rope(tab) == 0.075 and tab.is_disabled("Send across")

  // That's three strands for the villager, and five for the porter.
  wait(5s)
  expect width_of_rope(tab).is_near(0.075 * 3.0.sqrt(), 1e-6) and tab.is_enabled("Send across")
  tab.click("Porter")
  wait(5s)
  expect width_of_rope(tab).is_near(0.075 * 5.0.sqrt(), 1e-6)
  expect progress(tab) == "There's no walkway, but the porter is willing to try the bare rope."
}

test "the villager walks on the rope, and pulls it into a V" {
  set_time_limit(2m)
  tab = open_gorge()
  draw(tab, vee)
  wait(5s)
  tab.click("Send across")
  expect becomes_true(10s, () => traveler_at(tab, "villager").x > 15.9)

  // The rope rests 5.3 m down, and can't go below 6.
  feet = traveler_at(tab, "villager") + Point { y: 0.2 }
  expect 11.85 < feet.y <= 12.02 and drawn_rope(tab, 0).distance_to(feet) < 0.02
  expect drawn_rope(tab, 0).length().is_near(20.0, 0.08)
  expect tab.attribute(css(".hanging .fiber"), "stroke") != "hsl(42 80% 66%)"

  wait(9s)
  expect progress(tab) == "It held, and the villager is safely across."
  expect traveler_at(tab, "villager").x > 27.0
  expect tab.attribute(css(".hanging .fiber"), "stroke") == "hsl(42 80% 66%)"
}

test "a walkway sends the party across by itself, and a change calls it back" {
  set_time_limit(2m)
  tab = open_cables()
  tab.click("With a llama")
  tab.click("Walkway")
  draw(tab, scribble)
  expect becomes_true(12s, () => traveler_at(tab, "llama").x > 9.0)
  expect progress(tab) == "There goes the herder. Ropes redden as they take the weight."
  expect traveler_at(tab, "villager").distance_to(traveler_at(tab, "llama")).is_near(2.0, 0.05)

  tab.click("Rope")
  draw(tab, [(7.5, 12.0), (11.0, 12.0)])
  expect progress(tab) == "The ropes are finding their curve…"
    and traveler_at(tab, "villager").x < 8.0
}

test "the llama waits wholly in the picture, and the herder at the top of the ladder or before it" {
  set_time_limit(2m)
  tab = open_tab("/")
  tab.click("With a llama")
  for example in ["Hanging road", "Grass bridge", "Cat's cradle"] {
    choose(tab, example)
    expect tab.bounding_box(css(".traveler[data-figure='llama']")).x > tab.bounding_box(scene).x
    expect traveler_at(tab, "villager").y.is_near(traveler_at(tab, "llama").y, 0.4)
  }
}

// A bare rope from lip to lip, and one at this height with a walkway that starts at x = `left`.
fn open_two_ways(height: F64, left: F64) -> BrowserTab {
  tab = open_gorge()
  for y in [6.0, height] { draw(tab, [(8.0, y), (16.0, y + 0.3), (24.0, y)]) }
  tab.click("Walkway")
  draw(tab, [(left, height - 0.5), (23.0, height - 0.5)])
  wait(5s)
  tab
}

test "the page says so when the party passes up a walkway" {
  set_time_limit(2m)
  tab = open_two_ways(12.0, 16.0)
  expect progress(tab)
    == "The easiest way misses the walkway, but the villager is willing to try the bare rope."
}

test "the page only says that there's no walkway when it shows none" {
  set_time_limit(3m)
  (height, left) = each((6.0, 9.0), (8.0, 20.0), (10.0, 20.0), (17.0, 9.0))
  tab = open_two_ways(height, left)
  expect progress(tab).starts_with("There's no walkway") == (tab.count(css(".floor")) == 0)
}

test "a rope that doesn't reach the other side can't be crossed" {
  set_time_limit(2m)
  tab = open_gorge()
  draw(tab, [(8.0, 6.0), (20.0, 6.0)])
  wait(5s)
  expect tab.is_disabled("Send across") and progress(tab).starts_with("There's no way across yet. ")
}

test "the page says so when the loads can't be worked out, and shows none" {
  set_time_limit(2m)
  design: Design = copy overtaut().design
  tab = open_tab("/")
  tab.set_frame_rate(20)
  tab.store(:local, "design", json.encode(design))
  expect becomes_true(10s, () => tab.is_enabled("Send across"))

  tab.click("With a llama")
  wait(5s)
  tab.press("s")
  expect progress(tab)
    == "There's no saying what these ropes would have to carry, so nobody will cross."
  expect tab.is_disabled("Send across")
  expect cells(tab) == ["Rope 1", "16.0 m", "…", "…"]
}

const too_low = "Their weight would take the ropes into the river, so nobody will cross."

fn expect_nobody_to_set_out(tab: BrowserTab) {
  tab.press("s")
  wait(3s)
  expect progress(tab) == too_low and tab.is_disabled("Send across")
  expect traveler_at(tab, "villager").x < 8.0
}

test "nobody is sent over a rope that their weight would take into the river" {
  set_time_limit(2m)
  tab = open_gorge()
  draw_and_settle(tab, [(8.0, 7.0), (16.0, 18.0), (24.0, 7.0)])
  expect drawn_rope(tab, 0).point_at(13.6).y.is_near(17.0, 0.1)
  expect cells(tab)[2..] == ["74 kg", "3"]
  expect_nobody_to_set_out(tab)
  expect width_of_rope(tab).is_near(0.075 * 3.0.sqrt(), 1e-6)

  tab.click("Undo")
  draw_and_settle(tab, [(8.0, 7.0), (16.0, 17.0), (24.0, 7.0)])
  tab.press("s")
  expect becomes_true(30s, () => progress(tab) == "It held, and the villager is safely across.")
}

test "nobody sets out over a walkway that their weight would take into the river" {
  set_time_limit(2m)
  tab = open_gorge()
  draw(tab, [(8.0, 6.5), (16.0, 16.5), (24.0, 6.5)])
  draw_and_settle(tab, [(8.0, 8.0), (16.0, 18.0), (24.0, 8.0)])
  (upper, lower) = (drawn_rope(tab, 0), drawn_rope(tab, 1))
  tab.click("Walkway")
  draw(tab, List.filled_by(25, i => {
    along = 0.8 + F64(i)
    middle = upper.point_at(along).toward(lower.point_at(along), 0.5)
    (middle.x, middle.y)
  }))

  wait(6s)
  expect tab.count(css(".floor")) == 1
  expect_nobody_to_set_out(tab)
}
