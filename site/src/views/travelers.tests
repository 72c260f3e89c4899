import test_tabs { BrowserTab, becomes_true, css, open_tab, wait }
import ../helpers {
  cells, choose, corners_of, draw, drawn_rope, open_gorge, progress, saved, scene, traveler_at,
}
import ../shapes { vee }

with test_tabs

fn feet_of(tab: BrowserTab, figure: Str) -> Point { traveler_at(tab, figure) + Point { y: sole } }

fn faces_left(tab: BrowserTab, figure: Str) -> Bool {
  transform = tab.attribute(css(".traveler[data-figure='{figure}']"), "transform")
  transform?.ends_with("scale(-1 1)") else panic("nobody's there")
}

fn open_rope(party: Str, corners: [(F64, F64)]) -> BrowserTab {
  tab = open_gorge()
  tab.click(party)
  draw(tab, corners)
  tab
}

fn wait_for(tab: BrowserTab, news: Str) { expect becomes_true(60s, () => progress(tab) == news) }

fn send_across(tab: BrowserTab, subject: Str) {
  expect becomes_true(10s, () => tab.is_enabled("Send across"))
  tab.click("Send across")
  wait_for(tab, "It held, and the {subject} is safely across.")
}

// Every part of them is in the picture, and they stand on the turf of one cliff, which is 0 for the
// left and 1 for the right.
fn expect_in_view_on(tab: BrowserTab, cliff: Int, figures: [Str]) {
  picture = tab.bounding_box(scene)
  turf = Course.through(corners_of(tab, ".cliff:has(#rock-{cliff}) .turf"))
  for figure in figures {
    box = tab.bounding_box(css(".traveler[data-figure='{figure}']"))
    expect picture.x < box.x and box.x + box.width < picture.x + picture.width and picture.y < box.y
    expect turf.distance_to(feet_of(tab, figure)) < 0.01
  }
}

test "the villager turns round, walks back over the rope, and can be sent across again" {
  set_time_limit(3m)
  tab = open_rope("Villager", vee)
  send_across(tab, "villager")
  expect cells(tab) == ["Rope 1", "20.0 m", "71 kg", "3"] and tab.is_enabled("Send back")
  finish = feet_of(tab, "villager")
  expect finish.x > 24.0 and not faces_left(tab, "villager")

  tab.press("s")
  expect feet_of(tab, "villager").distance_to(finish) < 0.1 and faces_left(tab, "villager")
  expect progress(tab) == "Here comes the villager. Ropes redden as they take the weight."
  expect tab.is_disabled("Send back")
  expect becomes_true(10s, () => feet_of(tab, "villager").x < 16.1)
  expect feet_of(tab, "villager").distance_to(Point { x: 16.0, y: 12.0 }) < 0.2
  expect tab.attribute(css(".hanging .fiber"), "stroke") != "hsl(42 80% 66%)"

  wait_for(tab, "It held, and the villager is safely back.")
  expect_in_view_on(tab, 0, ["villager"])
  expect tab.is_enabled("Send across") and cells(tab) == ["Rope 1", "20.0 m", "71 kg", "3"]

  tab.press("s")
  expect feet_of(tab, "villager").x < 8.0 and not faces_left(tab, "villager")
  expect progress(tab) == "There goes the villager. Ropes redden as they take the weight."
  wait_for(tab, "It held, and the villager is safely across.")
  expect feet_of(tab, "villager") == finish
}

test "the porter comes back down the ladder" {
  set_time_limit(3m)
  tab = open_rope("Porter", [(8.0, 6.0), (16.0, 12.0), (24.0, 10.0)])
  send_across(tab, "porter")
  expect cells(tab) == ["Rope 1", "18.3 m", "142 kg", "6"]
  tab.click("Send back")
  for place in [Point { x: 24.9, y: 8.0 }, Point { x: 24.0, y: 10.0 }, Point { x: 8.0, y: 6.0 }] {
    expect becomes_true(15s, () => feet_of(tab, "porter").distance_to(place) < 0.15)
    expect faces_left(tab, "porter")
  }

  wait_for(tab, "It held, and the porter is safely back.")
  expect_in_view_on(tab, 0, ["porter"])
}

test "the herder leads the llama back" {
  set_time_limit(3m)
  tab = open_rope("With a llama", [(8.0, 6.0), (16.0, 10.0), (24.0, 6.0)])
  send_across(tab, "herder")
  expect cells(tab) == ["Rope 1", "17.9 m", "222 kg", "9"]
  llama = feet_of(tab, "llama")
  tab.click("Send back")
  expect feet_of(tab, "llama") == llama and faces_left(tab, "llama")

  for x in [21.0, 16.0, 9.0] {
    expect becomes_true(10s, () => feet_of(tab, "villager").x < x)
    rope = drawn_rope(tab, 0)
    gap = rope.nearest(feet_of(tab, "llama")).along - rope.nearest(feet_of(tab, "villager")).along
    expect gap.is_near(2.0, 0.03) and faces_left(tab, "villager") and faces_left(tab, "llama")
  }

  wait_for(tab, "It held, and the herder is safely back.")
  expect_in_view_on(tab, 0, ["villager", "llama"])
}

test "only the first crossing starts by itself, and walking is neither saved nor undone" {
  set_time_limit(3m)
  tab = open_tab("/")
  tab.set_frame_rate(20)
  choose(tab, "Grass bridge")
  drawing = saved(tab)
  wait_for(tab, "It held, and the villager is safely across.")
  wait(1m)
  expect_in_view_on(tab, 1, ["villager"])

  tab.press("s")
  expect becomes_true(15s, () => feet_of(tab, "villager").x < 16.0)
  tab.press("s")
  wait(1s)
  expect feet_of(tab, "villager").x.is_near(14.1, 0.3)
  wait_for(tab, "It held, and the villager is safely back.")
  wait(1m)
  expect_in_view_on(tab, 0, ["villager"])

  // The one step of Undo is the opening of the example.
  expect saved(tab) == drawing
  tab.click("Undo")
  expect tab.count(css(".ladder")) == 2 and tab.is_disabled("Undo")
}

test "with no way across, the leader waits 1.6 m back from the lip, with the llama behind" {
  set_time_limit(2m)
  tab = open_gorge()
  tab.click("With a llama")
  for (figure, x) in [("villager", 6.4), ("llama", 4.4)] {
    expect feet_of(tab, figure).distance_to(Point { x, y: 6.0 }) < 0.01
  }
}

fn expect_to_wait_on_the_left(tab: BrowserTab, figure: Str) {
  expect feet_of(tab, figure).x < 8.0 and tab.is_visible("Send across")
  wait(5s)
  expect_in_view_on(tab, 0, [figure])
  expect tab.is_enabled("Send across") and not faces_left(tab, figure)
}

test "another party, an adjustment or a reload puts them on the left cliff" {
  set_time_limit(3m)
  tab = open_rope("Villager", vee)
  send_across(tab, "villager")
  tab.click("Send back")
  expect becomes_true(10s, () => feet_of(tab, "villager").x < 20.0)
  tab.click("Porter")
  expect_to_wait_on_the_left(tab, "porter")
  expect cells(tab) == ["Rope 1", "20.0 m", "110 kg", "5"]

  send_across(tab, "porter")
  tab.click("Adjust")
  draw(tab, [(16.0, 11.3), (16.0, 13.8)])
  expect_to_wait_on_the_left(tab, "porter")
  expect cells(tab) == ["Rope 1", "21.0 m", "111 kg", "5"]

  send_across(tab, "porter")
  tab.reload()
  expect_to_wait_on_the_left(tab, "villager")
}

test "the herder and the llama finish Hanging road wholly in the picture, on each cliff's top" {
  set_time_limit(5m)
  tab = open_tab("/")
  tab.set_frame_rate(20)
  tab.click("With a llama")
  choose(tab, "Hanging road")
  wait_for(tab, "It held, and the herder is safely across.")
  expect_in_view_on(tab, 1, ["villager", "llama"])
  tab.press("s")
  wait_for(tab, "It held, and the herder is safely back.")
  expect_in_view_on(tab, 0, ["villager", "llama"])
}

test "they finish in the picture past a ladder on a narrow cliff, and a post at the very edge" {
  set_time_limit(3m)
  tab = open_gorge()
  tab.click("Cliff")
  draw(tab, [(31.5, 6.0), (28.7, 6.0), (28.7, 18.5)])
  tab.click("Rope")
  tab.click("With a llama")
  draw(tab, [(1.0, 5.0), (16.0, 12.0), (28.7, 11.0)])
  send_across(tab, "herder")
  expect_in_view_on(tab, 1, ["villager", "llama"])
  tab.press("s")
  wait_for(tab, "It held, and the herder is safely back.")
  expect_in_view_on(tab, 0, ["villager", "llama"])
}

test "the party stays where it is when the drawing is replaced by the very same one" {
  set_time_limit(3m)
  tab = open_tab("/")
  tab.set_frame_rate(10)
  wait_for(tab, "It held, and the villager is safely across.")

  // Nothing has been saved yet, so this tab hears of it when the other saves the same example.
  other = open_tab("/")
  choose(other, "Hanging road")
  other.close()
  wait(1s)
  expect tab.is_enabled("Send back")

  choose(tab, "Hanging road")
  expect tab.is_enabled("Send back") and feet_of(tab, "villager").x > 26.0
  choose(tab, "Grass bridge")
  expect tab.is_disabled("Send across") and feet_of(tab, "villager").x < 7.0
}

test "the party stays where it is after steps that leave the drawing and the party as they were" {
  set_time_limit(3m)
  tab = open_rope("Villager", vee)
  send_across(tab, "villager")
  (drawing, finish) = (saved(tab), feet_of(tab, "villager"))

  tab.click("Villager")
  for tool in ["Rope", "Untie", "Adjust", "Tug"] {
    tab.click(tool)
    draw(tab, [(16.0, 2.0)])
  }

  tab.click("Cliff")
  draw(tab, [(2.0, 6.0), (8.0, 6.0), (8.0, 18.5)])
  tab.click("Undo")
  wait(1s)
  expect saved(tab) == drawing
  expect tab.is_enabled("Send back") and feet_of(tab, "villager") == finish
}
