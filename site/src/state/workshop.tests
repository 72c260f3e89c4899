import test_tabs { BrowserTab, css, open_tab, wait }
import ../helpers { begin_stroke, draw, drawn_rope, open_cables, open_gorge, scribble, vee }

with test_tabs

fn parts(tab: BrowserTab) -> List<Text> { tab.texts(css(".ledger td:first-child")) }

const first_example: List<Text> = ["Rope 1", "Rope 2", "Rope 3", "Walkway 1", "Ties 1"]

test "a drawing is still there after a reload, and so is an undo" {
  set_time_limit(2m)
  tab = open_cables()
  draw(tab, scribble)
  draw(tab, [(7.5, 12.0), (11.0, 12.0)])
  tab.click("Undo")
  length = drawn_rope(tab, 1).length()
  tab.reload()
  expect parts(tab) == ["Rope 1", "Rope 2", "Ties 1"]
    and drawn_rope(tab, 1).length().is_near(length, 0.05)

  tab.click("Draw your own")
  tab.reload()
  expect tab.count(css(".cliff")) == 0 and tab.attribute("Cliff", "aria-pressed") == "true"
}

test "a redo is saved too, and the loads are worked out again for it" {
  set_time_limit(2m)
  tab = open_gorge()
  draw(tab, vee)
  with_rope = tab.stored(:local, "design")
  tab.click("Undo")
  wait(2s)
  expect tab.stored(:local, "design") != with_rope
  tab.click("Redo")
  wait(2s)
  expect tab.stored(:local, "design") == with_rope
  expect tab.texts(css(".ledger td"))[2..] == ["71 kg", "3"]
}

test "a saved drawing that breaks the rules gives way to the example" {
  set_time_limit(3m)
  tab = open_gorge()
  draw(tab, [(8.0, 6.0), (16.0, 11.995), (24.0, 6.0)])
  draw(tab, [(16.0, 12.0), (16.0, 15.0)])
  text = tab.stored(:local, "design") else panic("nothing was saved")
  damaged = each(
    text.first_bytes(200),
    text.replace(`"length":2000`, `"length":1500`),
    text.replace(`"rope":0`, `"rope":7`),
    text.replace(`"order":[0,1]`, `"order":[1,0]`),
  )

  expect damaged != text
  tab.store(:local, "design", damaged, is_heard: false)
  tab.reload()
  expect parts(tab) == first_example
}

test "two tabs show one drawing, even if it changes under a tug" {
  set_time_limit(2m)
  tab = open_gorge()
  draw(tab, vee)
  tab.click("Tug")
  other = open_tab("/")
  begin_stroke(tab, [(16.0, 11.7), (16.0, 9.0)])
  other.click("Draw your own")
  wait(1s)
  tab.pointer_up()
  expect tab.count(css(".cord")) == 0 and tab.is_disabled("Undo")
}
