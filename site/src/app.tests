import test_tabs { BrowserTab, becomes_true, css, open_blank_tab, open_tab, wait }
import ./helpers {
  begin_stroke, cells, choose, corners_of, draw, open_blank, open_gorge, parts, progress, scene,
}
import ./rules/point { Point }
import ./shapes { vee }

with test_tabs

test "a line becomes a cliff, and another on the same side replaces it" {
  tab = open_blank()
  draw(tab, [(2.0, 6.0), (8.0, 6.0), (7.0, 15.0)])
  expect corners_of(tab, ".rock-edge")[0].distance_to(Point { x: 8.0, y: 6.0 }) < 0.15
  draw(tab, [(2.0, 9.0), (5.0, 9.0), (5.0, 15.0)])
  expect corners_of(tab, ".rock-edge")[0].distance_to(Point { x: 5.0, y: 9.0 }) < 0.15
  draw(tab, [(30.0, 6.0), (24.0, 6.0)])
  expect tab.count(css(".cliff")) == 2
}

test "a tap makes no cliff, and the page says why" {
  tab = open_blank()
  draw(tab, [(5.0, 5.0)])
  expect tab.count(css(".cliff")) == 0 and tab.is_visible("Drag a longer line to draw a cliff.")
}

test "the page opens on a bridge, and the villager crosses it" {
  set_time_limit(2m)
  tab = open_tab("/")
  tab.set_frame_rate(20)
  expect tab.count(css(".floor")) == 1 and tab.count(css(".ladder")) == 2
  expect becomes_true(40s, () => progress(tab) == "It held, and the villager is safely across.")
}

test "a blank page leads from two cliffs to the first rope" {
  tab = open_blank()
  expect tab.texts(css(".guide text")) == ["Draw a cliff", "and another"]
  draw(tab, [(2.0, 6.0), (8.0, 6.0), (8.0, 18.5)])
  expect tab.texts(css(".guide text")) == ["Draw another"]
  draw(tab, [(30.0, 6.0), (24.0, 6.0), (24.0, 18.5)])
  expect tab.texts(css(".guide text")) == ["Draw a rope from cliff to cliff"]
  draw(tab, vee)
  expect tab.count(css(".guide")) == 0 and tab.count(css(".hanging")) == 1
}

// These are the steps in README.md, key for key.
test "the README's first bridge has the table that it shows, and the villager crosses it" {
  set_time_limit(3m)
  tab = open_blank()
  tab.press("tab")
  for step in [
    "space shift+down*6 space",
    "shift+right*8 space shift+up*6 space",
    "space down shift+left*8 up space",
    "shift+up space down shift+right*8 up space",
    "4 shift+down down space shift+left*8 space",
  ] {
    for word in step.words() {
      (key, times) = word.cut('*')
      for _ in 0..(times?.to_int() else 1) { tab.press(key) }
    }

    wait(5s)
  }

  expect cells(tab).chunks(4).map(row => row.join(", "))
    == ["Rope 1, 17.0 m, 104 kg, 5", "Rope 2, 17.0 m, 102 kg, 5", "Walkway 1, 35 cords, 32 kg, 1–2"]
  expect tab.texts(css(".grass b")) == ["306 m"]
  expect becomes_true(40s, () => progress(tab) == "It held, and the villager is safely across.")
}

test "opening an example or clearing the page can be undone, and doing it twice is one step" {
  tab = open_blank()
  tab.click("Draw your own")
  choose(tab, "Grass bridge")
  expect parts(tab) == ["Rope 1", "Rope 2", "Walkway 1"]
  tab.click("Undo")
  expect tab.count(css(".cliff")) == 0
  tab.click("Undo")
  expect parts(tab) == ["Rope 1", "Rope 2", "Rope 3", "Walkway 1", "Ties 1"]
}

test "the page fits a phone, and no number in the table is cut off" {
  tab = open_tab("/")
  for (width, height) in [(360, 740), (545, 740), (844, 390), (1280, 720)] {
    tab.resize(width, height)
    expect not tab.overflows_horizontally(css("html"))
      and not tab.overflows_horizontally(css(".ledger"))
  }
}

const screen_height = 740

fn open_screen(width: Int, has_touch: Bool) -> BrowserTab {
  tab = open_blank_tab()
  if has_touch { tab.add_touch_screen() }
  tab.resize(width, screen_height)
  tab.visit("/")
  tab.set_frame_rate(20)
  tab
}

fn is_on_screen(tab: BrowserTab, target: Str, width: Int) -> Bool {
  box = tab.bounding_box(target)
  0.0 <= box.x < box.x + box.width <= F64(width)
    and 0.0 <= box.y < box.y + box.height <= F64(screen_height)
}

test "on a small touch screen, the picture, the controls, the villager and a refusal are all in view" {
  set_time_limit(3m)
  width = each(320, 360, 375, 390)
  tab = open_screen(width, true)
  expect not tab.overflows_horizontally(css("html"))
  for target in [
    scene, "Cliff", "Rope", "Ties", "Walkway", "Tug", "Untie", "Adjust", "Undo", "Redo", "Examples",
    "Draw your own", css(".hint"),
  ] {
    expect is_on_screen(tab, target, width)
  }

  expect becomes_true(40s, () => progress(tab) == "It held, and the villager is safely across.")
  expect is_on_screen(tab, css(".traveler"), width)

  tab.tap("Ties")
  tab.finger_down(scene, 10.0, 2.0)
  tab.finger_move(scene, 12.0, 2.0)
  tab.finger_up()
  wait(1s)
  refusal = "Scribble along the space between two ropes to weave them together."
  expect is_on_screen(tab, css("*:not(:has(*))", text: refusal), width)
}

// Every element is within the screen's width, and no words are cut off by what they're in.
fn expect_all_to_fit(tab: BrowserTab, width: Int) {
  expect not tab.overflows_horizontally(css("html, button, button span, .ledger, td"))
  for box in tab.bounding_boxes(css("body *:not(.scene *, [style*=contents])")) {
    expect box.x >= 0.0 and box.x + box.width <= F64(width)
  }
}

// Most of these are on either side of a width where the style sheet changes the layout.
const widths = [320, 335, 351, 352, 360, 383, 384, 400, 415, 416, 543, 544, 700, 900, 1151, 1152]

test "from 320 pixels up, with touch or a mouse, everything on the page fits across it" {
  set_time_limit(5m)
  tab = open_screen(320, each(true, false))
  wait(4s)
  for width in widths {
    tab.resize(width, screen_height)
    tab.click("Examples")
    expect tab.is_visible("Grass bridge")
    expect_all_to_fit(tab, width)
    tab.press("escape")

    // This shows a refusal, and then a caption at each side of the picture.
    tab.click("Adjust")
    draw(tab, [(16.0, 2.0)])
    for x in [0.1, 31.9] {
      begin_stroke(tab, [(5.2, 3.9), (x, 9.0)])
      expect tab.texts(css(".caption")) == ["To the cliff"] and tab.is_visible("Dismiss")
      expect_all_to_fit(tab, width)
      (frame, caption) = (tab.bounding_box(scene), tab.bounding_box(css(".caption")))
      expect caption.x >= frame.x and caption.x + caption.width <= frame.x + frame.width
      tab.press("escape")
      tab.pointer_up()
    }

    tab.click("Dismiss")
  }
}

test "a gorge that's full of walkways can still be crossed" {
  set_time_limit(3m)
  tab = open_gorge()
  heights = List.filled_by(7, i => 6.0 + 1.5 * F64(i))
  for y in heights { draw(tab, [(7.8, y), (16.0, y + 1.0), (24.2, y)]) }
  wait(1s)
  tab.click("Walkway")
  for y in heights[1..] {
    draw(tab, [(8.3, y - 0.7), (16.0, y + 0.1), (23.7, y - 0.7)])
  }

  expect tab.count(css(".floor")) == 6
  wait(4s)
  expect progress(tab).starts_with("There goes the villager.")
}

test "clicking about at random breaks nothing" {
  set_time_limit(3m)
  tab = open_tab("/")
  tab.set_frame_rate(5)
  tab.run_random_steps(60)
}
