import test_tabs { becomes_true, css, open_tab, wait }
import ./helpers { corners_of, draw, open_blank, open_gorge, progress, vee }
import ./rules/point { Point }

with test_tabs

test "a line becomes a cliff, and another on the same side replaces it" {
  tab = open_blank()
  draw(tab, [(2.0, 6.0), (8.0, 6.0), (7.0, 15.0)])
  expect corners_of(tab, ".rock-edge")[0].distance_to(Point { x: 8.0, y: 6.0 }) < 0.15
  draw(tab, [(2.0, 9.0), (5.0, 9.0), (5.0, 15.0)])
  expect corners_of(tab, ".rock-edge")[0].distance_to(Point { x: 5.0, y: 9.0 }) < 0.15
  draw(tab, [(30.0, 6.0), (24.0, 6.0)])
  expect tab.count(css(".cliff")) == 2
}

test "a tap makes no cliff, and the page says why" {
  tab = open_blank()
  draw(tab, [(5.0, 5.0)])
  expect tab.count(css(".cliff")) == 0 and tab.is_visible("Drag a longer line to draw a cliff.")
}

test "the page opens on a bridge, and the villager crosses it" {
  set_time_limit(2m)
  tab = open_tab("/")
  tab.set_frame_rate(20)
  expect tab.count(css(".floor")) == 1 and tab.count(css(".ladder")) == 2
  expect becomes_true(40s, () => progress(tab) == "It held, and the villager is safely across.")
}

test "a blank page leads from two cliffs to the first rope" {
  tab = open_blank()
  expect tab.texts(css(".guide text")) == ["Draw a cliff", "and another"]
  draw(tab, [(2.0, 6.0), (8.0, 6.0), (8.0, 18.5)])
  expect tab.texts(css(".guide text")) == ["Draw another"]
  draw(tab, [(30.0, 6.0), (24.0, 6.0), (24.0, 18.5)])
  expect tab.texts(css(".guide text")) == ["Draw a rope from cliff to cliff"]
  draw(tab, vee)
  expect tab.count(css(".guide")) == 0 and tab.count(css(".hanging")) == 1
}

test "opening an example or clearing the page can be undone, and doing it twice is one step" {
  tab = open_blank()
  tab.click("Draw your own")
  tab.click("Examples")
  tab.click("Grass bridge")
  expect tab.texts(css(".ledger td:first-child")) == ["Rope 1", "Rope 2", "Walkway 1"]
  tab.click("Undo")
  expect tab.count(css(".cliff")) == 0
  tab.click("Undo")
  expect tab.texts(css(".ledger td:first-child"))
    == ["Rope 1", "Rope 2", "Rope 3", "Walkway 1", "Ties 1"]
}

test "the page fits a phone, and no number in the table is cut off" {
  tab = open_tab("/")
  for (width, height) in [(360, 740), (545, 740), (844, 390), (1280, 720)] {
    tab.resize(width, height)
    expect not tab.overflows_horizontally(css("html"))
      and not tab.overflows_horizontally(css(".ledger"))
  }
}

test "a gorge that's full of walkways can still be crossed" {
  set_time_limit(3m)
  tab = open_gorge()
  heights = List.filled_by(7, i => 6.0 + 1.5 * F64(i))
  for y in heights { draw(tab, [(7.8, y), (16.0, y + 1.0), (24.2, y)]) }
  wait(1s)
  tab.click("Walkway")
  for y in heights[1..] {
    draw(tab, [(8.3, y - 0.7), (16.0, y + 0.1), (23.7, y - 0.7)])
  }

  expect tab.count(css(".floor")) == 6
  wait(4s)
  expect progress(tab).starts_with("There goes the villager.")
}

test "clicking about at random breaks nothing" {
  set_time_limit(3m)
  tab = open_tab("/")
  tab.set_frame_rate(5)
  tab.run_random_steps(60)
}
