import test_tabs { BrowserTab, becomes_true, css, open_tab, wait }
import ../helpers {
  begin_stroke, captions, cells, choose, draw, drawn_rope, open_ropes, progress, saved,
  saved_design, scene, trace_through,
}
import ../shapes { vee }

with test_tabs

test "a straight rope can't be taken in, and paying it out is a step that's saved" {
  set_time_limit(2m)
  tab = open_ropes([[(8.0, 6.0), (24.0, 6.0)]], tool: "Adjust")
  expect cells(tab)[1] == "16.0 m" and cells(tab)[3] == "58" and tab.count(css(".handle")) == 2
  draw(tab, [(16.0, 6.1), (16.0, 5.85)])
  expect tab.is_visible("That would pull the ropes too tight to hang.") and cells(tab)[3] == "58"

  begin_stroke(tab, [(16.0, 6.1), (16.0, 7.35)])
  expect captions(tab) == ["16.5 m"] and tab.count(css(".refused")) == 0
  tab.pointer_up()
  wait(5s)
  expect cells(tab) == ["Rope 1", "16.5 m", "142 kg", "6"]

  tab.click("Undo")
  expect cells(tab)[1] == "16.0 m"
  tab.click("Redo")
  tab.reload()
  expect cells(tab)[1] == "16.5 m" and tab.count(css(".handle")) == 0
}

test "a drag's words turn red once it would leave under half a meter, and then it's refused" {
  set_time_limit(2m)
  tab = open_ropes([[(8.0, 8.0), (10.0, 8.0)]], tool: "Adjust")
  begin_stroke(tab, [(8.0, 9.0)])
  for (y, words, red) in [(5.25, "0.5 m", 0), (5.0, "0.4 m", 1), (4.0, "None left", 1)] {
    trace_through(tab, [(8.0, y)])
    expect captions(tab) == [words] and tab.count(css(".caption.refused")) == red
  }

  tab.pointer_up()
  expect tab.is_visible("No rope can be shorter than half a meter.") and cells(tab)[1] == "2.0 m"
}

test "a finger takes in a rope that was too low, and then the villager crosses" {
  set_time_limit(2m)
  tab = open_ropes([[(8.0, 7.0), (16.0, 18.0), (24.0, 7.0)]], tool: "Adjust")
  expect cells(tab)[1] == "27.2 m" and progress(tab).contains("into the river")
  tab.finger_down(scene, 16.0, 17.0)
  tab.finger_move(scene, 16.0, 13.0)
  tab.finger_up()
  wait(6s)
  expect cells(tab) == ["Rope 1", "25.6 m", "73 kg", "3"]
  tab.press("s")
  expect becomes_true(30s, () => progress(tab) == "It held, and the villager is safely across.")
}

test "the cords that would come away are marked, and one Undo brings them back" {
  set_time_limit(3m)
  tab = open_ropes(
    [[(8.0, 4.6), (16.0, 8.6), (24.0, 4.6)], [(8.0, 6.0), (16.0, 10.0), (24.0, 6.0)]],
    tool: "Adjust",
  )
  tab.click("Walkway")
  draw(tab, [(8.0, 5.3), (12.0, 7.9), (16.0, 8.8), (20.0, 7.9), (24.0, 5.3)])
  wait(1s)
  before = saved(tab)
  tab.press("7")
  begin_stroke(tab, [(16.0, 9.44), (16.0, 6.44)])
  expect captions(tab) == ["16.7 m"] and tab.count(css(".doomed")) == 3
  tab.pointer_up()
  expect tab.count(css(".falling")) == 3
  wait(5s)
  expect cells(tab)[..10] == [
    "Rope 1", "17.9 m", "18 kg", "1", "Rope 2", "16.7 m", "212 kg", "9", "Walkway 1", "34 cords",
  ]
  tab.click("Undo")
  expect cells(tab)[9] == "37 cords" and saved(tab) == before
}

test "a dragged end shows where it will be tied, and its rope falls once neither end is" {
  set_time_limit(2m)
  tab = open_ropes([vee], tool: "Adjust")
  draw(tab, [(24.0, 6.0), (29.0, 6.0)])
  expect tab.is_visible("That would pull the ropes too tight to hang.")

  begin_stroke(tab, [(24.0, 6.0), (20.0, 3.0)])
  expect captions(tab) == ["Loose"] and tab.count(css(".grip")) == 0
  trace_through(tab, [(24.0, 10.0)])
  expect captions(tab) == ["To the cliff"] and tab.count(css(".grip")) == 1
  tab.pointer_up()
  wait(6s)
  expect cells(tab) == ["Rope 1", "20.0 m", "76 kg", "4"]

  draw(tab, [(24.0, 10.0), (16.0, 3.0)])
  wait(5s)
  expect progress(tab).starts_with("There's no way across") and tab.count(css(".fray")) == 1
  begin_stroke(tab, [(8.0, 6.0), (16.0, 3.0)])
  expect tab.count(css(".doomed")) == 1
  tab.pointer_up()
  expect tab.count(css(".falling")) == 1 and tab.count(css(".hanging")) == 0
}

test "a rope that's tied to a newer one keeps its name and its place, even after a reload" {
  set_time_limit(2m)
  tab = open_ropes(
    [[(8.0, 9.0), (16.0, 11.0), (24.0, 9.0)], [(8.0, 6.0), (16.0, 8.0), (24.0, 6.0)]],
    tool: "Adjust",
  )
  begin_stroke(tab, [(24.0, 9.0), (16.0, 7.75)])
  expect captions(tab) == ["To Rope 2"]
  tab.pointer_up()
  for _ in 0..2 {
    wait(6s)
    expect cells(tab) == ["Rope 1", "16.5 m", "10 kg", "1", "Rope 2", "16.5 m", "160 kg", "7"]
    tab.reload()
    tab.set_frame_rate(20)
  }

  before = saved(tab)
  tab.click("Adjust")
  begin_stroke(tab, [(24.0, 6.0), (11.7, 15.1)])
  expect tab.texts(css(".refused")) == ["To Rope 1"]
  tab.pointer_up()
  expect saved(tab) == before
    and tab.is_visible(
      "An end can't go on a rope or a cord that's tied to this one, even through others."
    )

  tab.click("Untie")
  draw(tab, [(24.0, 6.0)])
  expect tab.count(css(".hanging[data-rope='0']")) == 1 and tab.count(css(".fray")) == 1
}

fn saved_length(tab: BrowserTab, id: Int) -> Int { saved_design(tab).rigging.ropes[id].length }

test "taps and a dropped drag change nothing, and an example that the keyboard adjusts is mine" {
  set_time_limit(3m)
  tab = open_tab("/")
  choose(tab, "Grass bridge")
  tab.reload()
  tab.set_frame_rate(20)
  (before, rope) = (saved(tab), drawn_rope(tab, 1))
  middle = rope.point_at(rope.length() / 2.0)
  tab.click("Adjust")
  for tap in [(middle.x, middle.y), (6.6, 8.0), (16.0, 2.0)] { draw(tab, [tap]) }
  expect tab.is_visible("Drag a drawn rope up or down, or drag one of its ends.")
  begin_stroke(tab, [(middle.x, middle.y), (middle.x, middle.y + 2.0)])
  tab.press("escape")
  tab.pointer_up()
  expect saved(tab) == before and tab.is_disabled("Undo") and saved_length(tab, 1) == 2015

  // The pen starts at (8, 6), and goes to (16, 10).
  for key in ["2", "7"]
      + List.filled(4, "shift+right")
      + ["shift+down", "shift+down", "space", "down", "down", "space"] {
    tab.press(key)
  }

  expect saved_length(tab, 1) == 2055 and cells(tab)[9] == "41 cords"
  adjusted = saved(tab)
  choose(tab, "Cat's cradle")
  choose(tab, "My last drawing")
  expect saved(tab) == adjusted and cells(tab)[5] == "20.6 m"
}

test "a drag adjusts nothing if another tab takes its rope away" {
  set_time_limit(2m)
  tab = open_ropes([vee], tool: "Adjust")
  other = open_tab("/")
  begin_stroke(tab, each([(16.0, 11.3), (16.0, 13.0)], [(24.0, 6.0), (24.0, 9.0)]))
  other.click("Draw your own")
  wait(1s)
  tab.pointer_up()
  expect tab.count(css(".cord")) == 0 and tab.is_disabled("Undo")
}
