import test_tabs { BrowserTab, becomes_true, css, open_tab, wait }
import ../helpers {
  captions, cells, choose, draw, draw_and_settle, open_cables, open_gorge, open_ropes, parts,
  scribble, trace_through,
}
import ../shapes { vee }

with test_tabs

// The loads are those that crossing/trial.tests works out for this rope.
test "the table gives a rope's length, load and strands, and never those of an earlier party" {
  set_time_limit(2m)
  tab = open_gorge()
  expect tab.is_visible("Ropes are listed here as you draw them.")
  draw(tab, [(8.0, 6.0), (16.0, 11.99), (24.0, 6.0)])
  expect cells(tab) == ["Rope 1", "20.0 m", "…", "…"] and tab.count(css(".grass")) == 0
  wait(4s)
  expect cells(tab) == ["Rope 1", "20.0 m", "71 kg", "3"]
  expect tab.texts(css(".grass b")) == ["60 m"]
    and tab.texts(css(".callouts text")) == ["Rope 1: 3 strands"]

  tab.click("Porter")
  expect cells(tab) == ["Rope 1", "20.0 m", "…", "…"]
  wait(4s)
  expect cells(tab) == ["Rope 1", "20.0 m", "110 kg", "5"]
}

fn bottom_of(tab: BrowserTab, selector: Str) -> F64 {
  box = tab.bounding_box(css(selector))
  box.y + box.height
}

test "the total of strand stays in view under a long table" {
  set_time_limit(2m)
  tab = open_tab("/")
  choose(tab, "Cat's cradle")
  expect becomes_true(10s, () => tab.count(css(".grass")) == 1)
  for (width, height) in [(1366, 625), (1280, 720), (1280, 800)] {
    tab.resize(width, height)
    expect bottom_of(tab, ".grass") <= min(bottom_of(tab, "aside") + 0.5, F64(height))
  }

  // That window has room for every row as well.
  last = tab.bounding_box(css(".ledger td", text: "Ties 1"))
  expect last.y + last.height <= bottom_of(tab, ".ledger") + 0.5
}

test "pointing at a rope describes it" {
  set_time_limit(2m)
  tab = open_gorge()
  draw(tab, vee)
  draw(tab, [(7.9, 12.0), (12.9, 12.0)])
  wait(8s)
  trace_through(tab, [(16.0, 11.3)])
  expect captions(tab) == ["Rope 1: 71 kg, 3 strands"]
  trace_through(tab, [(7.9, 12.6)])
  expect captions(tab) == ["Rope 2: 5 kg, 1 strand"]
  tab.hover("Porter")
  expect tab.count(css(".scene > .caption")) == 0
}

test "pointing at a weave's row picks out its cords" {
  set_time_limit(2m)
  tab = open_cables()
  draw(tab, scribble)
  expect cells(tab)[8..10] == ["Ties 1", "9 cords"]
  tab.hover(css(".ledger td", text: "Ties 1"))
  expect tab.count(css(".halo")) == 9
  tab.hover("Porter")
  expect tab.count(css(".halo")) == 0
}

const three_ropes: [[(F64, F64)]] = [
  [(8.0, 6.0), (16.0, 7.0), (24.0, 6.0)],
  [(8.0, 9.0), (16.0, 11.0), (24.0, 9.0)],
  [(8.0, 12.0), (16.0, 15.0), (24.0, 12.0)],
]

const three_rows: List<Text> = [
  "Rope 1", "16.1 m", "269 kg", "11", "Rope 2", "16.5 m", "21 kg", "1", "Rope 3", "17.1 m", "16 kg",
  "1",
]

test "clicking a heading sorts the table upward, and clicking it again sorts it downward" {
  set_time_limit(2m)
  tab = open_ropes(three_ropes)
  expect cells(tab) == three_rows
  tab.click("Load")
  expect parts(tab) == ["Rope 3", "Rope 2", "Rope 1"]
  tab.click("Load")
  expect cells(tab) == three_rows
}

test "later ropes are numbered afresh when one is untied, and Undo gives their names back" {
  set_time_limit(2m)
  tab = open_ropes(three_ropes, tool: "Untie")
  draw_and_settle(tab, [(16.0, 5.0), (16.0, 7.5)])
  expect cells(tab) == ["Rope 1", "16.5 m", "142 kg", "6", "Rope 2", "17.1 m", "16 kg", "1"]
  tab.click("Undo")
  wait(6s)
  expect cells(tab) == three_rows
}
