import test_tabs { BrowserTab, becomes_true, css, open_blank_tab }
import ../bridge/examples { Example }
import ../helpers { choose, draw_and_settle, drawn_rope, open_gorge, scene, strands }

with test_tabs

// The top left and bottom right corners of something in the picture, in meters.
fn corners(tab: BrowserTab, text: Str) -> (Point, Point) {
  (frame, box) = (tab.bounding_box(scene), tab.bounding_box(css(".callouts text", text: text)))
  low = Point { x: box.x - frame.x, y: box.y - frame.y } * (32.0 / frame.width)
  (low, low + Point { x: box.width, y: box.height } * (32.0 / frame.width))
}

test "each callout names its rope, and is in the picture, clear of every rope and of the others" {
  set_time_limit(3m)
  (example, party, expected) = each(
    (
      Example.hanging_road,
      "With a llama",
      "Rope 3: 16 strands, Rope 1: 12 strands, Rope 2: 7 strands",
    ),
    (Example.grass_bridge, "Villager", "Rope 2: 8 strands, Rope 1: 2 strands"),
    (
      Example.cats_cradle,
      "With a llama",
      "Rope 1: 27 strands, Rope 2: 4 strands, Rope 3: 2 strands",
    ),
  )

  tab = open_blank_tab()
  tab.resize(each(1280, 390), 800)
  tab.visit("/")
  tab.click(party)
  choose(tab, example.label)
  expect becomes_true(10s, () => tab.count(css(".callouts text")) > 0)
  texts = tab.texts(css(".callouts text"))
  expect texts.join(", ") == expected

  points = example.design.rigging.ropes.keys().flat_map(id => drawn_rope(tab, id).sampled(0.1))
  boxes = texts.map(text => corners(tab, text))
  for i, (low, high) in boxes {
    expect low.x >= 0.0 and low.y >= 0.0 and high.x <= 32.0 and high.y <= 19.0
    expect not points.any(
      it => low.x - 0.3 < it.x < high.x + 0.3 and low.y - 0.3 < it.y < high.y + 0.3
    )
    expect boxes[..i].all(
      ((from, to)) => to.x < low.x or high.x < from.x or to.y < low.y or high.y < from.y
    )
  }
}

test "of five ropes that have been thickened, just the four that work hardest are called out" {
  set_time_limit(3m)
  tab = open_gorge()
  for (ends, middle) in [(6.0, 7.0), (8.0, 8.8), (10.0, 10.6), (12.0, 12.4), (14.0, 15.2)] {
    draw_and_settle(tab, [(8.0, ends), (16.0, middle), (24.0, ends)])
  }

  expect strands(tab) == ["11", "2", "3", "4", "2"]
  expect tab.texts(css(".callouts text"))
    == ["Rope 1: 11 strands", "Rope 4: 4 strands", "Rope 3: 3 strands", "Rope 2: 2 strands"]
}
