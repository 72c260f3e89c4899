import test_tabs { css }
import ../helpers { begin_stroke, captions, open_gorge, scene }

with test_tabs

// Half of each of its five letters, and 30 cm more, is kept between its middle and the edge.
test "a caption is over its point, but is moved in from an edge, and further on a small screen" {
  set_time_limit(2m)
  tab = open_gorge()
  for (width, margin) in [(543, 1.525), (544, 1.0)] {
    tab.resize(width, 740)
    for (from, to, middle) in [
      (4.2, 0.2, margin),
      (12.0, 16.0, 16.0),
      (27.8, 31.8, 32.0 - margin),
    ] {
      begin_stroke(tab, [(from, 3.0), (to, 3.0)])
      expect captions(tab) == ["4.0 m"]
      (picture, box) = (tab.bounding_box(scene), tab.bounding_box(css(".scene > .caption")))
      expect ((box.x + box.width / 2.0 - picture.x) * 32.0 / picture.width).is_near(middle, 0.03)
      tab.press("escape")
      tab.pointer_up()
    }
  }
}
