import test_tabs { BrowserTab, css }
import ../helpers { draw, draw_and_settle, open_gorge }

with test_tabs

// The words about the keyboard are left out, since they're only shown to someone who's using it.
fn hint(tab: BrowserTab) -> Text {
  tab.texts(css(".hint")).join("").cut_text(" The arrow keys").0
}

test "the rope tool's hint leads from the first rope to the first weave" {
  set_time_limit(2m)
  first = "Rope. Draw a sagging line. Each end is tied to the rock or the rope that it touches."
  tab = open_gorge()
  expect hint(tab) == first

  draw_and_settle(tab, [(8.0, 6.0), (16.0, 7.0), (24.0, 6.0)])
  expect hint(tab)
    == "Rope. Draw another a little above or below the first, and then you can weave between them."

  draw_and_settle(tab, [(8.0, 9.0), (16.0, 11.0), (24.0, 9.0)])
  expect hint(tab) == "Rope. Draw more, or pick Walkway or Ties and scribble between two ropes."

  tab.click("Ties")
  draw(tab, [(10.0, 8.0), (22.0, 8.0)])
  tab.click("Rope")
  expect hint(tab) == first
}
