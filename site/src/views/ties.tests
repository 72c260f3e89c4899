// Ties have no view of their own, so these read them from the ropes and the table.
import test_tabs { css, wait }
import ../helpers {
  begin_stroke, captions, cells, cords, draw, draw_and_settle, drawn_rope, expect_lengths,
  expect_load, expect_upper_ends, open_cables, open_gorge, open_ropes, saved, scribble, strands,
}
import ../shapes { deep, shallow, vee, zigzag }

with test_tabs

const already_tied =
  "That stretch is already tied. Scribble further past the row's end to add to it."

test "a scribble with the rope tool weaves the ties that it previews, evenly spaced" {
  set_time_limit(2m)
  tab = open_cables()
  begin_stroke(tab, scribble)
  expect captions(tab) == ["9 ties"] and tab.count(css(".cord-sketch")) == 9
  tab.pointer_up()
  wait(2s)
  expect tab.count(css(".hanging")) == 11 and tab.count(css(".floor")) == 0

  // Ten meters across is 10.1 along the cable, in eight gaps.
  lower = drawn_rope(tab, 1)
  places = List.filled_by(9, i => lower.nearest(drawn_rope(tab, 2 + i).point_at(0.0)).along)
  for i in 1..9 { expect (places[i] - places[i - 1]).is_near(1.26, 0.02) }
}

test "a scribble in the sky weaves nothing, and the page says where to scribble" {
  set_time_limit(2m)
  tab = open_cables()
  tab.click("Ties")
  draw(tab, scribble.map(((x, y)) => (x, y - 4.0)))
  expect tab.count(css(".hanging")) == 2
  expect tab.is_visible("Scribble along the space between two ropes to weave them together.")
}

test "a rope that's tied to a tie stays there when the row is scribbled on again" {
  set_time_limit(2m)
  tab = open_cables()
  draw(tab, scribble[..11])
  wait(2s)
  tie = drawn_rope(tab, 4)
  middle = tie.point_at(tie.length() / 2.0)
  draw(tab, [(middle.x, middle.y), (middle.x, 12.0)])
  expect tab.count(css(".hanging")) == 8

  draw(tab, scribble[..11])
  expect tab.is_visible(already_tied)
  expect tab.count(css(".hanging")) == 8

  // This goes 4.5 m past the row, whose ties are 1.26 m apart.
  begin_stroke(tab, scribble[9..20])
  expect captions(tab) == ["3 ties"]
  tab.pointer_up()
  expect tab.count(css(".hanging")) == 11 and tab.count(css(".falling")) == 0
  wait(1s)
  expect drawn_rope(tab, 4).distance_to(drawn_rope(tab, 7).point_at(0.0)) < 0.01
}

test "scribbling over ties again and again changes nothing, and the page says so each time" {
  set_time_limit(3m)
  tab = open_gorge()
  draw(tab, [(8.0, 6.0), (24.0, 6.0)])
  draw(tab, [(8.0, 9.0), (16.0, 10.0), (24.0, 9.0)])
  for x in [7.9, 24.1] {
    wait(2s)
    lowest = drawn_rope(tab, 1).point_at(8.06)
    draw(tab, [(lowest.x, lowest.y), (x, 12.0)])
  }

  wait(2s)
  tab.click("Ties")
  draw(tab, [(12.0, 7.5), (20.0, 7.5)])
  wait(5s)
  (drawing, loads) = (saved(tab), cells(tab))
  expect loads[16..18] == ["Ties 1", "8 cords"] and not loads.has("…")

  for _ in 0..12 {
    expect not tab.is_visible(already_tied)
    draw(tab, [(12.0, 7.5), (20.0, 7.5)])
    expect cells(tab) == loads and saved(tab) == drawing
    expect tab.is_visible(already_tied)
    tab.click("Dismiss")
    wait(1s)
  }

  tab.click("Undo")
  expect tab.count(css(".hanging")) == 4
}

test "ties over a deep rope are woven where they're scribbled" {
  set_time_limit(3m)
  over_left = zigzag(10.0, 15.0, 8.0, 10.0)
  plain: List<(F64, F64)> = [(10.0, 9.0), (15.0, 9.0)]
  lengths: List<Int> = [454, 526, 590, 645, 688, 713]
  (stroke, left, expected) = each(
    (over_left, 10.0, lengths),
    (plain, 10.0, lengths),
    (over_left.map(((x, y)) => (32.0 - x, y)), 17.0, lengths.reversed()),
  )

  tab = open_ropes([shallow, deep], tool: "Ties")
  draw_and_settle(tab, stroke)
  expect_lengths(cords(tab).values(), expected, 10)
  expect_upper_ends(tab, left, left + 5.0)
  expect_load(tab, 0, 310)
  expect strands(tab)[2] == "1"
}

test "a stroke over the whole of a deep rope makes 13 ties" {
  set_time_limit(2m)
  tab = open_ropes([shallow, deep], tool: "Ties")
  draw_and_settle(tab, [(10.0, 9.0), (22.0, 9.0)])
  expect cords(tab).size == 13
  expect_load(tab, 0, 344)
}

test "ties are woven where they're scribbled in the corner between two ropes that share an anchor" {
  set_time_limit(2m)
  tab = open_ropes([shallow, vee], tool: "Ties")
  draw_and_settle(tab, zigzag(9.5, 12.5, 7.0, 8.0))
  expect_lengths(cords(tab).values(), [135, 198, 254, 300], 10)
  expect_upper_ends(tab, 9.5, 12.5)
}
