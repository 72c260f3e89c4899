import test_tabs { BrowserTab, becomes_true, css, wait }
import ../helpers {
  begin_stroke, captions, cells, dots_of, draw, draw_and_settle, drawn_rope, open_cables,
  open_gorge, open_ropes, progress, saved, saved_design, scribble, strands,
}
import ../shapes { vee, zigzag }

with test_tabs

const already_tied =
  "That stretch is already tied. Scribble further past the row's end to add to it."

test "a scribble with the rope tool weaves the ties that it previews, evenly spaced" {
  set_time_limit(2m)
  tab = open_cables()
  begin_stroke(tab, scribble)
  expect captions(tab) == ["9 ties"] and tab.count(css(".cord-sketch")) == 9
  tab.pointer_up()
  wait(2s)
  expect tab.count(css(".hanging")) == 11 and tab.count(css(".floor")) == 0

  // Ten meters across is 10.1 along the cable, in eight gaps.
  lower = drawn_rope(tab, 1)
  places = List.filled_by(9, i => lower.nearest(drawn_rope(tab, 2 + i).point_at(0.0)).along)
  for i in 1..9 { expect (places[i] - places[i - 1]).is_near(1.26, 0.02) }
}

test "the walkway tool lays a floor, and scribbling twice doesn't lay two" {
  set_time_limit(2m)
  tab = open_cables()
  tab.click("Walkway")
  for _ in 0..2 {
    draw(tab, scribble)
    wait(500ms)
    expect tab.count(css(".floor")) == 1 and tab.count(css(".matting")) == 1
  }
}

test "the floor lies on the lower cable where it was scribbled, and each cord is knotted to both" {
  set_time_limit(2m)
  tab = open_cables()
  tab.click("Walkway")
  draw(tab, scribble)
  wait(500ms)
  (upper, lower) = (drawn_rope(tab, 0), drawn_rope(tab, 1))
  sticks = dots_of(tab, ".floor .bark")
  expect sticks.all(stick => lower.distance_to(stick) < 0.03)
  expect sticks[0].x.is_near(11.0, 0.3) and sticks[sticks.size - 1].x.is_near(21.0, 0.3)

  knots = dots_of(tab, ".hitch")
  expect knots.count(knot => lower.distance_to(knot) < 0.01) == 21
  expect knots.count(knot => upper.distance_to(knot) < 0.01) == 21
}

test "a scribble in the sky weaves nothing, and the page says where to scribble" {
  set_time_limit(2m)
  tab = open_cables()
  tab.click("Ties")
  draw(tab, scribble.map(((x, y)) => (x, y - 4.0)))
  expect tab.count(css(".hanging")) == 2
  expect tab.is_visible("Scribble along the space between two ropes to weave them together.")
}

test "a rope that's tied to a tie stays there when the row is scribbled on again" {
  set_time_limit(2m)
  tab = open_cables()
  draw(tab, scribble[..11])
  wait(2s)
  tie = drawn_rope(tab, 4)
  middle = tie.point_at(tie.length() / 2.0)
  draw(tab, [(middle.x, middle.y), (middle.x, 12.0)])
  expect tab.count(css(".hanging")) == 8

  draw(tab, scribble[..11])
  expect tab.is_visible(already_tied)
  expect tab.count(css(".hanging")) == 8

  // This goes 4.5 m past the row, whose ties are 1.26 m apart.
  begin_stroke(tab, scribble[9..20])
  expect captions(tab) == ["3 ties"]
  tab.pointer_up()
  expect tab.count(css(".hanging")) == 11 and tab.count(css(".falling")) == 0
  wait(1s)
  expect drawn_rope(tab, 4).distance_to(drawn_rope(tab, 7).point_at(0.0)) < 0.01
}

test "scribbling over ties again and again changes nothing, and the page says so each time" {
  set_time_limit(3m)
  tab = open_gorge()
  draw(tab, [(8.0, 6.0), (24.0, 6.0)])
  draw(tab, [(8.0, 9.0), (16.0, 10.0), (24.0, 9.0)])
  for x in [7.9, 24.1] {
    wait(2s)
    lowest = drawn_rope(tab, 1).point_at(8.06)
    draw(tab, [(lowest.x, lowest.y), (x, 12.0)])
  }

  wait(2s)
  tab.click("Ties")
  draw(tab, [(12.0, 7.5), (20.0, 7.5)])
  wait(5s)
  (drawing, loads) = (saved(tab), cells(tab))
  expect loads[16..18] == ["Ties 1", "8 cords"] and not loads.has("…")

  for _ in 0..12 {
    expect not tab.is_visible(already_tied)
    draw(tab, [(12.0, 7.5), (20.0, 7.5)])
    expect cells(tab) == loads and saved(tab) == drawing
    expect tab.is_visible(already_tied)
    tab.click("Dismiss")
    wait(1s)
  }

  tab.click("Undo")
  expect tab.count(css(".hanging")) == 4
}

// The lengths of the drawing's cords, by their ids.
fn cords(tab: BrowserTab) -> Map<Int, Int> {
  cords = saved_design(tab).rigging.ropes.filter((_, rope) => rope.weft is not none)
  Map.of(cords.keys(), id => (id, Int(cords[id].length)))
}

fn expect_lengths(found: [Int], lengths: [Int], within: Int) {
  expect found.size == lengths.size
  for i, length in found { expect (length - lengths[i]).abs() <= within }
}

fn expect_upper_ends(tab: BrowserTab, left: F64, right: F64) {
  heads = cords(tab).keys().map(id => drawn_rope(tab, id)).map(it => it.point_at(it.length()).x)
  expect heads[0].is_near(left, 0.25) and heads[heads.size - 1].is_near(right, 0.25)
}

// Loads are given to within 3 kg or 3%, whichever is more.
fn expect_load(tab: BrowserTab, row: Int, kilograms: Int) {
  shown = tab.texts(css(".ledger td:nth-child(3)"))[row].strip_suffix(" kg")?.to_int()
  expect shown is some(load) and (load - kilograms).abs() <= max(3, kilograms * 3 / 100)
}

const shallow = [(8.0, 6.0), (16.0, 7.0), (24.0, 6.0)]
const deep = [(8.0, 8.0), (16.0, 16.0), (24.0, 8.0)]

test "ties over a deep rope are woven where they're scribbled" {
  set_time_limit(3m)
  over_left = zigzag(10.0, 15.0, 8.0, 10.0)
  plain: List<(F64, F64)> = [(10.0, 9.0), (15.0, 9.0)]
  lengths: List<Int> = [454, 526, 590, 645, 688, 713]
  (stroke, left, expected) = each(
    (over_left, 10.0, lengths),
    (plain, 10.0, lengths),
    (over_left.map(((x, y)) => (32.0 - x, y)), 17.0, lengths.reversed()),
  )

  tab = open_ropes([shallow, deep], tool: "Ties")
  draw_and_settle(tab, stroke)
  expect_lengths(cords(tab).values(), expected, 10)
  expect_upper_ends(tab, left, left + 5.0)
  expect_load(tab, 0, 310)
  expect strands(tab)[2] == "1"
}

test "so is a walkway" {
  set_time_limit(2m)
  tab = open_ropes([shallow, deep], tool: "Walkway")
  draw_and_settle(tab, zigzag(10.0, 15.0, 8.0, 10.0))
  lengths = cords(tab).values()
  expect lengths.size == 14
  expect_lengths([lengths[0], lengths[13]], [506, 818], 10)
  expect_upper_ends(tab, 10.0, 15.0)
}

test "a stroke over the whole of a deep rope makes 13 ties" {
  set_time_limit(2m)
  tab = open_ropes([shallow, deep], tool: "Ties")
  draw_and_settle(tab, [(10.0, 9.0), (22.0, 9.0)])
  expect cords(tab).size == 13
  expect_load(tab, 0, 344)
}

test "ties are woven where they're scribbled in the corner between two ropes that share an anchor" {
  set_time_limit(2m)
  tab = open_ropes([shallow, vee], tool: "Ties")
  draw_and_settle(tab, zigzag(9.5, 12.5, 7.0, 8.0))
  expect_lengths(cords(tab).values(), [135, 198, 254, 300], 10)
  expect_upper_ends(tab, 9.5, 12.5)
}

const handrail = [(7.9, 4.6), (16.0, 8.6), (24.1, 4.6)]
const footrope = [(8.0, 6.0), (16.0, 10.0), (24.0, 6.0)]
const whole_way = [(8.0, 5.3), (12.0, 7.9), (16.0, 8.8), (20.0, 7.9), (24.0, 5.3)]

// Gives the lengths of its cords.
fn expect_light_handrail(tab: BrowserTab) -> List<Int> {
  expect_load(tab, 0, 35)
  expect_load(tab, 1, 134)
  expect strands(tab)[..2] == ["2", "6"] and cords(tab).size == 37
  cords(tab).values()
}

test "a walkway has the same loads and strands, wherever the pen is lifted" {
  set_time_limit(4m)
  tab = open_ropes([handrail, footrope], tool: "Walkway")
  draw_and_settle(tab, whole_way)
  from_one_stroke = expect_light_handrail(tab)

  tab.click("Undo")
  (left, right) = (whole_way[..3], whole_way[2..])
  [first, second] = each([left, right], [right, left])

  // Half a walkway is enough to bring the villager out, and the ropes only settle once they're off.
  draw(tab, first)
  expect becomes_true(40s, () => progress(tab) == "It held, and the villager is safely across.")
  draw_and_settle(tab, second)
  expect_lengths(expect_light_handrail(tab), from_one_stroke, 1)
}
