import test_tabs { BrowserTab, becomes_true, css, open_tab, wait }
import ../bridge/examples { Example }
import ../crossing/party { Party }
import ../crossing/trial { Trial }
import ../helpers { captions, cells, draw, drawn_rope, open_gorge, progress, trace_through }
import ../rules/rope { RopeId }
import ../rules/strands { Rating }
import ../rules/weave { weaves_of }
import ../shapes { vee }

with test_tabs

// One strand is 7.5 cm wide, and a rope's cross section is in proportion to its strands.
fn strands_drawn(tab: BrowserTab, rope: Str) -> F64 {
  width = tab.attribute(css("{rope} .fiber"), "stroke-width")?.to_float() else panic("no width")
  (width / 0.075).powi(2).round_to(3)
}

fn hanging(id: RopeId) -> Text { ".hanging[data-rope='{id}']" }

// What the opening example's ropes are rated for, worked out away from the page.
fn ratings_for(party: Party) -> Map<RopeId, Rating> {
  var trial = Trial(Example.hanging_road.bridge(), party)
  while trial.stage == :settling { trial.advance(0.1, 0.0) }
  trial.ratings
}

test "every cable, tie and walkway cord is drawn and described with the strands it's rated for" {
  set_time_limit(3m)
  tab = open_tab("/")
  tab.set_frame_rate(20)
  tab.click("Porter")
  expect becomes_true(10s, () => progress(tab).starts_with("There goes the porter."))

  ratings = ratings_for(:porter)
  expect tab.count(css(".hanging")) == ratings.size
  for id, rating in ratings {
    expect strands_drawn(tab, hanging(id)) == F64(rating.strands)
  }

  // The cables are called out from the hardest-working down.
  cables = [0, 1, 2].sorted_by(id => -ratings[id].load)
  expect tab.texts(css(".callouts text"))
    == cables.map(id => "Rope {id + 1}: {ratings[id].strands} strands")

  rows = weaves_of(Example.hanging_road.design.rigging)
  for i, name in ["Walkway 1", "Ties 1"] {
    cords = rows[i].cords.sorted_by(id => ratings[id].load)
    (least, most) = (ratings[cords[0]], ratings[cords[cords.size - 1]])

    // Drawing a whole row with one thickness would be noticed.
    expect least.strands < most.strands
    expect cells(tab)[12 + 4 * i..16 + 4 * i]
      == [name, "{cords.size} cords", "{most.load} kg", "{least.strands}–{most.strands}"]

    cord = drawn_rope(tab, cords[cords.size - 1])
    middle = cord.point_at(cord.length() / 2.0)
    trace_through(tab, [(middle.x, middle.y)])
    expect captions(tab) == ["A cord of {name}: {most.load} kg, {most.strands} strands"]
  }
}

test "a rope thickens by degrees, and keeps its strands as it falls" {
  set_time_limit(2m)
  tab = open_gorge()
  draw(tab, vee)
  var seen = List<F64>()
  for _ in 0..25 {
    seen.push(strands_drawn(tab, hanging(0)))
    wait(200ms)
  }

  expect seen == seen.sorted() and seen.any(strands => 1.2 < strands < 2.8)
  expect seen.first() == 1.0 and seen.last() == 3.0

  tab.click("Untie")
  draw(tab, [(11.0, 7.0), (11.0, 12.0)])
  expect strands_drawn(tab, ".falling") == 3.0
}

test "a rope is drawn wider for each strand up to 64, and no wider after that" {
  expect every strands in 1..64 { width_of(F64(strands)) < width_of(F64(strands + 1)) }
  expect width_of(65.0) == width_of(64.0)
}
