import ../rules/rope { Anchor, End, Knot, Weft }
import ../shapes { vee }
import ./helpers { course_of, draw, gorge, hardest_pull, line, overtaut, rested, rope_of, settle }

const left_peg = End.anchor(Anchor { side: :left, x: 800, y: 600 })
const right_peg = End.anchor(Anchor { side: :right, x: 2400, y: 600 })

test "a line becomes a rope of its own length, tied to the cliffs that it touches" {
  var bridge = gorge()
  draw(edit bridge, vee)
  expect rope_of(bridge, 0) == Rope { length: 2000, start: left_peg, finish: right_peg }

  // A catenary that's 20 long over a span of 16 sags by 5.31.
  settle(edit bridge)
  expect course_of(bridge, 0).point_at(10.0).distance_to(Point { x: 16.0, y: 11.31 }) < 0.02
}

test "a knot is tied where the line touches a rope, and stays there as both settle" {
  var bridge = gorge()
  draw(edit bridge, vee)
  draw(edit bridge, [(12.0, 9.0), (12.0, 12.995)])
  expect rope_of(bridge, 1)
    == Rope { length: 400, start: :knot(Knot { rope: 0, place: 500 }), finish: :loose }

  settle(edit bridge)
  expect course_of(bridge, 1).point_at(0.0) == course_of(bridge, 0).point_at(5.0)
  expect course_of(bridge, 1).point_at(0.0).y > 9.3
}

test "an end beside another rope's anchor shares it, and one a little lower gets its own" {
  var bridge = gorge()
  draw(edit bridge, vee)
  draw(edit bridge, [(8.1, 6.1), (16.0, 14.0), (24.1, 6.5)])
  expect rope_of(bridge, 1).start == left_peg
  expect rope_of(bridge, 1).finish == :anchor(Anchor { side: :right, x: 2410, y: 650 })
}

test "strokes that make nothing are refused, and change nothing" {
  var bridge = gorge()
  expect draw(edit bridge, [(12.0, 3.0), (20.0, 3.0)]) fails Refusal.unheld
  expect draw(edit bridge, [(7.0, 7.0)]) fails Refusal.too_short
  expect draw(edit bridge, [
    (1.0, 7.0), (31.0, 7.0), (1.0, 8.0), (31.0, 8.0),
  ]) fails Refusal.too_long
  expect bridge.draw_cliff(line([(3.0, 3.0), (3.5, 3.0)])) fails Refusal.tiny_cliff
  expect bridge.draw_cliff(line([(1.0, 5.0), (23.0, 5.0)])) fails Refusal.no_gap
  expect bridge.design == gorge().design
}

test "a rope can be from half a meter to 80 m long" {
  var bridge = gorge()
  expect draw(edit bridge, [(2.0, 7.0), (2.0, 7.49)]) fails Refusal.too_short
  expect draw(edit bridge, [(2.0, 7.0), (2.0, 87.01)]) fails Refusal.too_long
  draw(edit bridge, [(2.0, 7.0), (2.0, 7.5)])
  draw(edit bridge, [(4.0, 7.0), (4.0, 87.0)])
  expect [0, 1].map(id => Int(rope_of(bridge, id).length)) == [50, 8000]
}

test "the grass runs out at 700 m" {
  var bridge = gorge()
  for _ in 0..35 { draw(edit bridge, vee) }
  expect draw(edit bridge, vee) fails Refusal.out_of_grass
}

test "a redrawn cliff keeps the anchors that it still holds, and lets go of the rest" {
  var bridge = gorge()
  draw(edit bridge, vee)
  draw(edit bridge, [(7.0, 14.0), (7.0, 16.0)])
  bridge.draw_cliff(line([(2.0, 10.0), (8.0, 10.0), (8.0, 19.0)]))
  expect rope_of(bridge, 0) == Rope { length: 2000, start: :loose, finish: right_peg }
  expect rope_of(bridge, 1).start is :anchor(_)

  bridge.draw_cliff(line([(28.0, 6.0), (28.0, 19.0)]))
  expect bridge.net.courses().keys() == [1]
}

test "the grass also runs out at 400 pieces" {
  var design: Design = copy gorge().design
  for _ in 0..400 {
    _ = design.rigging.add(Rope { length: 50, start: left_peg, finish: :loose })
  }

  var bridge = rested(design)
  expect draw(edit bridge, vee) fails Refusal.out_of_grass
}

// A held-down cable under a straight one, with ties so tight that the ropes are only just within
// the 0.5% that they may give. No stroke cuts them that short, but a saved drawing can have them.
fn tightened() -> Bridge {
  var bridge = gorge()
  draw(edit bridge, [(8.0, 6.0), (24.0, 6.0)])
  draw(edit bridge, [(8.0, 9.0), (16.0, 10.0), (24.0, 9.0)])
  for x in [7.9, 24.1] { draw(edit bridge, [(16.0, 10.0), (x, 12.0)]) }

  var design: Design = copy bridge.design
  heads = [400, 515, 630, 744, 850, 965, 1079, 1194]
  for i, length in [293, 291, 289, 288, 290, 291, 292, 294] {
    _ = design.rigging.add(Rope {
      length,
      start: :knot(Knot { rope: 1, place: 401 + 115 * i }),
      finish: :knot(Knot { rope: 0, place: heads[i] }),
      weft: Weft { style: :ties, weave: 4 },
    })
  }

  rested(design)
}

test "ties that are too tight stay as they are until their row grows, and are then cut afresh" {
  var bridge = tightened()
  expect bridge.weave(:ties, line([(12.0, 7.5), (20.0, 7.5)])) fails Refusal.already_tied
  expect hardest_pull(bridge) > 20_000.0
  bridge.weave(:ties, line([(12.0, 7.5), (21.0, 7.5)]))
  expect hardest_pull(bridge) < 1000.0
}

test "a rope that's too heavy for taut ones to hold is refused, so the drawing can be restored" {
  set_time_limit(1m)
  var bridge = tightened(), refusals = List<Refusal>()
  for _ in 0..7 {
    settle(edit bridge)
    middle = course_of(bridge, 0).point_at(8.0)
    draw(edit bridge, [(middle.x, middle.y), (31.0, 1.0), (1.0, 1.0), (30.0, 3.0)]) catch refusal {
      refusals.push(refusal)
    }

    expect Bridge.at_rest(bridge.design) is not none
  }

  expect refusals == [:too_taut, :too_taut]
}

test "a bridge that couldn't be solved even when empty can't be drawn" {
  var bridge = overtaut()
  long_drop = [(16.0, 6.94), (16.0, 80.0)]
  draw(edit bridge, long_drop)
  expect draw(edit bridge, long_drop) fails Refusal.too_taut
}
