// Draws and adjusts at random, beside a slow model of the rules for adjusting.
import json
import random
import ../crossing/trial { Trial }
import ../rules/design { Design }
import ../rules/point { Point }
import ../rules/rope { End, Knot, Rope, RopeId, Tip }
import ./bridge { Bridge }
import ./drag { Adjustment }
import ./examples { Example }
import ./helpers { make_a_stroke, somewhere_on }
import ./refusal { Refusal }

type Ropes = Map<RopeId, Rope>

fn knots_of(rope: Rope) -> List<Knot> {
  [rope.start, rope.finish].filter_map(end => if end is :knot(knot) { some(knot) } else { none })
}

fn is_on(rope: Rope, host: RopeId) -> Bool { knots_of(rope).any(knot => knot.rope == host) }

fn leads_to(ropes: Ropes, from: RopeId, to: RopeId) -> Bool {
  from == to or knots_of(ropes[from]).any(knot => leads_to(ropes, knot.rope, to))
}

fn without_the_fallen(ropes: Ropes) -> Ropes {
  var held = ropes.filter((_, rope) => rope.start is :anchor(_) or rope.finish is :anchor(_))
  loop {
    more = ropes.filter((id, rope) => {
      held.has(id) or held.any((other, holder) => is_on(rope, other) or is_on(holder, id))
    })

    if more.size == held.size { return more }
    held = more
  }
}

fn has_even_rows(ropes: Ropes) -> Bool {
  ropes.values().filter_map(rope => rope.weft).all(weft => {
    feet = ropes.values()
      .filter(rope => rope.weft == weft)
      .map(cord => Int(knots_of(cord)[0].place))
      .sorted()
    feet.size >= 2 and every i in 1..feet.size { feet[i] - feet[i - 1] == feet[1] - feet[0] }
  })
}

fn paid_out(ropes: Ropes, id: RopeId, amount: Int) -> Ropes {
  rope = ropes[id]
  length = rope.length + amount
  if length < 50 { fail Refusal.too_little_left }
  if length > 8000 { fail Refusal.too_long }

  (is_start_tied, is_finish_tied) = (rope.start != :loose, rope.finish != :loose)
  shift = if is_start_tied == is_finish_tied {
    amount / 2
  } else if is_start_tied {
    amount
  } else {
    0
  }

  var left = ropes.filter((_, other) => {
    knots_of(other).all(knot => knot.rope != id or 0 <= knot.place + shift <= length)
  })

  if ropes.any((other, was) => was.weft is none and not left.has(other)) {
    fail Refusal.passes_knot
  }

  left =
    left.filter((_, it) => it.weft is none or left.count((_, mate) => mate.weft == it.weft) > 1)
  if left.any((_, it) => knots_of(it).any(knot => not left.has(knot.rope))) {
    fail Refusal.knotted_cord
  }

  if not has_even_rows(left) { fail Refusal.uneven_row }
  left[id].length = length
  for _, edit other in left {
    if edit other.start is :knot(knot) and knot.rope == id { knot.place += shift }
    if edit other.finish is :knot(knot) and knot.rope == id { knot.place += shift }
  }

  without_the_fallen(left)
}

fn moved(take ropes: Ropes, id: RopeId, tip: Tip, end: End) -> Ropes {
  if end is :knot(knot) and leads_to(ropes, knot.rope, id) { fail Refusal.tied_back }
  if tip == :start { ropes[id].start = end } else { ropes[id].finish = end }
  without_the_fallen(ropes)
}

fn modeled(ropes: Ropes, adjustment: Adjustment) -> Ropes {
  match adjustment {
    :pay_out(id, amount) => paid_out(ropes, id, amount)
    :move_end(id, tip, grip) => moved(ropes, id, tip, grip.end)
  }
}

fn any_adjustment(bridge: Bridge, edit rng: random.Rng) -> Adjustment? {
  cables = bridge.design.rigging.ropes.filter((_, rope) => rope.weft is none).keys()
  if cables.is_empty() { return none }
  id = cables[rng.below(cables.size)]
  if rng.below(2) == 0 { return :pay_out(id, 10 * (rng.below(70) - 40)) }
  :move_end(id, Tip.all[rng.below(2)], bridge.grip_for(id, somewhere_on(bridge, edit rng), 0.5))
}

fn adjust_beside_the_model(edit bridge: Bridge, adjustment: Adjustment) {
  before = copy bridge.design
  marked = adjustment.losses(before.rigging)
  expected = modeled(before.rigging.ropes, adjustment) catch refusal {
    expect marked is none
    adjustment.make(edit bridge) catch given {
      expect given == refusal
      return
    }

    panic("an adjustment wasn't refused")
  }

  expect marked == before.rigging.ropes.keys().filter(id => not expected.has(id))
  adjustment.make(edit bridge) catch refusal {
    // Giving a rope more slack, or letting an end go, can't stop the ropes from reaching.
    eases = match adjustment {
      :pay_out(_, amount) => amount >= 0
      :move_end(_, _, grip) => grip.end == :loose
    }

    expect refusal is :out_of_grass | :overstrained or (refusal == :too_taut and not eases)
    return
  }

  ropes = bridge.design.rigging.ropes
  expect ropes == expected and ropes.keys() == expected.keys()
  if adjustment is :pay_out(id, amount) and amount > 0 {
    var back = copy bridge
    back.pay_out(id, -amount)
    expect json.encode<Design>(back.design) == json.encode<Design>(before)
  }
}

fn tinker(seed: Int) {
  var rng = random.new(seed), bridge = Example.all[seed % 3].bridge()
  for _ in 0..20 {
    if rng.below(3) > 0 and any_adjustment(bridge, edit rng) is some(adjustment) {
      adjust_beside_the_model(edit bridge, adjustment)
    } else {
      make_a_stroke(edit bridge, edit rng)
    }

    for _ in 0..rng.below(10) { bridge.advance(1.0 / 30.0, [], none) }
    expect has_even_rows(bridge.design.rigging.ropes)
    design: Design = copy bridge.design
    expect json.decode<Design>(json.encode(design)) == design
    _ = Trial(bridge, :villager)
  }
}

test "adjustments agree with the model, among strokes of every other kind" {
  set_time_limit(3m)
  tinker(each(0..30))
}

// Here a walkway is woven between tangled ropes, so its cords cross.
test "taking in once left a hole in a row" {
  set_time_limit(1m)
  tinker(1039)
}
