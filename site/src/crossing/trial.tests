import random
import ../bridge/helpers { cables_at, draw, gorge, line, make_a_stroke, overtaut }
import ../physics/net { Net }
import ../rules/course { Course }
import ../shapes { vee, zigzag }

// Runs the bridge and its trial together, as the page does, until the trial reaches this stage.
fn run_until(edit trial: Trial, edit bridge: Bridge, stage: Stage) {
  for _ in 0..2000 {
    if trial.stage == stage { return }
    bridge.advance(1.0 / 30.0, trial.burdens(), none)
    trial.advance(1.0 / 30.0, bridge.net.top_speed())
  }

  panic("the trial never got to {stage}")
}

fn rated(take bridge: Bridge, party: Party) -> List<(Int, Int)> {
  var trial = Trial(bridge, party)
  run_until(edit trial, edit bridge, :thickening)
  trial.ratings.values().map(rating => (Int(rating.load), rating.strands))
}

// This rope is 20 m long, over a span of 16 m.
fn vee_bridge() -> Bridge {
  var bridge = gorge()
  draw(edit bridge, vee)
  bridge
}

// These loads were worked out apart from this code, from the equations of catenaries that meet
// under a weight. They peak near an end, at 70.1, 109.9 and 199.4 kg. In the middle they're only
// 61.3, 94.6 and 174.6.
test "a rope is rated for the worst place that the party can stand" {
  expect rated(vee_bridge(), :villager) == [(71, 3)]
  expect rated(vee_bridge(), :porter) == [(110, 5)]
  expect rated(vee_bridge(), :herder) == [(200, 8)]
}

// The way back over one of these ropes is the way over the other, and the two ways differ.
test "a rope is rated for the herder's way back as well as the way over" {
  (left, right) = each((6.0, 10.0), (10.0, 6.0))
  var bridge = gorge()
  draw(edit bridge, [(8.0, left), (16.0, 12.0), (24.0, right)])
  expect rated(bridge, :herder) == [(249, 10)]
}

test "with no way across, a rope is rated for what hangs from it" {
  var bridge = gorge()
  draw(edit bridge, [(8.0, 6.0), (18.0, 6.0)])
  draw(edit bridge, [(18.0, 6.0), (18.0, 1.0), (10.0, 1.0), (10.0, 3.9)])
  expect rated(bridge, :porter) == [(26, 2), (16, 1)]
}

test "a bare rope waits for someone to be sent, and nobody sets out before it's thickened" {
  var bridge = vee_bridge(), trial = Trial(bridge, :villager)
  trial.send()
  expect trial.stage == :settling and trial.strands_shown(0) == 1.0
  run_until(edit trial, edit bridge, :ready)
  expect trial.strands_shown(0) == 3.0
  trial.send()
  run_until(edit trial, edit bridge, :arrived)
  expect trial.burdens().is_empty() and trial.can_send()
}

test "on a narrow cliff the party moves up, and sets out from there, but doesn't wait on the ropes" {
  (lip, leader) = each((8.0, 6.4), (4.0, 3.0), (2.0, 2.0))
  var bridge = gorge()
  bridge.draw_cliff(line([(0.0, 6.0), (lip, 6.0), (lip, 19.0)]))
  draw(edit bridge, [(lip, 6.0), (16.0, 9.0), (24.0, 6.0)])
  var trial = Trial(bridge, :herder)
  waiting = trial.feet[0]
  expect trial.route?.course_on(bridge.rest).point_at(waiting).x.is_near(leader, 0.05) == true

  run_until(edit trial, edit bridge, :ready)
  trial.send()
  expect trial.feet[0] == waiting
}

test "a walkway is crossed unasked, and no rope is pulled much harder than its rating says" {
  var bridge = cables_at([6.0, 9.0, 10.0])
  bridge.weave(:ties, line(zigzag(10.0, 22.0, 7.0, 9.0)))
  bridge.weave(:walkway, line(zigzag(9.0, 23.0, 9.4, 10.0)))
  var trial = Trial(bridge, :herder)
  run_until(edit trial, edit bridge, :crossing)
  for _ in ["over", "back"] {
    var hardest = 0.0
    while trial.stage == :crossing {
      bridge.advance(1.0 / 30.0, trial.burdens(), none)
      trial.advance(1.0 / 30.0, 0.0)
      for id, pull in bridge.net.pulls_by_rope() {
        hardest = max(hardest, (pull - 5.0) / F64(trial.ratings.get(id)?.load else 1))
      }
    }

    expect 0.95 < hardest < 1.1
    trial.send()
  }
}

// Walks the party to the other side, and sends them again at every step. Nobody jumps or goes
// backward, the leader keeps the pace, and a llama that's on the ropes is 2 m behind.
fn expect_a_steady_walk(edit trial: Trial, route: Route, onward: F64) {
  nodes = route.distances_to_nodes()
  while trial.stage != :arrived {
    before = copy trial.feet
    trial.send()
    trial.advance(0.1, 0.0)
    for i, along in trial.feet {
      stride = (along - before[i]) * onward
      expect 0.0 <= stride < 0.1901
      if i == 0 and trial.stage == :crossing { expect stride.is_near(0.19, 1e-9) }
      if i == 1 and nodes[0] < along < nodes[nodes.size - 1] {
        expect ((trial.feet[0] - along) * onward).is_near(2.0, 1e-9)
      }
    }
  }
}

test "on any drawing they go to and fro without a jump, and stop on each cliff's top in turn" {
  set_time_limit(3m)
  var bridge = gorge(), rng = random.new(each(0..24))
  for _ in 0..8 { make_a_stroke(edit bridge, edit rng) }
  var trial = Trial(bridge, each(Party.porter, Party.herder))
  route = copy trial.route else return
  while trial.stage is :settling | :thickening { trial.advance(0.1, 0.0) }
  if trial.stage is :too_low | :unsolved { return }

  for (goal, onward) in [
    (Side.right, 1.0),
    (Side.left, -1.0),
    (Side.right, 1.0),
    (Side.left, -1.0),
  ] {
    waiting = copy trial.feet
    trial.send()
    expect trial.feet == waiting and trial.stage == :crossing
    expect_a_steady_walk(edit trial, route, onward)

    cliff = bridge.design.cliff(goal) else panic("no cliff")
    for along in trial.feet {
      expect Course.through(cliff.ground).distance_to(route.course_on(bridge.rest).point_at(along))
        < 1e-6
    }
  }
}

test "the llama stands still until the herder has passed it" {
  var bridge = vee_bridge(), trial = Trial(bridge, :herder)
  run_until(edit trial, edit bridge, :ready)
  trial.send()
  expect trial.is_walking(0) and trial.is_walking(1)
  run_until(edit trial, edit bridge, :arrived)
  llama = trial.feet[1]

  // The herder has 4 m to go, at 1.9 m a second.
  trial.send()
  trial.advance(2.1, 0.0)
  expect trial.is_walking(0) and not trial.is_walking(1) and trial.feet[1] == llama
  trial.advance(0.1, 0.0)
  expect trial.is_walking(1) and trial.feet[1] < llama
}

fn expect_nobody_to_cross(take trial: Trial) {
  for _ in 0..300 {
    trial.advance(1.0 / 30.0, 0.0)
    trial.send()
    expect trial.stage is :settling | :unsolved and trial.burdens().is_empty()
  }

  expect trial.stage == :unsolved and trial.ratings.is_empty()
  expect not trial.can_send() and not trial.is_busy()
}

test "nobody is sent, and no rope is rated, if one place on the route can't be solved" {
  var bridge = overtaut(), trial = Trial(bridge, :herder)
  expect trial.stage == :settling and trial.route is not none
  expect_nobody_to_cross(trial)

  // A lighter party's loads can be worked out, so it may go.
  trial.restart(bridge, :porter)
  run_until(edit trial, edit bridge, :ready)
  expect trial.can_send()
}

// Whether anyone gets onto the ropes, by themselves or by being sent at every chance.
fn sets_out(take trial: Trial) -> Bool {
  for _ in 0..300 {
    trial.advance(1.0 / 30.0, 0.0)
    trial.send()
    if trial.stage == :crossing { return true }
  }

  false
}

// Two share the rope between them, so neither goes as low as the villager would alone.
test "whether the ropes are too low is worked out afresh for each party and each change" {
  var bridge = gorge()
  draw(edit bridge, [(8.0, 7.0), (16.0, 17.47), (24.0, 7.0)])
  var trial = Trial(bridge, :villager)
  run_until(edit trial, edit bridge, :too_low)
  expect not trial.can_send() and not trial.is_busy() and trial.ratings.size == 1

  trial.restart(bridge, :herder)
  expect sets_out(trial)
  trial.restart(bridge, :porter)
  expect not sets_out(trial)

  bridge.untie([0])
  draw(edit bridge, [(8.0, 7.0), (16.0, 17.0), (24.0, 7.0)])
  trial.restart(bridge, :porter)
  expect sets_out(trial)
}

test "no other route is sought when the easiest is too low" {
  var bridge = gorge()
  for y in [13.0, 14.0] { draw(edit bridge, [(8.0, y), (16.0, y + 3.6), (24.0, y)]) }
  bridge.weave(:walkway, line([(8.3, 13.6), (16.0, 17.1), (23.7, 13.6)]))
  var trial = Trial(bridge, :porter)
  expect trial.route?.has_deck() == true
  run_until(edit trial, edit bridge, :too_low)
}

// A plain survey, which stands the party every 5 cm along its route, and finds their lowest feet.
// The llama is `llama_ahead` meters further along than the herder.
fn lowest_feet(bridge: Bridge, route: Route, party: Party, llama_ahead: F64) -> F64 {
  var lowest = 0.0, net: Net = copy bridge.rest
  for step in 0..(route.length() * 20.0).to_int_clamped() {
    lead = F64(step) / 20.0
    feet: List<F64> = if party == :herder { [lead, lead + llama_ahead] } else { [lead] }
    net = net.settled_under(party.burdens(route, feet)) else panic("a load couldn't be borne")
    for along in feet { lowest = max(lowest, route.course_on(net).point_at(along).y) }
  }

  lowest
}

test "the herder doesn't set out over a rope that would only be too low on the way back" {
  var bridge = gorge()
  draw(edit bridge, [(8.0, 14.0), (16.0, 16.8), (24.0, 6.0)])
  var trial = Trial(bridge, :herder)
  route = trial.route else panic("no route")
  expect lowest_feet(bridge, route, :herder, -2.0) < 17.4 < lowest_feet(bridge, route, :herder, 2.0)
  run_until(edit trial, edit bridge, :too_low)
}

type Height = Int where 6 <= it <= 14
type Decimeters = Int where 0 <= it <= 12

test "a party sets out just when its feet would stay out of the river, wherever it stood" (
  party: Party,
  ends: (Height, Height),
  depth: Decimeters,
  has_walkway: Bool,
  has_tail: Bool,
) {
  set_time_limit(10m)
  var bridge = gorge()
  (left, middle, right) = (F64(ends.0), 16.9 + F64(depth) / 10.0, F64(ends.1))
  draw(edit bridge, [(8.0, left), (16.0, middle), (24.0, right)])
  if has_walkway {
    draw(edit bridge, [(8.0, left - 1.0), (16.0, middle - 1.0), (24.0, right - 1.0)])
    bridge.weave(:walkway, line([(8.3, left - 0.4), (16.0, middle - 0.5), (23.7, right - 0.4)]))
  }

  // A rope that trails in the river is no part of the route, so it stops nobody.
  if has_tail { draw(edit bridge, [(16.0, middle), (16.0, 19.0)]) }

  trial = Trial(bridge, party)
  route = trial.route else return
  var lowest = lowest_feet(bridge, route, party, -2.0)
  if party == :herder { lowest = max(lowest, lowest_feet(bridge, route, party, 2.0)) }

  // The plain survey can step over the very lowest place.
  if lowest > 17.4 { expect not sets_out(trial) }
  if lowest < 17.38 { expect sets_out(trial) }
}
