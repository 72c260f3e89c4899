// All the ropes that are hanging, and how they're tied.
import json { Json }
import ./rope { Anchor, End, Rope, RopeId }
import ./support { are_joined, each_hangs_from_an_earlier, held_ropes }

pub type Rigging {
  pub readonly ropes: Map<RopeId, Rope> = Map(),
  // The ropes in an order that shows what holds each one up.
  order: List<RopeId> = [],
  pub readonly next_id: RopeId = 0,
}
  claim every id, _ in @ropes { id < @next_id }

  // Every rope has a path to an anchor.
  // allow(slow-guard): A drawing has a few hundred ropes, and is only read from this browser.
  claim each_hangs_from_an_earlier(@ropes, @order) and every id, _ in @ropes { @order.has(id) }

  // Every knot is somewhere along an older rope that's still here.
  claim has_sound_knots(@ropes)

  // Whatever is done to the rigging, no rope changes its length and no knot slides.
  claim every method { keeps_lengths_and_knots(old @ropes, @ropes) }

pub Rigging is Json

fn can_tie(ropes: Map<RopeId, Rope>, id: RopeId, end: End) -> Bool {
  :knot(knot) = end else return true
  knot.rope < id and ropes.get(knot.rope) is some(host) and knot.place <= host.length
}

fn has_sound_knots(ropes: Map<RopeId, Rope>) -> Bool {
  every id, rope in ropes {
    can_tie(ropes, id, rope.start) and can_tie(ropes, id, rope.finish)
  }
}

spec fn keeps_lengths_and_knots(before: Map<RopeId, Rope>, after: Map<RopeId, Rope>) -> Bool {
  every id, was in before {
    if after.get(id) is some(now) {
      now.length == was.length
        and keeps_knot(was.start, now.start, after)
        and keeps_knot(was.finish, now.finish, after)
    }
  }
}

// A knot only comes undone when the rope that it's on has gone.
spec fn keeps_knot(was: End, now: End, after: Map<RopeId, Rope>) -> Bool {
  if was is :knot(knot) {
    now == if after.has(knot.rope) { was } else { End.loose }
  }
}

pub fn Rigging.new() -> Rigging { Rigging {} }

// Whether a rope runs from one of these two to the other, and has nothing tied to it.
pub fn Rigging.only_joins(self, id: RopeId, first: RopeId, second: RopeId) -> Bool {
  @ropes.get(id) is some(rope)
    and rope.start.is_on(first)
    and rope.finish.is_on(second)
    and not @ropes.any((_, other) => other.is_tied_to(id))
}

// Hangs a rope and returns its id. It returns none for a rope that nothing here would hold.
pub fn Rigging.add(edit self, rope: Rope) -> RopeId? {
  spec is_tied = rope.start != :loose or rope.finish != :loose
  claim (result is not none)
    == (is_tied
      and can_tie(old @ropes, old @next_id, rope.start)
      and can_tie(old @ropes, old @next_id, rope.finish))
  claim if result is some(id) { @ropes.get(id) == rope and not (old @ropes).has(id) }
  claim every id, other in old @ropes { @ropes.get(id) == other }

  if rope.start == :loose and rope.finish == :loose { return none }
  id = @next_id
  if not can_tie(@ropes, id, rope.start) or not can_tie(@ropes, id, rope.finish) { return none }
  @ropes[id] = rope
  @order.push(id)
  @next_id += 1
  id
}

// Takes away some ropes and some anchors, and with them just the ropes that then have no path to an
// anchor.
pub fn Rigging.release(edit self, ropes: [RopeId], anchors: [Anchor]) {
  spec left = without(old @ropes, ropes, anchors)
  claim every id: RopeId {
    @ropes.get(id) == if held_ropes(left).has(id) { left.get(id) } else { none }
  }

  proof untying_leaves_knots(@ropes, ropes, anchors)
  (@ropes, @order) = only_held(without(@ropes, ropes, anchors))
}

// The ropes that have a path to an anchor, and the order that shows it.
fn only_held(all: Map<RopeId, Rope>) -> (Map<RopeId, Rope>, List<RopeId>) {
  proved require has_sound_knots(all)
  claim result.1 == held_ropes(all)
  claim every id: RopeId {
    result.0.get(id) == if result.1.has(id) { all.get(id) } else { none }
  }

  claim each_hangs_from_an_earlier(result.0, result.1)

  // A rope that stays is never tied to one that falls.
  claim has_sound_knots(result.0)

  held = held_ropes(all)
  prove every id, rope in all {
    if held.has(id) and rope.start is :knot(knot) {
      are_joined(all, knot.rope, id) and held.has(knot.rope)
    }
  }

  prove every id, rope in all {
    if held.has(id) and rope.finish is :knot(knot) {
      are_joined(all, knot.rope, id) and held.has(knot.rope)
    }
  }

  var kept = copy all
  kept.retain((id, _) => held.has(id))
  (kept, held)
}

// What's left of `all` without these ropes and anchors. An end that was tied to one is loose.
fn without(all: Map<RopeId, Rope>, ropes: [RopeId], anchors: [Anchor]) -> Map<RopeId, Rope> {
  claim every id: RopeId { result.has(id) == (all.has(id) and not ropes.has(id)) }
  claim every id, was in all {
    if not ropes.has(id) { result.get(id) == was.untied_from(ropes, anchors) }
  }

  var left = Map<RopeId, Rope>()
  for id, rope in all {
    if not ropes.has(id) { left[id] = rope.untied_from(ropes, anchors) }
  }

  left
}

proof fn untying_leaves_knots(all: Map<RopeId, Rope>, ropes: [RopeId], anchors: [Anchor]) {
  require has_sound_knots(all)
  claim has_sound_knots(without(all, ropes, anchors))
  claim keeps_lengths_and_knots(all, without(all, ropes, anchors))
}
