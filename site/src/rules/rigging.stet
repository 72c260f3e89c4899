// All the ropes that are hanging, and how they're tied.
import json { Json }
import ./course { Course }
import ./laying { can_still_be_laid, has_no_ring }
import ./rope { Anchor, End, Length, Rope, RopeId, Tip }
import ./support {
  are_joined, each_hangs_from_an_earlier, held_ropes, is_closed, paths_stay_inside,
}

pub type Rigging {
  pub readonly ropes: Map<RopeId, Rope> = Map(),
  // The ropes in an order that shows what holds each one up.
  order: List<RopeId> = [],
  pub readonly next_id: RopeId = 0,
}
  claim every id, _ in @ropes { id < @next_id }

  // Every rope has a path to an anchor.
  // allow(slow-guard): A drawing has a few hundred ropes, and is only read from this browser.
  claim each_hangs_from_an_earlier(@ropes, @order) and every id, _ in @ropes { @order.has(id) }

  // Every knot is somewhere along a rope that's still here, and no rope is tied back to itself.
  claim has_sound_knots(@ropes)
  claim has_no_ring(@ropes)

  // Unless a rope is adjusted, no rope changes its length and no knot slides.
  claim every method except [move_end, resize] { keeps_lengths_and_knots(old @ropes, @ropes) }

pub Rigging is Json

fn can_tie(ropes: Map<RopeId, Rope>, end: End) -> Bool {
  :knot(knot) = end else return true
  ropes.get(knot.rope) is some(host) and knot.place <= host.length
}

fn has_sound_knots(ropes: Map<RopeId, Rope>) -> Bool {
  every _, rope in ropes { can_tie(ropes, rope.start) and can_tie(ropes, rope.finish) }
}

pub spec fn keeps_lengths_and_knots(before: Map<RopeId, Rope>, after: Map<RopeId, Rope>) -> Bool {
  every id, was in before {
    if after.get(id) is some(now) {
      now.length == was.length
        and keeps_knot(was.start, now.start, after)
        and keeps_knot(was.finish, now.finish, after)
    }
  }
}

// A knot only comes undone when the rope that it's on has gone.
spec fn keeps_knot(was: End, now: End, after: Map<RopeId, Rope>) -> Bool {
  if was is :knot(knot) {
    now == if after.has(knot.rope) { was } else { End.loose }
  }
}

// Whether each rope that's still here has all the knots that it had.
pub spec fn keeps_every_knot(before: Map<RopeId, Rope>, after: Map<RopeId, Rope>) -> Bool {
  every id, was in before {
    if after.get(id) is some(now) {
      (was.start is not :knot(_) or now.start == was.start)
        and (was.finish is not :knot(_) or now.finish == was.finish)
    }
  }
}

pub fn Rigging.new() -> Rigging { Rigging {} }

// The ropes that someone drew, from the oldest.
pub fn Rigging.cables(self) -> Map<RopeId, Rope> { @ropes.filter((_, rope) => not rope.is_cord()) }

pub fn Rigging.cables_among(self, courses: Map<RopeId, Course>) -> Map<RopeId, Course> {
  courses.filter((id, _) => not @ropes[id].is_cord())
}

// Whether this is a cord between these two cables, either way up, that has nothing tied to it.
pub fn Rigging.is_bare_cord(self, id: RopeId, lower: RopeId, upper: RopeId) -> Bool {
  @ropes.get(id) is some(rope)
    and (rope.is_cord_between(lower, upper) or rope.is_cord_between(upper, lower))
    and @ropes.all((_, other) => not other.is_tied_to(id))
}

// Hangs a rope and returns its id. It returns none for a rope that nothing here would hold.
pub fn Rigging.add(edit self, rope: Rope) -> RopeId? {
  spec is_tied = rope.start != :loose or rope.finish != :loose
  claim (result is not none)
    == (is_tied and can_tie(old @ropes, rope.start) and can_tie(old @ropes, rope.finish))
  claim if result is some(id) { @ropes.get(id) == rope and not (old @ropes).has(id) }
  claim every id, other in old @ropes { @ropes.get(id) == other }
  claim every id, _ in @ropes { (old @ropes).has(id) or result == id }
  claim if result is some(id) { id == old @next_id and @next_id == id + 1 }

  if rope.start == :loose and rope.finish == :loose { return none }
  id = @next_id
  if not can_tie(@ropes, rope.start) or not can_tie(@ropes, rope.finish) { return none }
  @ropes[id] = rope
  @order.push(id)
  @next_id += 1
  proof can_still_be_laid(old @ropes, @ropes)
  id
}

// Takes away some ropes and some anchors, and with them just the ropes that then have no path to an
// anchor.
pub fn Rigging.release(edit self, ropes: [RopeId], anchors: [Anchor]) {
  spec left = without(old @ropes, ropes, anchors)
  claim every id: RopeId {
    @ropes.get(id) == if held_ropes(left).has(id) { left.get(id) } else { none }
  }

  claim is_left_after(old @ropes, @ropes, ropes, anchors)
  claim if ropes.is_empty() { keeps_every_knot(old @ropes, @ropes) }

  proof untying_leaves_knots(@ropes, ropes, anchors)
  remaining = without(@ropes, ropes, anchors)
  prove every a, _ in remaining {
    every b, _ in remaining {
      if are_joined(@ropes, a, b) { are_joined(remaining, a, b) }
    }
  }

  (@ropes, @order) = only_held(remaining)
  proof can_still_be_laid(old @ropes, @ropes)
}

// What has to be true once some ropes and anchors have been taken away.
pub spec fn is_left_after(
  before: Map<RopeId, Rope>,
  after: Map<RopeId, Rope>,
  ropes: [RopeId],
  anchors: [Anchor],
) -> Bool {
  // A rope that stays has only lost the ends that were tied to those.
  (every id, now in after {
    not ropes.has(id) and before.get(id)?.untied_from(ropes, anchors) == now
  })
    // A rope stays if it still has an anchor, or is joined to one that stays.
    and every id, was in before {
      if not ropes.has(id) {
        (if was.untied_from(ropes, anchors).is_anchored() { after.has(id) })
          and every other, _ in after {
            if are_joined(before, id, other) { after.has(id) }
          }
      }
    }
}

// Ties one end of a rope somewhere else, and takes away the ropes that then have no path to an
// anchor. It returns false if that would tie the rope back to itself.
pub fn Rigging.move_end(edit self, id: RopeId, tip: Tip, end: End) -> Bool {
  require @ropes.has(id), can_tie(@ropes, end)
  claim if result {
    has_end_moved(old @ropes, @ropes, id, tip, end)
  } else {
    identical(self, old self)
  }

  var moved = copy @ropes
  moved[id] = @ropes[id].with_end(tip, end)
  if not has_no_ring(moved) { return false }
  (@ropes, @order) = only_held(moved)
  proof can_still_be_laid(moved, @ropes)
  true
}

// Just that end has changed, on any rope that's still up. A rope stays if it has an anchor, or is
// tied to one that stays, or one that stays is tied to it.
pub spec fn has_end_moved(
  before: Map<RopeId, Rope>,
  after: Map<RopeId, Rope>,
  id: RopeId,
  tip: Tip,
  end: End,
) -> Bool {
  (every other, _ in after { before.has(other) }) and every other, was in before {
    now = if other == id { was.with_end(tip, end) } else { was }
    if after.has(other) { after.get(other) == now } else { is_adrift(other, now, after) }
  }
}

pub spec fn is_adrift(id: RopeId, rope: Rope, hanging: Map<RopeId, Rope>) -> Bool {
  not rope.is_anchored()
    and every other, held in hanging { not rope.is_tied_to(other) and not held.is_tied_to(id) }
}

// Gives a rope a new length, of which `added` is put in before its start, or taken from there if
// it's negative. Each knot on it stays on its own bit of rope.
pub fn Rigging.resize(edit self, id: RopeId, length: Length, added: Int) {
  require every _, rope in @ropes { rope.is_tied_within(id, -added, length - added) }
  claim @is_resized_from(old self, id, length, added)

  for other, edit rope in @ropes {
    invariant @ropes.keys() == (old @ropes).keys()
    invariant every it, was in old @ropes {
      @ropes.get(it) is some(now)
        and if _rest.has(it) {
          now == was
        } else {
          is_resized(was, now, if it == id { length } else { was.length }, id, added)
        }
    }

    rope = Rope {
      ..rope,
      length: if other == id { length } else { rope.length },
      start: rope.start.shifted(id, added),
      finish: rope.finish.shifted(id, added),
    }
  }

  proof can_still_be_laid(old @ropes, @ropes)
}

pub spec fn Rigging.is_resized_from(
  self,
  before: Rigging,
  id: RopeId,
  length: Int,
  added: Int,
) -> Bool {
  (@order, @next_id) == (before.order, before.next_id)
    and @ropes.keys() == before.ropes.keys()
    and every other, was in before.ropes {
      @ropes.get(other) is some(now)
        and is_resized(was, now, if other == id { length } else { was.length }, id, added)
    }
}

pub spec fn is_resized(was: Rope, now: Rope, length: Int, host: RopeId, added: Int) -> Bool {
  now.length == length
    and now.weft == was.weft
    and keeps_its_bit(was.start, now.start, host, added)
    and keeps_its_bit(was.finish, now.finish, host, added)
}

spec fn keeps_its_bit(was: End, now: End, host: RopeId, added: Int) -> Bool {
  if was is :knot(knot) and knot.rope == host {
    now is :knot(moved) and moved.rope == host and moved.place == knot.place + added
  } else {
    now == was
  }
}

// Hangs new cords between two cables, and takes away some bare ones that were there.
pub fn Rigging.reweave(edit self, lower: RopeId, upper: RopeId, bare: [RopeId], cords: [Rope]) {
  proved require every id in bare { @is_bare_cord(id, lower, upper) }
  proved require not cords.is_empty() and every cord in cords { cord.is_cord_between(lower, upper) }

  // Nothing else falls or comes undone, even if the bare cords were all that held a cable up.
  claim every id, was in old @ropes {
    @ropes.get(id) == if bare.has(id) { none } else { was }
  }

  claim every i, cord in cords { @ropes.get(old @next_id + i) == cord }

  spec first = @next_id
  for at, cord in cords {
    invariant @next_id == first + at
    invariant every id, was in old @ropes { @ropes.get(id) == was }
    invariant every i in 0..at { @ropes.get(first + i) == cords[i] }
    invariant every id, rope in @ropes {
      (old @ropes).has(id) or rope.is_cord_between(lower, upper)
    }

    if @add(cord) is none { panic("a cord is tied to nothing") }
  }

  // The old cords go last, since they may be all that holds one of the cables up.
  spec woven = self
  prove every id in bare { @is_bare_cord(id, lower, upper) }
  prove @ropes.get(first) == cords[0]
  @release(bare, [])
  proof bare_cords_hold_nothing(woven, @ropes, lower, upper, bare, first)
  prove every _, rope in woven.ropes { rope.untied_from(bare, []) == rope }
  prove every id, rope in woven.ropes { bare.has(id) or @ropes.get(id) == rope }
}

// Any path to an anchor that went through a bare cord can go through `other` instead.
proof fn bare_cords_hold_nothing(
  before: Rigging,
  after: Map<RopeId, Rope>,
  lower: RopeId,
  upper: RopeId,
  bare: [RopeId],
  other: RopeId,
) {
  require every id in bare { before.is_bare_cord(id, lower, upper) }
  require not bare.has(other)
  require before.ropes.get(other) is some(cord) and cord.is_cord_between(lower, upper)
  require is_left_after(before.ropes, after, bare, [])
  claim every id, _ in before.ropes { bare.has(id) or after.has(id) }

  prove not bare.has(lower) and not bare.has(upper)
  prove are_joined(before.ropes, other, lower) and are_joined(before.ropes, lower, other)
  prove are_joined(before.ropes, other, upper) and are_joined(before.ropes, upper, other)
  prove after.has(lower) == after.has(upper)

  safe = before.ropes.keys().filter(id => after.has(stand_in(id, bare, lower)))
  prove every a, _ in before.ropes {
    every b in safe {
      if are_joined(before.ropes, a, b) { after.has(stand_in(a, bare, lower)) }
    }
  }

  paths_stay_inside(before.ropes, before.order, safe)
}

spec fn stand_in(id: RopeId, bare: [RopeId], cable: RopeId) -> RopeId {
  if bare.has(id) { cable } else { id }
}

// The ropes that have a path to an anchor, and the order that shows it.
fn only_held(all: Map<RopeId, Rope>) -> (Map<RopeId, Rope>, List<RopeId>) {
  proved require has_sound_knots(all)
  claim result.1 == held_ropes(all)
  claim every id: RopeId {
    result.0.get(id) == if result.1.has(id) { all.get(id) } else { none }
  }

  claim each_hangs_from_an_earlier(result.0, result.1) and is_closed(all, result.1)

  // A rope that stays is never tied to one that falls.
  claim has_sound_knots(result.0)

  held = held_ropes(all)
  prove every id, rope in all {
    if held.has(id) and rope.start is :knot(knot) {
      are_joined(all, knot.rope, id) and held.has(knot.rope)
    }
  }

  prove every id, rope in all {
    if held.has(id) and rope.finish is :knot(knot) {
      are_joined(all, knot.rope, id) and held.has(knot.rope)
    }
  }

  var kept = copy all
  kept.retain((id, _) => held.has(id))
  (kept, held)
}

// What's left of `all` without these ropes and anchors. An end that was tied to one is loose.
fn without(all: Map<RopeId, Rope>, ropes: [RopeId], anchors: [Anchor]) -> Map<RopeId, Rope> {
  claim every id: RopeId { result.has(id) == (all.has(id) and not ropes.has(id)) }
  claim every id, was in all {
    if not ropes.has(id) { result.get(id) == was.untied_from(ropes, anchors) }
  }

  var left = Map<RopeId, Rope>()
  for id, rope in all {
    if not ropes.has(id) { left[id] = rope.untied_from(ropes, anchors) }
  }

  left
}

proof fn untying_leaves_knots(all: Map<RopeId, Rope>, ropes: [RopeId], anchors: [Anchor]) {
  require has_sound_knots(all)
  claim has_sound_knots(without(all, ropes, anchors))
  claim keeps_lengths_and_knots(all, without(all, ropes, anchors))
}
