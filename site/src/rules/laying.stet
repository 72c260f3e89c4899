// The order to lay ropes in, so that each knot has a rope to go on.
import ./rope { End, Rope, RopeId }

// Lists each rope after those that it's tied to. It leaves out ropes that are tied in a ring, each
// to the next, and all that's tied to those.
pub fn laying_order(ropes: Map<RopeId, Rope>) -> List<RopeId> {
  claim each_lies_on_earlier(ropes, result)
  claim every later in 0..result.size { not result[..later].has(result[later]) }
  claim every id, rope in ropes {
    if can_lay(rope, result) { result.has(id) }
  }

  claim terminates

  var laid = List<RopeId>()
  loop {
    invariant laid.size <= ropes.size
    decreases ropes.size - laid.size

    found_before = laid.size
    for id, rope in ropes {
      if not laid.has(id) and can_lay(rope, laid) { laid.push(id) }
    }

    proof pigeonhole(laid, id => id, ropes.keys())
    if laid.size == found_before { return laid }
  }
}

fn can_lay(rope: Rope, laid: [RopeId]) -> Bool {
  is_ready(rope.start, laid) and is_ready(rope.finish, laid)
}

fn is_ready(end: End, laid: [RopeId]) -> Bool { end is not :knot(knot) or laid.has(knot.rope) }

spec fn each_lies_on_earlier(ropes: Map<RopeId, Rope>, order: [RopeId]) -> Bool {
  every i in 0..order.size {
    ropes.get(order[i]) is some(rope) and can_lay(rope, order[..i])
  }
}

// Whether no rope is tied to itself, directly or through others.
pub fn has_no_ring(ropes: Map<RopeId, Rope>) -> Bool {
  order = laying_order(ropes)
  every id, _ in ropes { order.has(id) }
}

// Whether this rope is tied to no rope that it wasn't tied to before, and those are still here.
pub spec fn has_no_new_host(was: Rope, now: Rope, after: Map<RopeId, Rope>) -> Bool {
  (if now.start is :knot(knot) { was.is_tied_to(knot.rope) and after.has(knot.rope) })
    and (if now.finish is :knot(knot) { was.is_tied_to(knot.rope) and after.has(knot.rope) })
}

// Ropes that could be laid still can, if none of them is tied to anything new.
pub proof fn can_still_be_laid(before: Map<RopeId, Rope>, after: Map<RopeId, Rope>) {
  require has_no_ring(before)
  require every id, was in before {
    if after.get(id) is some(now) { has_no_new_host(was, now, after) }
  }

  claim every id, _ in before {
    if after.has(id) { laying_order(after).has(id) }
  }

  are_laid_in_turn(before, after, laying_order(before), laying_order(before).size)
}

proof fn are_laid_in_turn(
  before: Map<RopeId, Rope>,
  after: Map<RopeId, Rope>,
  order: [RopeId],
  count: Size,
) {
  require each_lies_on_earlier(before, order), count <= order.size
  require every id, was in before {
    if after.get(id) is some(now) { has_no_new_host(was, now, after) }
  }

  claim every id in order[..count] {
    if after.has(id) { laying_order(after).has(id) }
  }

  if count > 0 { are_laid_in_turn(before, after, order, count - 1) }
}
