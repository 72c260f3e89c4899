// The order to lay ropes in, so that each knot has a rope to go on.
import ./rope { End, Rope, RopeId }

// Lists each rope after those that it's tied to. It leaves out ropes that are tied in a ring, each
// to the next, and all that's tied to those.
pub fn laying_order(ropes: Map<RopeId, Rope>) -> List<RopeId> {
  claim each_lies_on_earlier(ropes, result)
  claim every later in 0..result.size { not result[..later].has(result[later]) }
  claim every id, rope in ropes {
    if can_lay(rope, result) { result.has(id) }
  }

  var laid = List<RopeId>()
  loop {
    found_before = laid.size
    for id, rope in ropes {
      if not laid.has(id) and can_lay(rope, laid) { laid.push(id) }
    }

    if laid.size == found_before { return laid }
  }
}

fn can_lay(rope: Rope, laid: [RopeId]) -> Bool {
  is_ready(rope.start, laid) and is_ready(rope.finish, laid)
}

fn is_ready(end: End, laid: [RopeId]) -> Bool { end is not :knot(knot) or laid.has(knot.rope) }

spec fn each_lies_on_earlier(ropes: Map<RopeId, Rope>, order: [RopeId]) -> Bool {
  every i in 0..order.size {
    ropes.get(order[i]) is some(rope) and can_lay(rope, order[..i])
  }
}

// Whether no rope is tied to itself, directly or through others.
pub fn has_no_ring(ropes: Map<RopeId, Rope>) -> Bool {
  order = laying_order(ropes)
  every id, _ in ropes { order.has(id) }
}
