// Which ropes have a path to an anchor.
import ./rope { Rope, RopeId }

// A knot holds both ways, so it doesn't matter which of the two ropes was tied to the other.
pub fn are_joined(ropes: Map<RopeId, Rope>, a: RopeId, b: RopeId) -> Bool {
  ropes.get(a) is some(first)
    and ropes.get(b) is some(second)
    and (first.is_tied_to(b) or second.is_tied_to(a))
}

// Lists the ropes that have a path to an anchor, each after the one that holds it up.
pub fn held_ropes(ropes: Map<RopeId, Rope>) -> List<RopeId> {
  // Nothing with a path is left out: the anchored ropes are listed, and so is all that they lead
  // to.
  claim every id, rope in ropes {
    if rope.is_anchored() { result.has(id) }
  }

  claim every id, _ in ropes {
    every other in result {
      if are_joined(ropes, id, other) { result.has(id) }
    }
  }

  // Nothing without a path gets in, so a ring of ropes can't hold itself up.
  claim each_hangs_from_an_earlier(ropes, result)

  var held = List<RopeId>()
  loop {
    found_before = held.size
    for id, rope in ropes {
      if held.has(id) { continue }
      if rope.is_anchored() or held.any(other => are_joined(ropes, id, other)) { held.push(id) }
    }

    if held.size == found_before { return held }
  }
}

pub spec fn each_hangs_from_an_earlier(ropes: Map<RopeId, Rope>, order: [RopeId]) -> Bool {
  every i in 0..order.size {
    ropes.get(order[i]) is some(rope)
      and (rope.is_anchored() or any j in 0..i { are_joined(ropes, order[i], order[j]) })
  }
}

// Whether a group has the anchored ropes, and all that's joined to its members.
pub spec fn is_closed(ropes: Map<RopeId, Rope>, group: [RopeId]) -> Bool {
  every id, rope in ropes {
    (if rope.is_anchored() { group.has(id) }) and every other in group {
      if are_joined(ropes, id, other) { group.has(id) }
    }
  }
}

// Such a group has every rope that has a path to an anchor.
pub proof fn paths_stay_inside(ropes: Map<RopeId, Rope>, order: [RopeId], group: [RopeId]) {
  require each_hangs_from_an_earlier(ropes, order), is_closed(ropes, group)
  claim every i in 0..order.size { group.has(order[i]) }

  if order.size > 0 { paths_stay_inside(ropes, order[..order.size - 1], group) }
}
