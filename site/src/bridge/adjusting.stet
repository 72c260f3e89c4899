// What adjusting a drawn rope does to the rigging, before anything is hung.
import ../rules/point { centimeters }
import ../rules/rigging { Rigging, has_end_moved, is_adrift, is_resized }
import ../rules/rope { End, Length, Rope, RopeId, Tip }
import ../rules/weave { are_evenly_spaced, weaves_of }
import ./refusal { Refusal }
import ./tying { shortest_stroke }

// The rigging with a rope longer by `amount` centimeters, or taken in if that's negative.
pub fn paid_out(rigging: Rigging, id: RopeId, amount: Int) -> Rigging {
  require rigging.ropes.has(id)
  claim if succeeds { is_paid_out(rigging.ropes, result.ropes, id, amount) }
  claim if succeeds { keeps_all_it_can(rigging, result, id, amount) }

  rope = rigging.ropes[id]
  if rope.length + amount < centimeters(shortest_stroke) { fail Refusal.too_little_left }
  length = Length.of(rope.length + amount) else fail Refusal.too_long
  added = added_at_start(rope, amount)
  lost = cords_lost(rigging, id, -added, length - added)

  var adjusted = copy rigging
  if not lost.is_empty() { adjusted.release(lost, []) }
  prove every other, now in adjusted.ropes { rigging.ropes.get(other) == now }
  prove every other, was in rigging.ropes {
    adjusted.ropes.has(other) or was.weft is not none or is_adrift(other, was, adjusted.ropes)
  }

  prove added == share_of_start(rope, amount)
  spec kept = adjusted
  adjusted.resize(id, length, added)
  prove every other: RopeId { adjusted.ropes.has(other) == kept.ropes.has(other) }
  prove every other, now in adjusted.ropes {
    every host: RopeId { now.is_tied_to(host) == kept.ropes[other].is_tied_to(host) }
  }

  adjusted
}

// One rope is longer by just that much, and each knot on it has kept its bit of rope. Nothing else
// has changed on any rope that's still up, and no drawn rope has gone that still had a hold.
pub spec fn is_paid_out(
  before: Map<RopeId, Rope>,
  after: Map<RopeId, Rope>,
  id: RopeId,
  amount: Int,
) -> Bool {
  before.get(id) is some(rope)
    and 50 <= rope.length + amount <= 8000
    and (every other, _ in after { before.has(other) })
    and every other, was in before {
      if after.get(other) is some(now) {
        is_resized(
          was,
          now,
          was.length + if other == id { amount } else { 0 },
          id,
          share_of_start(rope, amount),
        )
      } else {
        was.weft is not none or is_adrift(other, was, after)
      }
    }
}

// Where no knot is passed, nothing comes away, and the ropes keep their order.
pub spec fn keeps_all_it_can(before: Rigging, after: Rigging, id: RopeId, amount: Int) -> Bool {
  rope = before.ropes.get(id) else return false
  (length, added) = (rope.length + amount, share_of_start(rope, amount))
  if every _, other in before.ropes { other.is_tied_within(id, -added, length - added) } {
    after.is_resized_from(before, id, length, added)
  }
}

pub proof fn comes_back(first: Rigging, paid: Rigging, back: Rigging, id: RopeId, amount: Length) {
  require keeps_all_it_can(first, paid, id, amount), keeps_all_it_can(paid, back, id, -amount)
  claim back == first and back.ropes.keys() == first.ropes.keys()

  spec length = first.ropes[id].length
  spec added = share_of_start(first.ropes[id], amount)
  prove paid.is_resized_from(first, id, length + amount, added)
  prove share_of_start(paid.ropes[id], -amount) == -added
  prove every _, other in paid.ropes { other.is_tied_within(id, added, length + added) }
  prove back.is_resized_from(paid, id, length, -added)
  prove every other, was in first.ropes { back.ropes.get(other) == was }
}

spec fn share_of_start(rope: Rope, amount: Int) -> Int {
  if (rope.start == :loose) == (rope.finish == :loose) {
    amount / 2
  } else if rope.start == :loose {
    0
  } else {
    amount
  }
}

// Rope comes and goes at the tied end if just one is tied, and otherwise half at each.
pub fn added_at_start(rope: Rope, amount: Int) -> Int {
  match (rope.start == :loose, rope.finish == :loose) {
    (false, true) => amount
    (true, false) => 0
    else => amount / 2
  }
}

// The cords that come away if a rope only keeps what's between these two places.
fn cords_lost(rigging: Rigging, id: RopeId, from: Int, to: Int) -> List<RopeId> {
  claim if succeeds {
    every other, rope in rigging.ropes {
      (rope.is_tied_within(id, from, to) or result.has(other))
        and (if result.has(other) { rope.weft is not none })
        and every cord in result { not rope.is_tied_to(cord) }
    }
  }

  claim if every _, rope in rigging.ropes { rope.is_tied_within(id, from, to) } {
    succeeds and result.is_empty()
  }

  passed = rigging.ropes.filter((_, rope) => not rope.is_tied_within(id, from, to))
  if passed.any((_, rope) => not rope.is_cord()) { fail Refusal.passes_knot }

  remnants = weaves_of(rigging)
    .filter(row => row.cords.any(cord => passed.has(cord)))
    .map(row => row.cords.filter(cord => not passed.has(cord)))

  prove every cords in remnants {
    every cord in cords { rigging.ropes.get(cord)?.weft is not none }
  }

  // One cord is no row.
  lost = passed.keys() + remnants.filter(cords => cords.size == 1).flat_map(cords => copy cords)
  if rigging.ropes.any((_, rope) => lost.any(cord => rope.is_tied_to(cord))) {
    fail Refusal.knotted_cord
  }

  // Where a row's cords cross, one from its middle can be the nearest to the upper rope's end.
  if not remnants.all(cords => are_evenly_spaced(rigging, cords)) { fail Refusal.uneven_row }
  lost
}

// The rigging with one end of a rope tied somewhere else, or left loose.
pub fn with_end_moved(rigging: Rigging, id: RopeId, tip: Tip, end: End) -> Rigging {
  claim if succeeds { has_end_moved(rigging.ropes, result.ropes, id, tip, end) }

  var adjusted = copy rigging
  if not adjusted.move_end(id, tip, end) { fail Refusal.tied_back }
  adjusted
}
