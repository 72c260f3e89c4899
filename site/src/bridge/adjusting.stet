// What adjusting a drawn rope does to the rigging, before anything is hung.
import ../rules/point { centimeters }
import ../rules/rigging { Rigging }
import ../rules/rope { End, Length, Rope, RopeId, Tip }
import ../rules/weave { weaves_of }
import ./refusal { Refusal }
import ./tying { shortest_stroke }

// The rigging with a rope longer by `amount` centimeters, or taken in if that's negative.
pub fn paid_out(rigging: Rigging, id: RopeId, amount: Int) -> Rigging {
  require rigging.ropes.has(id)

  rope = rigging.ropes[id]
  if rope.length + amount < centimeters(shortest_stroke) { fail Refusal.too_little_left }
  length = Length.of(rope.length + amount) else fail Refusal.too_long
  added = added_at_start(rope, amount)
  lost = cords_lost(rigging, id, -added, length - added)

  var adjusted = copy rigging
  if not lost.is_empty() { adjusted.release(lost, []) }
  adjusted.resize(id, length, added)
  adjusted
}

// Rope comes and goes at the tied end if just one is tied, and otherwise half at each.
pub fn added_at_start(rope: Rope, amount: Int) -> Int {
  match (rope.start == :loose, rope.finish == :loose) {
    (false, true) => amount
    (true, false) => 0
    else => amount / 2
  }
}

// The cords that come away if a rope only keeps what's between these two places.
fn cords_lost(rigging: Rigging, id: RopeId, from: Int, to: Int) -> List<RopeId> {
  passed = rigging.ropes.filter((_, rope) => not rope.is_tied_within(id, from, to))
  if passed.any((_, rope) => rope.weft is none) { fail Refusal.passes_knot }

  // One cord is no row.
  last_cords = weaves_of(rigging).flat_map(row => {
    left = row.cords.filter(cord => not passed.has(cord))
    if left.size == 1 and left.size < row.cords.size { left } else { [] }
  })

  lost = passed.keys() + last_cords
  if rigging.ropes.any((_, rope) => lost.any(cord => rope.is_tied_to(cord))) {
    fail Refusal.knotted_cord
  }

  lost
}

// The rigging with one end of a rope tied somewhere else, or left loose.
pub fn with_end_moved(rigging: Rigging, id: RopeId, tip: Tip, end: End) -> Rigging {
  var adjusted = copy rigging
  if not adjusted.move_end(id, tip, end) { fail Refusal.tied_back }
  adjusted
}
