// A design that's fit to go on the page, since it's within the limits and its ropes can hang.
import ../physics/mesh { Mesh }
import ../physics/net { Net }
import ../rules/design { Design }
import ./refusal { Refusal }

// Past these, the page would be too slow to enjoy. The length is in centimeters.
const most_rope = 70_000
const most_pieces = 400

// `rest` is how the ropes will hang once they've stopped moving, with nobody on them.
pub type Proposal { pub readonly design: Frozen<Design>, pub readonly rest: Frozen<Net> }
  claim @design.rope_used() <= 70_000 and @design.rigging.ropes.size <= 400
  claim @rest.mesh.is_true_to(@design.rigging.ropes)
  claim Net.at_rest(Frozen.of(Mesh(@design.rigging))) is some(net)
    and identical(@rest, Frozen.of(net))

pub fn Proposal.new(take design: Design) -> Proposal {
  if design.rope_used() > most_rope or design.rigging.ropes.size > most_pieces {
    fail Refusal.out_of_grass
  }

  rest = Net.at_rest(Frozen.of(Mesh(design.rigging))) else fail Refusal.too_taut
  Proposal { design: Frozen.of(design), rest: Frozen.of(rest) }
}
