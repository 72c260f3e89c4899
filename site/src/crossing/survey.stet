// Works out each rope's load. That's the hardest that it's pulled, with the bridge empty or with
// the party standing anywhere on its route.
//
// Every place takes a solve of its own, so a survey goes a step at a time, between frames.
import ../physics/net { Net }
import ../rules/rope { RopeId }
import ../rules/strands { Rating }
import ./party { Party }
import ./route { Route }

// The solver couldn't find how the ropes would hang, so there's no saying what they'd carry.
pub data Unsolved {}

pub type Survey {
  net: Net,
  // Where the leader has yet to stand, with the next place last.
  stands: List<F64>,
  hardest: Map<RopeId, F64>,
}

// A pull peaks when someone is right on a node, so those are the places to try.
pub fn Survey.new(take rest: Net, route: Route?, party: Party) -> Survey {
  nodes = route?.distances_to_nodes() else []
  stands = party.members().flat_map(member => nodes.map(along => along + member.behind))
  Survey { hardest: rest.pulls_by_rope(), net: rest, stands: stands.sorted().reversed() }
}

pub fn Survey.is_done(self) -> Bool { @stands.is_empty() }

pub fn Survey.step(edit self, route: Route, party: Party) {
  along = @stands.pop() else return
  @net = @net.settled_under(party.burdens(route, along)) else fail Unsolved {}
  for id, pull in @net.pulls_by_rope() {
    edit hardest = @hardest.get_or_insert(id, 0.0)
    hardest = max(hardest, pull)
  }
}

pub fn Survey.ratings(self) -> Map<RopeId, Rating> {
  Map.of(@hardest.keys(), id => (id, Rating(@hardest.get(id) else 0.0)))
}
