// Works out each rope's load. That's the hardest that it's pulled, with the bridge empty or with
// the party standing anywhere on its route.
//
// Every place takes a solve of its own, so a survey goes a step at a time, between frames.
import ../physics/net { Burden, Net }
import ../rules/rope { RopeId }
import ../rules/strands { Rating }
import ./party { Party }
import ./route { Route }

// The solver couldn't find how the ropes would hang, so there's no saying what they'd carry.
pub data Unsolved {}

pub type Survey {
  net: Net,
  // What the party puts on the ropes from each place where it stands, and how many have been tried.
  pub readonly stands: List<List<Burden>>,
  pub readonly tried: Size = 0,
  hardest: Map<RopeId, F64>,
}
  // A place only counts as tried once it's been solved, and its pulls have been taken in.
  claim every method {
    identical(@stands, old @stands)
      and if @tried != old @tried {
        @tried == old @tried + 1
          and (old @net).settled_under(@stands[old @tried]) is some(solved)
          and covers(@hardest, solved.pulls_by_rope())
      }
  }

  // No pull that has been found is ever forgotten.
  claim every method { covers(@hardest, old @hardest) }

// Whether each of these pulls is within what's recorded for its rope.
spec fn covers(hardest: Map<RopeId, F64>, pulls: Map<RopeId, F64>) -> Bool {
  every id, pull in pulls { hardest.get(id) is some(most) and not (most < pull) }
}

pub fn Survey.new(take rest: Net, route: Route?, party: Party) -> Survey {
  claim result.tried == 0 and covers(result.hardest, (old rest).pulls_by_rope())
  claim if route is some(way) { identical(result.stands, stands_on(way, party)) }

  stands = if route is some(way) { stands_on(way, party) } else { [] }
  Survey { hardest: rest.pulls_by_rope(), net: rest, stands }
}

// A pull peaks when someone is right on a node, so those are the places to try.
pub fn stands_on(route: Route, party: Party) -> List<List<Burden>> {
  nodes = route.distances_to_nodes()
  leads = party.members().flat_map(member => nodes.map(along => along + member.behind))
  leads.sorted().map(along => party.burdens(route, along))
}

pub fn Survey.is_done(self) -> Bool { @tried == @stands.size }

// A survey that fails stays where it was, so it's never done.
pub fn Survey.step(edit self) {
  claim if fails { identical(self, old self) }

  burdens = @stands.get(@tried) else return
  @net = @net.settled_under(burdens) else fail Unsolved {}
  @tried += 1
  for id, pull in @net.pulls_by_rope() {
    edit hardest = @hardest.get_or_insert(id, 0.0)
    hardest = max(hardest, pull)
  }
}

pub fn Survey.ratings(self) -> Map<RopeId, Rating> {
  claim every id, pull in @hardest {
    result.get(id) is some(rating) and F64(rating.load) == max(1.0, pull.ceil())
  }

  var ratings = Map<RopeId, Rating>()
  for id, pull in @hardest { ratings[id] = Rating(pull) }
  ratings
}
