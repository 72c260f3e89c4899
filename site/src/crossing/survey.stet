// Works out each rope's load. That's the hardest that it's pulled, with the bridge empty or with
// the party standing anywhere on its route, going either way. It also finds whether they'd stand in
// the river.
//
// Every place takes a solve of its own, so a survey goes a step at a time, between frames.
import ../physics/net { Burden, Net }
import ../rules/point { river_level }
import ../rules/rope { RopeId, Side }
import ../rules/strands { Rating }
import ./party { Party }
import ./route { Route, forward }

// The solver couldn't find how the ropes would hang, so there's no saying what they'd carry.
pub data Unsolved {}

// The party at one place: how far along the route each of them is, and what they put on the ropes.
pub data Stand { feet: List<F64>, burdens: List<Burden> }

pub type Survey {
  net: Net,
  pub readonly route: Frozen<Route?>,
  // Each place where the party stands, and how many have been tried.
  pub readonly stands: List<Stand>,
  pub readonly tried: Size = 0,
  hardest: Map<RopeId, F64>,
  // Whether anyone's feet were under the river at one of those that have been tried.
  pub readonly has_wet_feet: Bool = false,
}
  // A place only counts as tried once it's been solved, and its pulls have been taken in.
  claim every method {
    identical(@stands, old @stands)
      and if @tried != old @tried {
        @tried == old @tried + 1
          and (old @net).settled_under(@stands[old @tried].burdens) is some(solved)
          and covers(@hardest, solved.pulls_by_rope())
      }
  }

  // Wet feet are found just where someone would be under the river, and are never forgotten.
  claim every method {
    identical(@route, old @route)
      and @has_wet_feet
        == (old @has_wet_feet
          or (@tried != old @tried
            and @route is some(route)
            and (old @net).settled_under(@stands[old @tried].burdens) is some(solved)
            and any along in @stands[old @tried].feet {
              route.course_on(solved).point_at(along).y > 17.4
            }))
  }

  // No pull that has been found is ever forgotten.
  claim every method { covers(@hardest, old @hardest) }

// Whether each of these pulls is within what's recorded for its rope.
spec fn covers(hardest: Map<RopeId, F64>, pulls: Map<RopeId, F64>) -> Bool {
  every id, pull in pulls { hardest.get(id) is some(most) and not (most < pull) }
}

pub fn Survey.new(take rest: Net, route: Route?, party: Party) -> Survey {
  claim result.tried == 0 and covers(result.hardest, (old rest).pulls_by_rope())
  claim if route is some(way) { identical(result.stands, stands_on(way, party)) }
  claim identical(result.route, Frozen.of(route)) and not result.has_wet_feet

  stands = if route is some(way) { stands_on(way, party) } else { [] }
  Survey { hardest: rest.pulls_by_rope(), net: rest, route: Frozen.of(route), stands }
}

// The llama is on the herder's other side on the way back, which pulls the ropes differently.
// Someone who's alone stands just as they did on the way over.
pub fn stands_on(route: Route, party: Party) -> List<Stand> {
  over = stands_toward(:right, route, party)
  if party.members().size == 1 { return over }

  // Each solve starts from the one before, so these are in the order that they're walked.
  over + stands_toward(:left, route, party).reversed()
}

// A pull or a dip peaks when someone is right on a node, so those are the places to try.
fn stands_toward(goal: Side, route: Route, party: Party) -> List<Stand> {
  nodes = route.distances_to_nodes()
  leads =
    party.members().flat_map(member => nodes.map(along => along + forward(goal) * member.behind))
  leads.sorted().map(lead => {
    feet = party.in_file(lead, goal)
    Stand { feet, burdens: party.burdens(route, feet) }
  })
}

pub fn Survey.is_done(self) -> Bool { @tried == @stands.size }

// A survey that fails stays where it was, so it's never done.
pub fn Survey.step(edit self) {
  claim if fails { identical(self, old self) }

  stand = @stands.get(@tried) else return
  route = @route else panic("the party stands on no route")
  @net = @net.settled_under(stand.burdens) else fail Unsolved {}
  @tried += 1
  course = route.course_on(@net)
  if stand.feet.any(along => course.point_at(along).y > river_level) { @has_wet_feet = true }
  for id, pull in @net.pulls_by_rope() {
    edit hardest = @hardest.get_or_insert(id, 0.0)
    hardest = max(hardest, pull)
  }
}

pub fn Survey.ratings(self) -> Map<RopeId, Rating> {
  claim every id, pull in @hardest {
    result.get(id) is some(rating) and F64(rating.load) == max(1.0, pull.ceil())
  }

  var ratings = Map<RopeId, Rating>()
  for id, pull in @hardest { ratings[id] = Rating(pull) }
  ratings
}
