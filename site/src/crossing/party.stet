// Who crosses the bridge.
import ../physics/net { Burden }
import ../rules/rope { Side }
import ./route { Route, forward }

// `stance` is how far from their middle their feet reach when they stand, and `height` is how far
// above the ground they're drawn.
pub table Figure | kilograms: F64 | stance: F64 | height: F64 {
  villager       | 60.0           | 0.2         | 2.3
  porter         | 100.0          | 0.2         | 2.3
  llama          | 130.0          | 0.5         | 2.5
}

pub table Party | label: Str     | subject: Str {
  villager      | "Villager"     | "the villager"
  porter        | "Porter"       | "the porter"
  herder        | "With a llama" | "the herder"
}

// `behind` is how many meters of the route they keep behind the leader.
pub data Member { figure: Figure, behind: F64 = 0.0 }

pub fn Party.members(self) -> List<Member> {
  match self {
    :villager => [Member { figure: :villager }]
    :porter => [Member { figure: :porter }]
    :herder => [Member { figure: :villager }, Member { figure: :llama, behind: 2.0 }]
  }
}

pub fn Party.kilograms(self) -> F64 { @members().sum(member => member.figure.kilograms) }

// How far the last of them is behind the leader.
pub fn Party.length(self) -> F64 { @members().map(member => member.behind).max() else 0.0 }

// How much ground it takes behind the leader for all of their feet to be on it.
pub fn Party.ground_needed(self) -> F64 {
  @members().map(member => member.behind + member.figure.stance).max() else 0.0
}

// How far along the route each of them is, when they follow their leader toward this cliff.
pub fn Party.in_file(self, lead: F64, goal: Side) -> List<F64> {
  @members().map(member => lead - forward(goal) * member.behind)
}

// What the party puts on the ropes when each of them is this far along.
pub fn Party.burdens(self, route: Route, feet: [F64]) -> List<Burden> {
  var burdens = List<Burden>()
  for i, member in @members() {
    burdens += route.burdens_at(feet[i], member.figure.kilograms)
  }

  burdens
}
