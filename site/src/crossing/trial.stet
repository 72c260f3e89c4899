// What happens to a bridge after each change: it settles, it's thickened, and someone crosses it,
// to and fro.
import ../bridge/bridge { Bridge }
import ../physics/net { Burden }
import ../rules/rope { RopeId, Side }
import ../rules/strands { Rating, kilograms_per_strand }
import ./clifftop
import ./party { Party }
import ./route { Route, forward }
import ./survey { Survey, stands_on }

// This is for each of the party, so that surveying the llama's way back takes no more frames.
const stands_per_frame = 2
const meters_per_second = 1.9

// Settling is over once the ropes are this slow, or after the longer time if they keep swinging.
const settled_speed = 0.4
const least_settling_seconds = 0.8
const most_settling_seconds = 3.0
const thickening_seconds = 0.9

// A trial ends as `unsolved` if the solver can't say what the ropes would carry, and as `too_low`
// if the party's weight would take them into the river.
pub type Stage = settling | thickening | ready | crossing | arrived | unsolved | too_low

pub type Trial {
  pub readonly party: Party,
  pub readonly stage: Stage = :settling,
  pub readonly route: Frozen<Route?>,
  // This is empty until the survey is done.
  pub readonly ratings: Frozen<Map<RopeId, Rating>> = Frozen.of(Map()),
  // The cliff that the party is on, or that it set out from if it's crossing.
  pub readonly cliff: Side = :left,
  // How far along the route each of them is, with the leader first. With no route, it's along the
  // left cliff's ground.
  pub readonly feet: List<F64>,
  survey: Survey,
  resting_pulls: Frozen<Map<RopeId, F64>>,
  seconds_in_stage: F64 = 0.0,
  // How thick the ropes were before this trial, which they grow or shrink from.
  earlier_strands: Frozen<Map<RopeId, F64>> = Frozen.of(Map()),
}
  // Nobody is on the ropes until every place on their route has been solved, with their own weight,
  // and the ropes are rated for what that found.
  claim if @stage == :crossing { @route is not none }
  claim if @route is some(route) { identical(@survey.stands, stands_on(route, @party)) }
  claim if @stage is not :settling | :unsolved {
    @survey.tried == @survey.stands.size and identical(@ratings, Frozen.of(@survey.ratings()))
  }

  // Nobody is sent over a route where they'd stand in the river, and no other is called too low.
  claim identical(@survey.route, @route)
  claim if @stage is :ready | :crossing | :arrived { not @survey.has_wet_feet }
  claim if @stage == :too_low { @survey.has_wet_feet }

  // The party starts on the left cliff. Short of starting over, it only changes cliffs by finishing
  // a crossing, which leaves its leader at the finish on the other side.
  claim if @stage is not :crossing | :arrived { @cliff == :left }
  claim every pub method except [restart] {
    (@cliff != old @cliff) == (old @stage == :crossing and @stage != :crossing)
  }
  claim if @stage == :arrived {
    @route is some(route) and @feet[0] == route.finish_line(@cliff)
  }

  // Nobody is moved between one crossing and the next, even as they set out.
  claim @feet.size == @party.members().size
  claim every pub method except [restart] { old @stage == :crossing or identical(@feet, old @feet) }

  // Only the first crossing can start by itself.
  claim every pub method except [restart, send] {
    if old @stage is :ready | :arrived { @stage == old @stage }
  }

pub fn Trial.new(bridge: Bridge, party: Party) -> Trial {
  route = Route.find(bridge.design, bridge.rest, party)
  start = route?.starting_line else bridge.design.left.map(clifftop.start_without_route)
  Trial {
    party,
    feet: party.in_file(start else 0.0, :right),
    survey: Survey(bridge.rest, route, party),
    route: Frozen.of(route),
    resting_pulls: Frozen.of(bridge.rest.pulls_by_rope()),
  }
}

// Starts over for a bridge or a party that has changed.
pub fn Trial.restart(edit self, bridge: Bridge, party: Party) {
  claim @cliff == :left and @stage == :settling

  strands = Map.of(bridge.design.rigging.ropes.keys(), id => (id, @strands_shown(id)))
  self = Trial { ..Trial(bridge, party), earlier_strands: Frozen.of(strands) }
}

pub fn Trial.advance(edit self, seconds: F64, top_speed: F64) {
  @seconds_in_stage += seconds
  match @stage {
    :settling => @weigh(top_speed)
    :thickening => if @seconds_in_stage >= thickening_seconds { @enter(@stage_once_thickened()) }
    :crossing => @walk(meters_per_second * seconds)
    :ready | :arrived | :unsolved | :too_low => {}
  }
}

fn Trial.walk(edit self, meters: F64) {
  proved require @stage == :crossing

  goal = @cliff.opposite()
  finish = @route?.finish_line(goal) else panic("the party walks on no route")
  lead = nearer_to(@cliff, @feet[0] + forward(goal) * meters, finish)

  // Turning round leaves the llama in front, so it stays where it is until the herder has passed.
  for i, place in @party.in_file(lead, goal) { @feet[i] = nearer_to(goal, @feet[i], place) }
  if @feet[0] == finish {
    @cliff = goal
    @enter(:arrived)
  }
}

// Whichever of two distances along the route is nearer to this cliff's end of it.
fn nearer_to(side: Side, a: F64, b: F64) -> F64 {
  if side == :right { max(a, b) } else { min(a, b) }
}

// The cliff that they're making for. Once they've reached it, they face that way until they're
// sent.
pub fn Trial.goal(self) -> Side {
  if @stage == :arrived { @cliff } else { @cliff.opposite() }
}

// Whether this one of the party is on the move, and not waiting for the leader to pass.
pub fn Trial.is_walking(self, member: Int) -> Bool {
  @stage == :crossing and @feet[member] == @party.in_file(@feet[0], @goal())[member]
}

fn Trial.stage_once_thickened(self) -> Stage {
  if @survey.has_wet_feet { return :too_low }

  // A bridge with a walkway is a finished one, so nobody waits to be sent.
  if @route?.has_deck() == true { :crossing } else { :ready }
}

fn Trial.enter(edit self, stage: Stage) {
  proved require stage != :crossing or @route is not none
  proved require stage == :unsolved
    or (@survey.is_done() and identical(@ratings, Frozen.of(@survey.ratings())))
  proved require stage is :thickening | :unsolved or (stage == :too_low) == @survey.has_wet_feet
  proved require stage is :crossing | :arrived or @cliff == :left
  proved require stage != :arrived
    or (@route is some(route) and @feet[0] == route.finish_line(@cliff))

  @stage = stage
  @seconds_in_stage = 0.0
}

fn Trial.weigh(edit self, top_speed: F64) {
  proved require @stage == :settling

  for _ in 0..stands_per_frame * @party.members().size {
    @survey.step() catch _ {
      @enter(:unsolved)
      return
    }
  }

  wait = if top_speed < settled_speed { least_settling_seconds } else { most_settling_seconds }
  if @seconds_in_stage < wait or not @survey.is_done() { return }
  @ratings = Frozen.of(@survey.ratings())
  @enter(:thickening)
}

pub fn Trial.is_busy(self) -> Bool { @stage is :settling | :thickening | :crossing }

pub fn Trial.can_send(self) -> Bool { @route is not none and @stage is :ready | :arrived }

pub fn Trial.send(edit self) {
  claim if old @stage == :arrived { @stage == :crossing and @goal() != old @cliff }
  claim if old @stage == :crossing { identical(self, old self) }

  if @can_send() { @enter(:crossing) }
}

pub fn Trial.burdens(self) -> List<Burden> {
  claim @stage == :crossing or result.is_empty()

  route = @route else return []
  if @stage == :crossing { @party.burdens(route, @feet) } else { [] }
}

// How many strands to draw a rope with, which is only fractional while it's being thickened.
pub fn Trial.strands_shown(self, id: RopeId) -> F64 {
  claim if @stage != :thickening and @ratings.get(id) is some(rating) {
    result == F64(rating.strands)
  }

  earlier = @earlier_strands.get(id) else 1.0
  rating = @ratings.get(id) else return earlier
  if @stage != :thickening { return F64(rating.strands) }
  earlier + (F64(rating.strands) - earlier) * @seconds_in_stage / thickening_seconds
}

// The share of a rope's strength that's in use beyond what it bears at rest, from 0 to 1.
pub fn Trial.effort(self, id: RopeId, pull: F64) -> F64 {
  (some(rating), some(resting)) = (@ratings.get(id), @resting_pulls.get(id)) else return 0.0
  ((pull - resting) / F64(rating.strands * kilograms_per_strand)).clamp(0.0, 1.0)
}
