// The bridge that's on the page, and every change to it. A Timeline holds its history, and a
// Trial its party.
import storage
import widgets/toasts
import ../bridge/bridge { Bridge }
import ../bridge/drag { Adjustment }
import ../bridge/examples { Example }
import ../bridge/refusal { Refusal }
import ../bridge/tying { Draft }
import ../crossing/ledger
import ../crossing/party { Party }
import ../crossing/trial { Trial }
import ../physics/fall { Fall }
import ../physics/net { Tug }
import ../rules/design { Design }
import ../rules/weave { weaves_of }
import ./last_drawing
import ./timeline { Step, Timeline }

// The ropes are left alone once they've been slower than this, in meters a second, for a while.
const creeping = 0.01
const seconds_until_asleep = 0.5

// A drawing comes onto the page as a `revision` of the one that's there, whose ropes go on from the
// strands that they had, or as a `replacement`, which takes nothing over from it.
type Arrival = revision | replacement

live saved = storage.slot("design", Design {}, on.outside_change: follow_other_tab())

pub var bridge = saved_bridge() else Example.hanging_road.bridge()
pub var trial = Trial(@bridge, :villager)
pub var falls = List<Fall>()
var seconds_still = 0.0
var history = Timeline(@bridge.design)

pub live design = @bridge.design
pub live rest = @bridge.rest
pub live weaves = weaves_of(@design.rigging)
pub live courses = @bridge.courses()
pub live pulls = @bridge.net.pulls_by_rope()
pub live party = @trial.party
pub live stage = @trial.stage
pub live send_label = if @trial.cliff == :left { "Send across" } else { "Send back" }
pub live route = @trial.route
pub live ratings = @trial.ratings
pub live entries = ledger.entries(@design.rigging, @ratings)
pub live can_undo = @history.can_undo()
pub live can_redo = @history.can_redo()

pub live is_moving =
  @seconds_still < seconds_until_asleep or @trial.is_busy() or not @falls.is_empty()

fn saved_bridge() -> Bridge? { Bridge.at_rest(try @saved.found) }

fn save() { @saved.set(@design) }

// If the replaced drawing couldn't be kept, what's saved is the only copy of it, and has to stay.
fn save_in_place_of(replaced: Design) {
  last_drawing.keep_if_own(replaced)
  if not last_drawing.had_no_room { save() }
}

// This tab's history is dropped, since undoing would erase the other tab's work.
fn follow_other_tab() {
  install(saved_bridge() else return, :replacement)
  @history = Timeline(@design)
}

// Makes a change, or says why it was refused.
pub fn change(make: fn(edit Bridge) fails Refusal) -> ignorable Bool {
  var changed = copy @bridge
  make(edit changed) catch refusal {
    toasts.show(refusal.message)
    return false
  }

  for id, course in @bridge.net.courses() {
    if not changed.design.rigging.ropes.has(id) {
      @falls.push(Fall { course, strands: @trial.strands_shown(id) })
    }
  }

  @history.record(Step { design: changed.design })
  install(changed, :revision)
  save()
  true
}

// The same drawing over again is no change, so it leaves the party where it is.
fn install(take next: Bridge, arrival: Arrival) {
  if next.design == @design { return }
  @bridge = next
  @seconds_still = 0.0
  match arrival {
    :revision => @trial.restart(@bridge, @party)
    :replacement => {
      @trial = Trial(@bridge, @party)
      @falls.clear()
    }
  }
}

// Puts another drawing in this one's place, as a step that can be undone.
pub fn open(take other: Bridge, is_swap: Bool = false) {
  replaced = copy @design
  if other.design != @design { @history.record(Step { design: other.design, is_swap }) }
  install(other, :replacement)
  save_in_place_of(replaced)
}

pub fn go_back() {
  if @history.undo() is some(step) { restore(step) }
}

pub fn go_forward() {
  if @history.redo() is some(step) { restore(step) }
}

// Undoing or redoing My last drawing is a swap, which keeps the drawing that it takes off the page.
fn restore(step: Step) {
  replaced = copy @design
  restored = Bridge.at_rest(step.design) else panic("a design that has hung before can't be hung")
  install(restored, :revision)
  @falls.clear()
  if step.is_swap { save_in_place_of(replaced) } else { save() }
}

pub fn hang(draft: Draft) {
  was_hung = change(bridge => bridge.hang(draft))
  if not was_hung and draft.would_fall() { @falls.push(Fall { course: draft.course }) }
}

// One that asks for the rope as it already is takes no step of Undo.
pub fn adjust(asked: Adjustment?) {
  adjustment = asked else return toasts.show(Refusal.nothing_to_adjust.message)
  if adjustment.changes(@design.rigging) { change(bridge => adjustment.make(edit bridge)) }
}

pub fn choose_party(party: Party) {
  if party != @party { @trial.restart(@bridge, party) }
}

// Neither sending the party nor walking it changes the drawing, saves it or touches its history.
pub fn send() {
  claim identical(@bridge, old @bridge) and identical(@history, old @history)
  claim never uses Storage

  @trial.send()
}

pub fn advance(seconds: F64, tug: Tug?) {
  require seconds > 0.0
  claim identical(@bridge.design, old @bridge.design) and identical(@history, old @history)
  claim never uses Storage

  @bridge.advance(seconds, @trial.burdens(), tug)
  @trial.advance(seconds, @bridge.net.top_speed())
  fall.advance(edit @falls, seconds)
  is_still = tug is none and @bridge.net.top_speed() < creeping
  @seconds_still = if is_still { @seconds_still + seconds } else { 0.0 }
}
