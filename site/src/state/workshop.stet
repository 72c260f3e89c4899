// The bridge that's on the page, and every change to it.
import storage
import widgets/toasts
import ../bridge/bridge { Bridge }
import ../bridge/drag { Adjustment }
import ../bridge/examples { Example, is_own }
import ../bridge/refusal { Refusal }
import ../bridge/tying { Draft }
import ../crossing/ledger
import ../crossing/party { Party }
import ../crossing/trial { Trial }
import ../physics/fall { Fall }
import ../physics/net { Tug }
import ../rules/design { Design }
import ../rules/weave { weaves_of }
import ./timeline { Step, Timeline }

// The ropes are left alone once they've been slower than this, in meters a second, for a while.
const creeping = 0.01
const seconds_until_asleep = 0.5

live saved = storage.slot("design", Design {}, on.outside_change: follow_other_tab())

// The last of the user's own drawings that another was put in the place of.
live set_aside = storage.slot("last_drawing", Design {})

pub var bridge = saved_bridge() else Example.hanging_road.bridge()
pub var trial = Trial(@bridge, :villager)
pub var falls = List<Fall>()
var seconds_still = 0.0
var history = Timeline(@bridge.design)

pub live design = @bridge.design
pub live rest = @bridge.rest
pub live weaves = weaves_of(@design.rigging)
pub live courses = @bridge.courses()
pub live pulls = @bridge.net.pulls_by_rope()
pub live party = @trial.party
pub live stage = @trial.stage
pub live send_label = if @trial.cliff == :left { "Send across" } else { "Send back" }
pub live route = @trial.route
pub live ratings = @trial.ratings
pub live entries = ledger.entries(@design.rigging, @ratings)
pub live can_undo = @history.can_undo()
pub live can_redo = @history.can_redo()

// This is none if no drawing is kept, or if the one that's kept is damaged.
pub live last_drawing = if not @set_aside.is_unreadable and is_own(@set_aside.value) {
  Bridge.at_rest(@set_aside.value)
} else {
  none
}

pub live is_moving =
  @seconds_still < seconds_until_asleep or @trial.is_busy() or not @falls.is_empty()

fn saved_bridge() -> Bridge? { Bridge.at_rest(try @saved.found) }

// This tab's history is dropped, since undoing would erase the other tab's work.
fn follow_other_tab() {
  start_afresh(saved_bridge() else return)
  @history = Timeline(@design)
}

fn save() { @saved.set(@design) }

// Returns false if there was no room, which leaves what's saved as the only copy of the drawing.
fn set_own_drawing_aside() -> Bool {
  if is_own(@design) { @set_aside.set(@design) }
  not @set_aside.has_failed
}

// Makes a change, or says why it was refused.
pub fn change(make: fn(edit Bridge) fails Refusal) -> ignorable Bool {
  var changed = copy @bridge
  make(edit changed) catch refusal {
    toasts.show(refusal.message)
    return false
  }

  for id, course in @bridge.net.courses() {
    if not changed.design.rigging.ropes.has(id) {
      @falls.push(Fall { course, strands: @trial.strands_shown(id) })
    }
  }

  @history.record(Step { design: changed.design })
  install(changed)
  save()
  true
}

// The same drawing over again is no change, so it leaves the party where it is.
fn install(take next: Bridge) {
  if next.design == @design { return }
  @bridge = next
  @trial.restart(@bridge, @party)
  @seconds_still = 0.0
}

// Puts another drawing in this one's place, as a step that can be undone.
pub fn open(take other: Bridge, is_swap: Bool = false) {
  can_save = set_own_drawing_aside()
  if other.design != @design { @history.record(Step { design: other.design, is_swap }) }
  start_afresh(other)
  if can_save { save() }
}

fn start_afresh(take other: Bridge) {
  if other.design == @design { return }
  install(other)
  @trial = Trial(@bridge, @party)
  @falls.clear()
}

pub fn go_back() {
  if @history.undo() is some(step) { restore(step) }
}

pub fn go_forward() {
  if @history.redo() is some(step) { restore(step) }
}

// Undoing or redoing My last drawing is a swap, which keeps the drawing that it takes off the page.
fn restore(step: Step) {
  can_save = if step.is_swap { set_own_drawing_aside() } else { true }
  install(Bridge.at_rest(step.design) else panic("a design that has hung before can't be hung"))
  @falls.clear()
  if can_save { save() }
}

pub fn hang(draft: Draft) {
  was_hung = change(bridge => bridge.hang(draft))
  if not was_hung and draft.would_fall() { @falls.push(Fall { course: draft.course }) }
}

// One that asks for the rope as it already is takes no step of Undo.
pub fn adjust(asked: Adjustment?) {
  adjustment = asked else return toasts.show(Refusal.nothing_to_adjust.message)
  if adjustment.changes(@design.rigging) { change(bridge => adjustment.make(edit bridge)) }
}

pub fn choose_party(party: Party) {
  if party != @party { @trial.restart(@bridge, party) }
}

// Neither sending the party nor walking it changes the drawing, saves it or touches its history.
pub fn send() {
  claim identical(@bridge, old @bridge) and identical(@history, old @history)
  claim never uses Storage

  @trial.send()
}

pub fn advance(seconds: F64, tug: Tug?) {
  require seconds > 0.0
  claim identical(@bridge.design, old @bridge.design) and identical(@history, old @history)
  claim never uses Storage

  @bridge.advance(seconds, @trial.burdens(), tug)
  @trial.advance(seconds, @bridge.net.top_speed())
  fall.advance(edit @falls, seconds)
  is_still = tug is none and @bridge.net.top_speed() < creeping
  @seconds_still = if is_still { @seconds_still + seconds } else { 0.0 }
}
