// A design together with its hanging ropes, and the changes that a stroke can make to the two.
import ../physics/likeness { courses_show_rope, shows }
import ../physics/mesh { Mesh }
import ../physics/net { Burden, Net, Tug }
import ../rules/cliff { Cliff, gap_between }
import ../rules/course { Course, Mark }
import ../rules/design { Design }
import ../rules/point { Point, meters }
import ../rules/rigging {
  Rigging, has_end_moved, is_left_after, keeps_every_knot, keeps_lengths_and_knots,
}
import ../rules/rope { End, Length, Rope, RopeId, Style, Tip, length_to_reach }
import ../rules/weave { with_their_weaves }
import ./adjusting
import ./proposal { Proposal }
import ./refusal { Refusal }
import ./scribble { Scribble }
import ./tying { Draft, Grip, shortest_stroke }
import ./weaving

const narrowest_gap = 2.0

// No adjustment may raise the hardest pull past this many kilograms. Two solves of the same ropes
// differ a little, so a rise of less than `pull_noise` isn't one.
const most_pull = 5000.0
const pull_noise = 0.01

pub type Bridge {
  pub readonly design: Frozen<Design>,
  pub readonly net: Net,
  // How the ropes will hang once they've stopped moving, with nobody on them.
  pub readonly rest: Frozen<Net>,
}
  // The ropes that move are the ones that were drawn.
  claim @net.mesh.is_true_to(@design.rigging.ropes)

  // Any drawing that's been on the page can be hung again, as a reload, Undo or Redo has to, and
  // `rest` is never left over from an earlier one.
  claim hung(@design) is some(net) and identical(@rest, Frozen.of(net))

  // Short of adjusting a rope, whatever a stroke does, no rope changes its length and no knot
  // slides.
  claim every pub method except [pay_out, move_end] {
    keeps_lengths_and_knots(old @ropes(), @ropes())
  }

  // Only untying or adjusting changes a knot. After any other stroke, a rope that's still up has
  // all of its own.
  claim every pub method except [untie, pay_out, move_end] {
    keeps_every_knot(old @ropes(), @ropes())
  }

  // Only those or a new cliff bring down a rope that someone drew, or let go of its anchor.
  claim every pub method except [untie, draw_cliff, pay_out, move_end] {
    keeps_every_cable(old @ropes(), @ropes())
  }

  // No stroke leaves more than 700 m of rope, or more than 400 pieces.
  claim every method except [advance] {
    if succeeds { @design.rope_used() <= 70_000 and @ropes().size <= 400 }
  }

  // A stroke that's refused changes nothing.
  claim every method except [advance] {
    if fails { identical(self, old self) }
  }

spec fn Bridge.ropes(self) -> Map<RopeId, Rope> { @design.rigging.ropes }

spec fn hung(design: Design) -> Net? { Net.at_rest(Frozen.of(Mesh(design.rigging))) }

spec fn keeps_every_cable(before: Map<RopeId, Rope>, after: Map<RopeId, Rope>) -> Bool {
  every id, was in before {
    if was.weft is none { after.get(id) == was }
  }
}

pub fn Bridge.new() -> Bridge {
  Bridge.at_rest(Design {}) else panic("nothing can't be too tight")
}

pub fn Bridge.at_rest(take design: Design) -> Bridge? {
  claim (result is none) == (hung(old design) is none)
  claim if result is some(bridge) { identical(bridge.design, Frozen.of(old design)) }

  net = try Net.at_rest(Frozen.of(Mesh(design.rigging)))
  Bridge { design: Frozen.of(design), rest: Frozen.of(net), net }
}

// Where each rope is now, which is where the page draws it.
pub fn Bridge.courses(self) -> Map<RopeId, Course> {
  claim every id, rope in @ropes() { shows(result, id, rope) }

  courses = @net.courses()
  prove every id, rope in @ropes() { shows(courses, id, rope) } by {
    courses_show_rope(@net, courses, @ropes(), id)
  }

  courses
}

pub fn Bridge.advance(edit self, seconds: F64, burdens: [Burden], tug: Tug?) {
  require seconds > 0.0

  // However the ropes move, every length and every knot's place stays as it was drawn.
  claim identical(@design, old @design) and identical(@net.mesh, old @net.mesh)

  @net.advance(seconds, burdens, tug)
}

pub fn Bridge.draw_cliff(edit self, stroke: Course) {
  claim if succeeds { @design.is_redrawn_from(old @design, Cliff.traced(stroke)) }

  if stroke.length() < 3.0 * shortest_stroke { fail Refusal.tiny_cliff }
  var design: Design = copy @design
  design.set_cliff(Cliff.traced(stroke))
  if design.left is some(left)
      and design.right is some(right)
      and gap_between(left, right) < narrowest_gap {
    fail Refusal.no_gap
  }

  @rebuild(Proposal(design), @net.courses())
}

pub fn Bridge.draft_rope(self, stroke: [Point], reach: F64) -> Draft {
  tying.draft_rope(@design, @net.courses(), stroke, reach)
}

pub fn Bridge.hang(edit self, draft: Draft) {
  // The one new rope has the line's length, and is tied to what the line's ends touch.
  claim if succeeds {
    @ropes().get(old @design.rigging.next_id) is some(rope)
      and length_to_reach(draft.course.length()) == rope.length
      and (rope.start, rope.finish, rope.weft) == (draft.start, draft.finish, none)
  }

  claim every id: RopeId {
    id == old @design.rigging.next_id or @ropes().get(id) == (old @ropes()).get(id)
  }

  if draft.course.length() < shortest_stroke { fail Refusal.too_short }
  length = length_to_reach(draft.course.length()) else fail Refusal.too_long
  var design: Design = copy @design, courses = @net.courses()
  id = design.rigging.add(Rope { length, start: draft.start, finish: draft.finish })
    else fail Refusal.unheld
  courses[id] = draft.course
  @rebuild(Proposal(design), courses)
}

pub fn Bridge.weave(edit self, style: Style, stroke: Course) {
  // Scribbling ties again within one row of them changes no rope's length, knots or load.
  claim if style == :ties and (old self).is_within_ties(stroke) { identical(self, old self) }

  courses = @net.courses()
  scribbled = Scribble.find(@design.rigging, courses, stroke) else fail Refusal.no_span
  plan = weaving.plan(@design.rigging, scribbled, style)
  @rebuild(plan.woven_into(@design, @rest), courses)
}

spec fn Bridge.is_within_ties(self, stroke: Course) -> Bool {
  Scribble.find(@design.rigging, @net.courses(), stroke) is some(scribbled)
    and weaving.is_within_ties(@design.rigging, scribbled)
}

pub fn Bridge.untie(edit self, ropes: [RopeId]) {
  // These ropes go with their weaves. Of the rest, just the ends that were on them come undone, and
  // just the ropes that have no path left fall.
  claim if succeeds {
    is_left_after(old @ropes(), @ropes(), with_their_weaves(old @design.rigging, ropes), [])
  }

  if ropes.is_empty() { fail Refusal.nothing_to_untie }
  var design: Design = copy @design
  design.rigging.release(with_their_weaves(design.rigging, ropes), [])
  @rebuild(Proposal(design), @net.courses())
}

// Lengthens a drawn rope by `amount` centimeters, or takes it in if that's negative.
pub fn Bridge.pay_out(edit self, id: RopeId, amount: Int) {
  claim if succeeds { adjusting.is_paid_out(old @ropes(), @ropes(), id, amount) }
  claim if succeeds {
    adjusting.keeps_all_it_can(old @design.rigging, @design.rigging, id, amount)
  }

  claim keeps_knots_apart(old @ropes(), @ropes())
  claim @has_cliffs_of(old self) and @is_no_worse_than(old self)

  rigging = adjusting.paid_out(@design.rigging, id, amount)
  added = meters(adjusting.added_at_start(@design.rigging.ropes[id], amount))
  var courses = @net.courses()
  courses[id] = Course {
    marks: courses[id].marks.map(it => Mark { ..it, along: it.along + added }),
  }

  @adjust_to(rigging, courses)
}

// Any two knots on one rope are as far apart along it as they were, if their own ropes are still
// up.
spec fn keeps_knots_apart(before: Map<RopeId, Rope>, after: Map<RopeId, Rope>) -> Bool {
  every a, first in after {
    every b, second in after {
      every ours: Tip {
        every theirs: Tip {
          before.has(a)
            and before.has(b)
            and gap(first.end_at(ours), second.end_at(theirs))
              == gap(before[a].end_at(ours), before[b].end_at(theirs))
        }
      }
    }
  }
}

spec fn gap(a: End, b: End) -> Int? {
  if a is :knot(from) and b is :knot(to) and from.rope == to.rope {
    to.place - from.place
  } else {
    none
  }
}

// The hardest pull isn't over 5 tonnes, or else it hasn't risen by more than 10 grams.
spec fn Bridge.is_no_worse_than(self, before: Bridge) -> Bool {
  not (@rest.hardest_pull() > 5000.0 and @rest.hardest_pull() > before.rest.hardest_pull() + 0.01)
}

// Paying a rope out and taking as much in again gives back just the drawing that there was.
pub proof fn taking_in_undoes_paying_out(bridge: Bridge, id: RopeId, amount: Length) {
  require bridge.ropes().has(id)
  claim if paid_out(bridge, id, amount) is some(paid)
      and paid_out(paid, id, -amount) is some(back) {
    back.design.rigging == bridge.design.rigging
      and back.ropes().keys() == bridge.ropes().keys()
      and back.has_cliffs_of(bridge)
  }

  paid = paid_out(bridge, id, amount) else return
  back = paid_out(paid, id, -amount) else return
  adjusting.comes_back(bridge.design.rigging, paid.design.rigging, back.design.rigging, id, amount)
}

// This is none if it's refused.
spec fn paid_out(bridge: Bridge, id: RopeId, amount: Int) -> Bridge? {
  var paid = bridge
  paid.pay_out(id, amount) catch _ { return none }
  paid
}

spec fn Bridge.has_cliffs_of(self, other: Bridge) -> Bool {
  identical(@design.left, other.design.left) and identical(@design.right, other.design.right)
}

// What an end of this rope would be tied to at a point. Like a new line, it isn't tied to itself.
pub fn Bridge.grip_for(self, id: RopeId, point: Point, reach: F64) -> Grip {
  tying.grip_at(@design, @net.courses().filter((other, _) => other != id), point, reach)
}

pub fn Bridge.move_end(edit self, id: RopeId, tip: Tip, grip: Grip) {
  claim if succeeds { has_end_moved(old @ropes(), @ropes(), id, tip, grip.end) }
  claim @has_cliffs_of(old self) and @is_no_worse_than(old self)

  rigging = adjusting.with_end_moved(@design.rigging, id, tip, grip.end)
  var courses = @net.courses()
  courses[id] = carried(courses[id], tip, grip.point)
  @adjust_to(rigging, courses)
}

// A course with one end taken to `goal`, and the rest drawn after it by less and less.
fn carried(course: Course, tip: Tip, goal: Point) -> Course {
  end = if tip == :start { 0.0 } else { course.length() }
  move = goal - course.point_at(end)
  Course {
    marks: course.marks.map(mark => Mark {
      ..mark,
      point: mark.point + move * (1.0 - (mark.along - end).abs() / course.length()),
    }),
  }
}

fn Bridge.adjust_to(edit self, take rigging: Rigging, courses: Map<RopeId, Course>) {
  adjusted = Proposal(Design { ..@design, rigging })
  pull = adjusted.rest.hardest_pull()
  if pull > most_pull and pull > @rest.hardest_pull() + pull_noise { fail Refusal.overstrained }
  @rebuild(adjusted, courses)
}

// The ropes go on from where they are.
fn Bridge.rebuild(edit self, next: Proposal, courses: Map<RopeId, Course>) {
  claim identical(@design, next.design)

  @net = Net.laid_along(next.rest.mesh, courses) else next.rest
  @rest = next.rest
  @design = next.design
}
