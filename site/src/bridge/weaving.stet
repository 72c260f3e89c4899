// Plans a row of cords, cuts them, and weaves them into a design.
import ../physics/mesh { Mesh }
import ../physics/net { Net }
import ../rules/course { Course }
import ../rules/design { Design }
import ../rules/point { centimeters, meters }
import ../rules/rigging { Rigging }
import ../rules/rope { Knot, Rope, RopeId, Style, Weft, length_to_reach, longest_rope }
import ../rules/weave { Span, Weave, even_places, places_beyond, spacing_of, weaves_of }
import ./gap { Reading }
import ./proposal { Proposal }
import ./refusal { Refusal }
import ./scribble { Scribble }

// A walkway that stops this many centimeters short of its cable's end is finished off.
const last_stretch = 150

// Ties are pulled snug, or they'd hang slack and carry nothing. They take up this share of the
// lower cable's sag.
const snug = 0.15

// What a scribble adds to a drawing, which is a cord at each of these places on the lower cable,
// and the cords that those take over from.
pub data Plan {
  span: Span,
  reading: Reading,
  weft: Weft,
  places: List<Int>,
  replaced: List<RopeId>,
} where not places.is_empty()

pub spec fn Plan.only_replaces_bare_cords(self, rigging: Rigging) -> Bool {
  every id in @replaced { rigging.is_bare_cord(id, @span.lower, @span.upper) }
}

pub spec fn is_within_ties(rigging: Rigging, scribble: Scribble) -> Bool {
  any row in weaves_of(rigging) {
    row.style == :ties
      and (is_inside(scribble.span, row.span) or is_inside(scribble.flipped, row.span))
  }
}

spec fn is_inside(inner: Span, outer: Span) -> Bool {
  (inner.lower, inner.upper) == (outer.lower, outer.upper)
    and outer.from <= inner.from
    and inner.to <= outer.to
}

pub fn plan(rigging: Rigging, scribble: Scribble, style: Style) -> Plan {
  claim if succeeds { result.only_replaces_bare_cords(rigging) }
  claim if style == :ties and is_within_ties(rigging, scribble) { fails }

  rows = weaves_of(rigging).filter(row => row.style == style)
  meeting = Meeting.find(rows, scribble, style, rigging)
  places = meeting.places(style)
  if style == :ties and (is_within_a_row(rows, scribble) or meeting.gains_no_cord(places)) {
    fail Refusal.already_tied
  }

  if meeting.knotted.size > 1 { fail Refusal.knotted_rows }
  if places.is_empty() { fail Refusal.no_room_to_grow }
  Plan {
    span: meeting.span,
    reading: scribble.reading,
    weft: Weft { style, weave: meeting.knotted.first()?.id else rigging.next_id },
    places,
    replaced: meeting.bare.flat_map(row => copy row.cords),
  }
}

// Counting cords isn't enough, since a fresh row may have more of them on the very same stretch.
fn is_within_a_row(rows: [Weave], scribble: Scribble) -> Bool {
  rows.any(row => row.span.holds(scribble.span) or row.span.holds(scribble.flipped))
}

// A scribble makes one row, on this stretch, with the rows like it that it meets. The `bare` ones
// are woven afresh. A `knotted` one has a rope tied to it, so it has to keep its cords.
data Meeting { span: Span, bare: List<Weave>, knotted: List<Weave> }

// A row that keeps its cords also keeps its lower cable, however the two hang now.
fn Meeting.find(rows: [Weave], scribble: Scribble, style: Style, rigging: Rigging) -> Meeting {
  claim every row in result.bare { is_bare(row, result.span, rigging) }

  flipped = Meeting.on(widened(rows, scribble.flipped, style, rigging), rows, rigging)
  if flipped.knotted.any(row => row.span.lower == flipped.span.lower) { return flipped }
  Meeting.on(widened(rows, scribble.span, style, rigging), rows, rigging)
}

fn Meeting.on(span: Span, rows: [Weave], rigging: Rigging) -> Meeting {
  var bare = List<Weave>(), knotted = List<Weave>()
  for row in rows.filter(it => meets(it, span)) {
    invariant every it in bare { is_bare(it, span, rigging) }

    if is_bare(row, span, rigging) { bare.push(row) } else { knotted.push(row) }
  }

  Meeting { span, bare, knotted }
}

// Where the new cords go. A knotted row grows at its own spacing, and only along its lower cable.
fn Meeting.places(self, style: Style) -> List<Int> {
  match @knotted {
    [] => even_places(@span.from, @span.to, spacing_of(style))
    [row] if row.span.lower == @span.lower => places_beyond(row.span, row.gap(), @span)
    else => []
  }
}

// Whether just one row is met, and the stretch is too short to give it another cord.
fn Meeting.gains_no_cord(self, places: [Int]) -> Bool {
  match (@bare[..], @knotted[..]) {
    ([row], []) => places.size <= row.cords.size
    ([], [row]) => row.span.lower == @span.lower and places.is_empty()
    else => false
  }
}

// A stretch, widened until it holds all of each row that it meets.
fn widened(rows: [Weave], scribbled: Span, style: Style, rigging: Rigging) -> Span {
  var span = scribbled
  loop {
    var wider = finished_off(span, style, rigging)
    for row in rows {
      if meets(row, wider) { wider = wider.joined(row.span_on(span.lower)) }
    }

    if wider == span { return span }
    span = wider
  }
}

fn meets(row: Weave, span: Span) -> Bool {
  woven = row.span_on(span.lower)
  woven.lower == span.lower
    and woven.upper == span.upper
    and max(woven.from, span.from) - min(woven.to, span.to) <= spacing_of(row.style)
}

fn is_bare(row: Weave, span: Span, rigging: Rigging) -> Bool {
  row.cords.all(id => rigging.is_bare_cord(id, span.lower, span.upper))
}

fn finished_off(span: Span, style: Style, rigging: Rigging) -> Span {
  if style != :walkway { return span }
  length = rigging.ropes.get(span.lower)?.length else panic("a span has no lower cable")
  Span {
    ..span,
    from: if span.from < last_stretch { 0 } else { span.from },
    to: if length - span.to < last_stretch { length } else { span.to },
  }
}

// Cords are cut to fit the cables at rest, and not as they happen to be swinging.
pub fn Plan.woven_into(self, design: Design, rest: Frozen<Net>) -> Proposal {
  proved require @only_replaces_bare_cords(design.rigging)
  claim if succeeds {
    every i, place in @places {
      result.design.rigging.ropes.get(design.rigging.next_id + i)?.start is some(:knot(foot))
        and (foot.rope, foot.place) == (@span.lower, place)
    }
  }

  // Every rope that was there is just as it was, but for the cords that are replaced.
  claim if succeeds {
    every id, was in design.rigging.ropes {
      result.design.rigging.ropes.get(id) == if @replaced.has(id) { none } else { was }
    }
  }

  unwoven = @rest_without_row(design.rigging, rest)
  if @weft.style == :ties and unwoven is some(net) and @with_snug_ties(design, net) is some(woven) {
    return woven
  }

  @with_cords(design, (unwoven else rest).courses(), 0.0)
}

// How the ropes would hang without the row's earlier cords. New ones are cut for that, as they
// would be in one stroke. It's none if those cords are all that holds up a cable, or one end of it.
fn Plan.rest_without_row(self, rigging: Rigging, rest: Frozen<Net>) -> Frozen<Net>? {
  earlier = @earlier_cords(rigging)
  if earlier.is_empty() { return rest }
  var remaining = copy rigging
  remaining.release(earlier, [])
  unwoven = try Net.at_rest(Frozen.of(Mesh(remaining)))
  (now, then) = (rest.courses(), unwoven.courses())
  for cable in [@span.lower, @span.upper] {
    if has_dropped(now[cable], try then.get(cable)) { return none }
  }

  Frozen.of(unwoven)
}

// The cords that are already in the row that this plan makes, whether it replaces them or not.
fn Plan.earlier_cords(self, rigging: Rigging) -> List<RopeId> {
  @replaced + rigging.ropes.filter((_, rope) => rope.weft == @weft).keys()
}

// A row hardly lifts a cable's ends, so one that's a meter lower without it hung from it.
fn has_dropped(before: Course, after: Course) -> Bool {
  [0.0, before.length()].any(end => after.point_at(end).y > before.point_at(end).y + 1.0)
}

// This is none if the ties would be refused, or would strain the ropes.
fn Plan.with_snug_ties(self, design: Design, unwoven: Net) -> Proposal? {
  proved require @only_replaces_bare_cords(design.rigging)

  woven = @with_cords(design, unwoven.courses(), snug) catch _ { return none }
  if woven.rest.hardest_pull() > most_snug_pull(unwoven) { none } else { woven }
}

// The most that snug ties may raise the hardest pull to, in kilograms. Past that, something is
// holding the lower cable down, and they'd only strain the rest against it.
fn most_snug_pull(unwoven: Net) -> F64 { 2.0 * unwoven.hardest_pull() + 200.0 }

fn Plan.with_cords(self, design: Design, courses: Map<RopeId, Course>, lift: F64) -> Proposal {
  proved require @only_replaces_bare_cords(design.rigging)

  var woven = copy design
  woven.rigging.reweave(@span.lower, @span.upper, @replaced, @cords(courses, lift: lift))
  Proposal(woven)
}

// Each cord runs straight across from the lower cable to the upper. With a `lift`, they're cut
// short enough to raise the lower one.
pub fn Plan.cords(self, courses: Map<RopeId, Course>, lift: F64 = 0.0) -> List<Rope> {
  claim result.size == @places.size
  claim every i, cord in result {
    cord.is_cord_between(@span.lower, @span.upper)
      and cord.start is :knot(foot)
      and foot.place == @places[i]
  }

  lower = courses.get(@span.lower) else panic("a span has no lower cable")
  upper = courses.get(@span.upper) else panic("a span has no upper cable")
  axis = @reading.axis_of_cords(lower, meters(@span.from), meters(@span.to))
  chord = Course.through([lower.point_at(0.0), lower.point_at(lower.length())])
  @places.map(place => {
    foot = lower.point_at(meters(place))
    head = centimeters(upper.across_from(foot, axis))
    gap = foot.distance_to(upper.point_at(meters(head)))
    taken_up = min(chord.distance_to(foot), 2.0 * gap) * lift
    Rope {
      length: length_to_reach(gap - taken_up) else longest_rope,
      start: :knot(Knot { rope: @span.lower, place }),
      finish: :knot(Knot { rope: @span.upper, place: head }),
      weft: @weft,
    }
  })
}
