// What a rope is, apart from how it happens to hang. Lengths here are in whole centimeters.
import json { Json }
import ./point { Point, meters }

pub const shortest_rope = 10
pub const longest_rope = 8000

pub type RopeId = Int
pub type Length = Int where shortest_rope <= it <= longest_rope

// A place on a rope is how far it is from the rope's start.
pub type Place = Int where 0 <= it <= longest_rope

pub type Side = left | right

pub fn Side.opposite(self) -> Side {
  if self == :left { :right } else { :left }
}

// A fixed point on one of the cliffs, measured from the scene's top left corner.
pub data Anchor { side: Side, x: i16, y: i16 }
pub data Knot { rope: RopeId, place: Place }
pub type End = loose | anchor(Anchor) | knot(Knot)

// Which of a rope's two ends is meant.
pub type Tip = start | finish

pub type Style = ties | walkway

// A cord is one of the thin ropes of a weave. Its start is on the lower cable, and its finish on
// the upper. The cords of one weave have the same `weave`.
pub data Weft { style: Style, weave: Int }

// A rope with a weft is a cord. Any other is a cable, which someone drew.
pub data Rope { length: Length, start: End, finish: End, weft: Weft? = none }

pub Side is Json
pub Anchor is Json
pub Knot is Json
pub End is Json
pub Style is Json
pub Weft is Json
pub Rope is Json

pub fn Anchor.point(self) -> Point { Point { x: meters(@x), y: meters(@y) } }

pub fn End.is_on(self, host: RopeId) -> Bool { self is :knot(knot) and knot.rope == host }

pub fn Rope.end_at(self, tip: Tip) -> End {
  if tip == :start { @start } else { @finish }
}

pub fn Rope.with_end(self, tip: Tip, end: End) -> Rope {
  if tip == :start { Rope { ..self, start: end } } else { Rope { ..self, finish: end } }
}

pub fn Rope.is_cord(self) -> Bool { @weft is not none }

pub fn Rope.is_anchored(self) -> Bool { @start is :anchor(_) or @finish is :anchor(_) }

pub fn Rope.is_tied_to(self, host: RopeId) -> Bool { @start.is_on(host) or @finish.is_on(host) }

pub fn Rope.is_cord_between(self, lower: RopeId, upper: RopeId) -> Bool {
  @weft is not none and @start.is_on(lower) and @finish.is_on(upper)
}

// This rope, with an end left loose if it was tied to one of these ropes or anchors.
pub fn Rope.untied_from(self, ropes: [RopeId], anchors: [Anchor]) -> Rope {
  Rope {
    ..self,
    start: @start.untied_from(ropes, anchors),
    finish: @finish.untied_from(ropes, anchors),
  }
}

fn End.untied_from(self, ropes: [RopeId], anchors: [Anchor]) -> End {
  match self {
    :knot(knot) if ropes.has(knot.rope) => :loose
    :anchor(anchor) if anchors.has(anchor) => :loose
    else => self
  }
}

// Whether this rope's knots on `host`, if it has any, are all between these two places.
pub fn Rope.is_tied_within(self, host: RopeId, from: Int, to: Int) -> Bool {
  @start.is_within(host, from, to) and @finish.is_within(host, from, to)
}

fn End.is_within(self, host: RopeId, from: Int, to: Int) -> Bool {
  self is not :knot(knot) or knot.rope != host or from <= knot.place <= to
}

// This end, once `added` centimeters have been put in before the start of `host`.
pub fn End.shifted(self, host: RopeId, added: Int) -> End {
  match self {
    :knot(knot) if knot.rope == host => :knot(Knot { rope: host, place: knot.place + added })
    else => self
  }
}

// A distance in meters is rounded up, so that a rope always reaches its knots.
pub fn length_to_reach(distance: F64) -> Length? {
  claim if 0.1 <= distance <= 80.0 {
    result is some(length) and -1e-5 <= F64(length) - distance * 100.0 <= 1.0
  }

  claim if distance >= 80.001 { result is none }

  Length.of((distance * 100.0 - 1e-6).ceil().to_int_clamped(low: shortest_rope))
}
