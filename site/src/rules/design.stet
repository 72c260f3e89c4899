// Everything that someone has drawn, with nothing about how it's moving. This is what's saved.
import json { Json }
import ./cliff { Cliff }
import ./rigging { Rigging }
import ./rope { Anchor, Side }

pub data Design { left: Cliff? = none, right: Cliff? = none, rigging: Rigging = Rigging() }
pub Design is Json

pub fn Design.cliff(self, side: Side) -> read Cliff? {
  if side == :left { @left } else { @right }
}

pub fn Design.cliffs(self) -> List<Cliff> { [@left, @right].filter_map(cliff => cliff) }

pub fn Design.anchors(self) -> List<Anchor> {
  var anchors = Set<Anchor>()
  for _, rope in @rigging.ropes {
    for end in [rope.start, rope.finish] {
      if end is :anchor(anchor) { anchors.add(anchor) }
    }
  }

  anchors.keys()
}

// Puts a cliff in place of the one on its side. An anchor that's left in the air lets go.
pub fn Design.set_cliff(edit self, take cliff: Cliff) {
  @rigging.release(
    [],
    @anchors().filter(anchor => anchor.side == cliff.side and not cliff.holds(anchor)),
  )
  if cliff.side == :left { @left = cliff } else { @right = cliff }
}

// The length of all the ropes, in centimeters.
pub fn Design.rope_used(self) -> Int { @rigging.ropes.values().sum(rope => Int(rope.length)) }
