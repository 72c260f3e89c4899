// Everything that someone has drawn, with nothing about how it's moving. This is what's saved.
import json { Json }
import ./cliff { Cliff }
import ./rigging { Rigging, is_left_after, keeps_every_knot }
import ./rope { Anchor, End, Side }

pub data Design { left: Cliff? = none, right: Cliff? = none, rigging: Rigging = Rigging() }
pub Design is Json

pub fn Design.cliff(self, side: Side) -> read Cliff? {
  if side == :left { @left } else { @right }
}

pub fn Design.cliffs(self) -> List<Cliff> { [@left, @right].filter_map(cliff => cliff) }

pub fn Design.anchors(self) -> List<Anchor> {
  claim every _, rope in @rigging.ropes {
    (if rope.start is :anchor(anchor) { result.has(anchor) })
      and (if rope.finish is :anchor(anchor) { result.has(anchor) })
  }

  var anchors = Set<Anchor>()
  for _, rope in @rigging.ropes {
    invariant every id, done in @rigging.ropes {
      _rest.has(id)
        or ((if done.start is :anchor(anchor) { anchors.has(anchor) })
          and (if done.finish is :anchor(anchor) { anchors.has(anchor) }))
    }

    if rope.start is :anchor(anchor) { anchors.add(anchor) }
    if rope.finish is :anchor(anchor) { anchors.add(anchor) }
  }

  anchors.keys()
}

// Puts a cliff in place of the one on its side. An anchor that's left in the air lets go.
pub fn Design.set_cliff(edit self, take cliff: Cliff) {
  claim @is_redrawn_from(old self, old cliff)
  claim keeps_every_knot(old @rigging.ropes, @rigging.ropes)

  @rigging.release(
    [],
    @anchors().filter(anchor => anchor.side == cliff.side and not cliff.holds(anchor)),
  )
  if cliff.side == :left { @left = cliff } else { @right = cliff }
}

// Just the anchors that the new cliff doesn't hold have gone, and no rope still hangs from one.
pub spec fn Design.is_redrawn_from(self, before: Design, cliff: Cliff) -> Bool {
  gone = before.anchors().filter(anchor => is_in_the_air(:anchor(anchor), cliff))
  is_left_after(before.rigging.ropes, @rigging.ropes, [], gone)
    and every _, rope in @rigging.ropes {
      not is_in_the_air(rope.start, cliff) and not is_in_the_air(rope.finish, cliff)
    }
}

spec fn is_in_the_air(end: End, cliff: Cliff) -> Bool {
  end is :anchor(anchor) and anchor.side == cliff.side and not cliff.holds(anchor)
}

// The length of all the ropes, in centimeters.
pub fn Design.rope_used(self) -> Int { @rigging.ropes.values().sum(rope => Int(rope.length)) }
