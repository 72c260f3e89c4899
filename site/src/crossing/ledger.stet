// The list of ropes and their loads: a line for each cable, and one for each weave.
import fields
import ../rules/rigging { Rigging }
import ../rules/rope { RopeId }
import ../rules/strands { Rating }
import ../rules/weave { weaves_of }

// A weave's length is that of all its cords, and its load and strands are the hardest-working
// one's. Those two are none until the ropes have been weighed.
pub data Entry {
  name: Text,
  ropes: List<RopeId>,
  centimeters: Int,
  load: Int?,
  strands: Int?,
  fewest_strands: Int?,
}

pub Entry is fields.Fields

pub fn entries(rigging: Rigging, ratings: Map<RopeId, Rating>) -> List<Entry> {
  var lines = List<Entry>()
  for id, _ in rigging.cables() {
    lines.push(entry("Rope {lines.size + 1}", [id], rigging, ratings))
  }

  weaves = weaves_of(rigging)
  for i, weave in weaves {
    number = weaves[..i].count(other => other.style == weave.style) + 1
    lines.push(
      entry(
        "{if weave.style == :ties { "Ties" } else { "Walkway" }} {number}",
        weave.cords,
        rigging,
        ratings,
      )
    )
  }

  lines
}

fn entry(name: Str, ropes: [RopeId], rigging: Rigging, ratings: Map<RopeId, Rating>) -> Entry {
  rated = ropes.filter_map(id => ratings.get(id))
  Entry {
    name,
    ropes,
    centimeters: ropes.filter_map(id => rigging.ropes.get(id)).sum(rope => Int(rope.length)),
    load: rated.map(rating => Int(rating.load)).max(),
    strands: rated.map(rating => rating.strands).max(),
    fewest_strands: rated.map(rating => rating.strands).min(),
  }
}

pub fn Entry.strands_text(self) -> Text {
  (some(fewest), some(most)) = (@fewest_strands, @strands) else return "…"
  if fewest == most { "{most}" } else { "{fewest}–{most}" }
}

// How much single strand it takes to twist all the ropes, in centimeters.
pub fn grass_needed(rigging: Rigging, ratings: Map<RopeId, Rating>) -> Int? {
  var total = 0
  for id, rope in rigging.ropes { total += rope.length * (try ratings.get(id)).strands }
  total
}
