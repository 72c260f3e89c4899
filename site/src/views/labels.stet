// Words in the scene, about the rope under the pointer and the ropes that have been thickened.
import ../crossing/ledger { Entry }
import ../rules/course { Course }
import ../rules/point { Point, scene_width }
import ../rules/rope { RopeId }
import ../state/pen
import ../state/workshop
import ./berth { Berth, Plate }
import ./caption { Caption }
import ./paths { spot, through }
import ./ropes { Halo }

const most_callouts = 4

pub view Labels() {
  for id in pen.picked_out { <Halo id={id}/> }
  if workshop.stage != :settling { <Callouts/> }
  if pen.pointed_at is some((id, point)) and description(id) is some(text) {
    <Halo id={id}/>
    <Caption near={point} text={text}/>
  }
}

fn description(id: RopeId) -> Text? {
  entry = try workshop.entries.first_where(it => it.ropes.has(id))
  name = if entry.ropes.size > 1 { "A cord of {entry.name}" } else { copy entry.name }
  rating = workshop.ratings.get(id) else return name
  "{name}: {Int(rating.load).with_commas()} kg, {rating.strands.with_noun("strand", "strands")}"
}

data Callout { key rope: RopeId, text: Text, berth: Berth }

// They're placed among the ropes at rest, so that they don't jump about as those swing.
fn callouts(entries: [Entry], rest: Map<RopeId, Course>, size: F64) -> List<Callout> {
  thickest = entries
    .filter(entry => entry.ropes.size == 1 and (entry.strands else 1) > 1)
    .sorted_by(entry => -(entry.load else 0))

  var placed = List<Callout>()
  for entry in thickest[..min(thickest.size, most_callouts)] {
    text = "{entry.name}: {entry.strands_text()} strands"
    half = Point { x: F64(text.size) * 0.29, y: 0.7 } * size
    berth = Berth.find(rest[entry.ropes[0]], half, rest.values(), placed.map(it => it.berth))
    placed.push(Callout { rope: entry.ropes[0], text, berth })
  }

  placed
}

// The hardest-working cables say how thick they've become. The style sheet then fades these away.
view Callouts() {
  // The height of the letters, in meters, which is more on a small screen.
  var size = (13.0 * scene_width / F64(Window.size().0)).clamp(0.48, 0.84)
  live placed = callouts(workshop.entries, workshop.rest.courses(), @size)

  <g class="callouts">
    for callout in @placed {
      Berth { plate, along, point: resting } = callout.berth
      point = workshop.courses[callout.rope].point_at(along)
      shown = Plate { ..plate, center: plate.center + point - resting }.kept_in_scene()
      <path class="leader" d={through([point, shown.nearest(point)])}/>
      <circle class="leader" cx={point.x} cy={point.y} r="0.09"/>
      <text transform="translate({spot(shown.center)}) scale({@size / 16.0})">{callout.text}</text>
    }
  </g>
}
