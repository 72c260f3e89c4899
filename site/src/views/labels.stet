// Words in the scene, about the rope under the pointer and the ropes that have been thickened.
import ../rules/point { Point }
import ../rules/rope { RopeId }
import ../state/pen
import ../state/workshop
import ./ropes { Halo }
import ./sketch { Caption }

// How far along its cable each callout goes, so that those of neighboring cables don't collide.
const callout_places = [0.5, 0.26, 0.74, 0.12]

pub view Labels() {
  for id in pen.picked_out { <Halo id={id}/> }
  if workshop.stage != :settling { <Callouts/> }
  if pen.pointed_at is some((id, point)) and description(id) is some(text) {
    <Halo id={id}/>
    <Caption near={point} text={text}/>
  }
}

fn description(id: RopeId) -> Text? {
  entry = try workshop.entries.first_where(it => it.ropes.has(id))
  name = if entry.ropes.size > 1 { "A cord of {entry.name}" } else { copy entry.name }
  rating = workshop.ratings.get(id) else return name
  "{name}: {Int(rating.load).with_commas()} kg, {rating.strands.with_noun("strand", "strands")}"
}

// The hardest-working cables say how thick they've become. The style sheet then fades these away.
view Callouts() {
  live thickest = workshop.entries
    .filter(entry => entry.ropes.size == 1 and (entry.strands else 1) > 1)
    .sorted_by(entry => -(entry.load else 0))

  <g class="callouts">
    for i, entry in @thickest key i {
      share = callout_places.get(i) else continue
      course = workshop.courses.get(entry.ropes[0]) else continue
      <Caption
        near={course.point_at(course.length() * share) + Point { y: 0.95 }}
        text="{entry.strands_text()} strands"
      />
    }
  </g>
}
