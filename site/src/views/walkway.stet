// What makes a row of cords a walkway: grass woven through them, and a floor of sticks.
import ../rules/point { meters }
import ../rules/weave { Span, Weave }
import ../state/workshop
import ./paths { dots, through }

const stick_spacing = 0.22

pub view Matting(weave: Weave) {
  cords = weave.cords.filter_map(id => workshop.courses.get(id))
  feet = cords.map(cord => cord.point_at(0.0))
  heads = cords.map(cord => cord.point_at(cord.length()))

  <path class="matting" d="{through(feet + heads.reversed())}Z"/>
  for i, share in [0.25, 0.5, 0.75] key i {
    <path class="weft" d={through(cords.map(cord => cord.point_at(cord.length() * share)))}/>
  }
}

// Each stick is seen end on, as a dot.
pub view Floor(span: Span) {
  cable = workshop.courses.get(span.lower) else return
  (from, to) = (meters(span.from), meters(span.to))
  count = ((to - from) / stick_spacing).to_int_clamped(1, 1000)
  sticks = List.filled_by(count + 1, i => cable.point_at(from + (to - from) * F64(i) / F64(count)))
  path = dots(sticks)

  <g class="floor" transform="translate(0 -0.14)">
    <path class="bark" d={path}/>
    <path class="heartwood" d={path}/>
  </g>
}
