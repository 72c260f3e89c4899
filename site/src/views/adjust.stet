// The handles of the Adjust tool, and what a drag with it is about to do.
import ../bridge/drag { Adjustment, handles }
import ../rules/point { Point, meters }
import ../rules/rope { End, RopeId }
import ../state/workshop
import ./caption { Caption }
import ./paths { through }
import ./ropes { Halo }

pub view Handles() {
  for i, handle in handles(workshop.design.rigging, workshop.courses) key i {
    <circle class="handle" cx={handle.point.x} cy={handle.point.y} r="0.34"/>
  }
}

// The caption turns red once the adjustment is sure to be refused.
pub view AdjustSketch(adjustment: Adjustment, press: Point, tip: Point) {
  live losses = adjustment.losses(workshop.design.rigging)

  for id in @losses else [] { <Halo id={id} class="doomed"/> }
  match adjustment {
    :pay_out(rope, amount) => {
      <Halo id={rope}/>
      <path class="leash" d={through([press, tip])}/>
      <Caption near={tip} text={new_length(rope, amount)} class.refused={@losses is none}/>
    }
    :move_end(rope, _, grip) => {
      <Halo id={rope}/>
      <path class="leash" d={through([press, grip.point])}/>
      if grip.end != :loose {
        <circle class="grip" cx={grip.point.x} cy={grip.point.y} r="0.36"/>
      }
      <Caption near={grip.point} text={destination(grip.end)} class.refused={@losses is none}/>
    }
  }
}

fn new_length(rope: RopeId, amount: Int) -> Text {
  length = workshop.design.rigging.ropes[rope].length + amount
  if length > 0 { "{meters(length).to_fixed(1)} m" } else { "None left" }
}

fn destination(end: End) -> Text {
  match end {
    :loose => "Loose"
    :anchor(_) => "To the cliff"
    :knot(knot) => {
      host = workshop.entries.first_where(it => it.ropes.has(knot.rope))
        else panic("a rope isn't listed")
      "To {host.name}"
    }
  }
}
