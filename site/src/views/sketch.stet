// The stroke that's being drawn, and what it's about to become.
import ../bridge/tying { Draft }
import ../physics/net { Tug }
import ../rules/cliff { Cliff }
import ../rules/course { Course }
import ../rules/point { meters }
import ../state/pen
import ../state/workshop
import ./adjust { AdjustSketch }
import ./caption { Caption }
import ./paths { through }
import ./ropes { Halo }

pub view Sketch() {
  if pen.afterimage is some(points) { <path class="pencil afterimage" d={through(points)}/> }

  points = pen.drawn else return
  intent = pen.intent else return

  match intent {
    :cliff => {
      <path class="cliff-sketch" d="{through(Cliff.traced(Course.through(points)).outline())}Z"/>
      <path class="pencil" d={through(points)}/>
    }
    :tug => if pen.tug is some(tug) { <Leash tug={tug}/> }
    :untie(ropes) => {
      for id in Set.of(ropes).keys() { <Halo id={id} class="doomed"/> }
      <path class="pencil scribble" d={through(points)}/>
    }
    :rope(draft) => <RopeSketch draft={draft}/>
    :adjust(asked) => if asked is some(adjustment) {
      <AdjustSketch adjustment={adjustment} press={points[0]} tip={points[points.size - 1]}/>
    }
    :weave(style, cords) => {
      <path class="pencil scribble" d={through(points)}/>
      for i, ends in cords key i { <path class="cord-sketch" d={through(ends)}/> }
      if not cords.is_empty() {
        <Caption
          near={points[points.size - 1]}
          text={if style == :ties { "{cords.size} ties" } else { "Walkway" }}
        />
      }
    }
  }
}

view Leash(tug: Tug) {
  held = workshop.courses.get(tug.grip.rope)?.point_at(meters(tug.grip.place)) else return

  <path class="leash" d={through([held, tug.goal])}/>
  <circle class="grip" cx={held.x} cy={held.y} r="0.3"/>
}

// A ring shows that an end will be tied.
view RopeSketch(draft: Draft) {
  points = draft.course.marks.map(mark => mark.point)
  tip = points[points.size - 1]

  <path class="pencil" d={through(points)}/>
  if draft.start != :loose {
    <circle class="grip" cx={points[0].x} cy={points[0].y} r="0.36"/>
  }
  if draft.finish != :loose { <circle class="grip" cx={tip.x} cy={tip.y} r="0.36"/> }
  <Caption near={tip} text="{draft.course.length().to_fixed(1)} m"/>
}
