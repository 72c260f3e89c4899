// The scene that people draw on.
import ../rules/point { scene_height, scene_width }
import ../state/pen
import ../state/workshop
import ./paths { through }
import ./rock { Rock }
import ./scenery { Backdrop, River }

pub view Stage() {
  <svg
    class="scene"
    viewBox="0 0 {scene_width} {scene_height}"
    role="img"
    aria-label="The gorge"
    on.pointerdown={pen.press(event)}
    on.pointermove={pen.move(event)}
    on.pointerup={pen.lift(event)}
    on.pointercancel={pen.cancel()}
  >
    <Backdrop/>
    for cliff in workshop.design.cliffs() key cliff.side { <Rock cliff={cliff}/> }
    <River/>
    if pen.drawn is some(points) { <path class="pencil" d={through(points)}/> }
  </svg>
}
