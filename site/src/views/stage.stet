// The scene that people draw on.
import ../rules/point { scene_height, scene_width }
import ../state/pen
import ../state/workshop
import ./ropes { Falls, Ropes }
import ./sketch { Sketch }
import ./travelers { Ladders, Travelers }
import ./guide { Guides }
import ./labels { Labels }
import ./rock { Rock }
import ./scenery { Backdrop, River }

pub view Stage() {
  // The ropes hold still while someone draws, so that there's something to aim at.
  task animate {
    run while (workshop.is_moving or pen.tug is not none) and not pen.is_drawing

    var last_frame = await Window.next_frame()
    loop {
      now = await Window.next_frame()
      workshop.advance(((now - last_frame) / 1000.0).clamp(0.002, 0.05), pen.tug)
      last_frame = now
    }
  }

  <svg
    class="scene"
    data-tool={pen.tool.name}
    viewBox="0 0 {scene_width} {scene_height}"
    role="img"
    aria-label="The gorge"
    on.pointerdown={pen.press(event)}
    on.pointermove={pen.move(event)}
    on.pointerup={pen.lift(event)}
    on.pointerleave={pen.leave()}
    on.pointercancel={pen.lose(event)}
  >
    <Backdrop/>
    for cliff in workshop.design.cliffs() key cliff.side { <Rock cliff={cliff}/> }
    <Ladders/>
    <Ropes/>
    <Travelers/>
    <Falls/>
    <River/>
    <Guides/>
    <Labels/>
    <Sketch/>
  </svg>
}
