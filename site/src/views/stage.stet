// The scene that people draw on.
import ../rules/point { scene_height, scene_width }
import ../state/hands
import ../state/pen
import ../state/workshop
import ./adjust { Handles }
import ./guide { Guides }
import ./labels { Labels }
import ./rock { Rock }
import ./ropes { Falls, Ropes, Splashes }
import ./scenery { Backdrop, River }
import ./sketch { Sketch }
import ./travelers { Ladders, Travelers }

pub view Stage() {
  // The ropes hold still while someone draws, so that there's something to aim at.
  task animate {
    run while (workshop.is_moving or pen.tug is not none) and not pen.is_drawing

    var last_frame = await Window.next_frame()
    loop {
      now = await Window.next_frame()
      workshop.advance(((now - last_frame) / 1000.0).clamp(0.002, 0.05), pen.tug)
      last_frame = now
    }
  }

  <svg
    class="scene"
    data-tool={pen.tool.name}
    viewBox="0 0 {scene_width} {scene_height}"
    role="application"
    tabindex="0"
    aria-label="The gorge. The arrow keys move the pen, and Space puts it down or lifts it."
    on.pointerdown={hands.press(event)}
    on.pointermove={hands.move(event)}
    on.pointerup={hands.lift(event)}
    on.pointerleave={pen.leave()}
    on.pointercancel={pen.lose(event.id)}
    on.keydown={hands.press_key(event)}
    on.blur={hands.put_cursor_away()}
  >
    <Backdrop/>
    for cliff in workshop.design.cliffs() key cliff.side { <Rock cliff={cliff}/> }
    <Ladders/>
    <Ropes/>
    <Travelers/>
    <Falls/>
    <River/>
    <Splashes/>
    <Guides/>
    if pen.tool == :adjust { <Handles/> }
    <Labels/>
    <Sketch/>
    if hands.shows_cursor {
      <circle class="cursor" cx={hands.cursor.x} cy={hands.cursor.y} r="0.18"/>
    }
  </svg>
}
