// A cliff, dressed with strata and grass.
import ../rules/cliff { Cliff }
import ../rules/point { Point, scene_height, scene_width }
import ./paths { scatter, spot, through }

pub view Rock(cliff: Cliff) {
  live outline = "{through(cliff.outline())}Z"

  <g class="cliff">
    <clipPath id="rock-{Int(cliff.side)}"><path d={@outline}/></clipPath>
    <path class="rock" d={@outline}/>
    <g clip-path="url(#rock-{Int(cliff.side)})">
      <path class="strata" d={strata()}/>
      <path class="cracks" d={cracks(cliff)}/>
      <path class="face-shade" d={through(cliff.face)}/>
      <path class="soil" d={through(cliff.ground)}/>
    </g>
    <path class="rock-edge" d={through(cliff.face)}/>
    <path class="tufts" d={tufts(cliff)}/>
    <path class="turf" d={through(cliff.ground)}/>
  </g>
}

// Darker bands that run right across the scene, so that the two cliffs look like one rock.
fn strata() -> Text {
  var path = ""
  for layer in 0..7 {
    top = 4.0 + F64(layer) * 2.1
    upper = ragged_line(top)
    lower = ragged_line(top + 0.45 + 0.7 * scatter(top))
    path.add("{through(upper + lower.reversed())}Z")
  }

  path
}

fn ragged_line(y: F64) -> List<Point> {
  List.filled_by(21, i => {
    x = scene_width * F64(i) / 20.0
    Point { x, y: y + x * 0.04 + 0.35 * scatter(x + y) }
  })
}

fn cracks(cliff: Cliff) -> Text {
  var path = ""
  for i in 0..70 {
    top = Point { x: scene_width * scatter(F64(i) + 0.3), y: scene_height * scatter(F64(i) + 0.7) }
    if cliff.contains(top) {
      path.add("M{spot(top)}l.12 .35l-.14 .25l.1 {0.1 + scatter(top.x) / 2.0}")
    }
  }

  path
}

fn tufts(cliff: Cliff) -> Text {
  var path = ""
  for point in cliff.ground {
    if scatter(point.x) < 0.6 { continue }
    for blade in -2..=2 {
      tip = Point { x: F64(blade) * 0.13, y: -0.28 - 0.3 * scatter(point.x + F64(blade)) }
      path.add("M{spot(point)}q0 -.25 {spot(tip)}")
    }
  }

  path
}
