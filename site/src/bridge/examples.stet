// Bridges to start from. Each is made of strokes, just as someone could have drawn it.
import ../rules/course { Course }
import ../rules/design { Design }
import ../rules/point { Point }
import ../rules/rope { Style }
import ./bridge { Bridge }
import ./refusal { Refusal }

// The strokes are replayed when the page is built, so opening one only has to hang its ropes.
pub table Example | label: Str     | design: Design {
  hanging_road    | "Hanging road" | drawn_by(hanging_road)
  grass_bridge    | "Grass bridge" | drawn_by(grass_bridge)
  cats_cradle     | "Cat's cradle" | drawn_by(cats_cradle)
}

pub fn Example.bridge(self) -> Bridge {
  Bridge.at_rest(@design) else panic("an example can't be hung")
}

// A drawing is the user's own if it has a rope and isn't an unchanged example. One that's had a
// rope added and untied again counts as unchanged, so that it can't push a real drawing out.
pub fn is_own(design: Design) -> Bool {
  not design.rigging.ropes.is_empty() and not Example.all.any(example => {
    design.cliffs() == example.design.cliffs()
      and design.rigging.ropes == example.design.rigging.ropes
  })
}

fn drawn_by(strokes: fn(edit Bridge) fails Refusal) -> Design {
  var bridge = Bridge()
  strokes(edit bridge) catch refusal { panic("an example was refused: {refusal.message}") }
  bridge.design
}

fn hanging_road(edit bridge: Bridge) {
  cliff(edit bridge, [
    (0.0, 5.7), (2.5, 5.3), (5.6, 5.6), (5.2, 7.2), (6.3, 9.4), (6.4, 11.0), (5.5, 13.5),
  ])
  cliff(edit bridge, [
    (32.0, 5.0), (29.0, 5.4), (26.3, 5.3), (26.8, 7.4), (25.7, 9.2), (25.7, 11.2), (26.4, 14.0),
  ])
  rope(edit bridge, (5.2, 3.9), (26.7, 3.7), 4.0)
  rope(edit bridge, (6.1, 9.3), (25.9, 9.3), 1.5)
  rope(edit bridge, (6.2, 10.5), (25.8, 10.5), 1.3)
  weave(edit bridge, :walkway, [(6.6, 10.0), (16.0, 11.2), (25.4, 10.0)])
  weave(edit bridge, :ties, [(7.6, 8.4), (16.0, 9.2), (24.4, 8.4)])
}

fn grass_bridge(edit bridge: Bridge) {
  cliff(edit bridge, [(0.0, 7.0), (3.5, 7.6), (6.6, 7.8), (6.9, 9.5), (6.0, 11.5), (7.2, 14.0)])
  cliff(edit bridge, [
    (32.0, 5.6), (28.5, 6.4), (25.4, 6.7), (25.9, 8.6), (24.8, 11.0), (25.6, 14.5),
  ])
  rope(edit bridge, (6.4, 6.5), (25.6, 5.4), 2.9)
  rope(edit bridge, (6.5, 7.8), (25.5, 6.7), 2.9)
  weave(edit bridge, :walkway, [(6.8, 7.3), (11.0, 9.0), (16.0, 9.5), (21.0, 8.5), (25.2, 6.3)])
}

fn cats_cradle(edit bridge: Bridge) {
  cliff(edit bridge, [(0.0, 4.4), (3.0, 4.0), (5.4, 4.5), (4.6, 7.0), (5.8, 10.5), (4.9, 14.0)])
  cliff(edit bridge, [(32.0, 8.2), (29.0, 8.8), (26.0, 8.9), (26.5, 11.0), (25.4, 14.0)])
  rope(edit bridge, (5.2, 4.5), (26.3, 7.1), 1.6)
  rope(edit bridge, (5.0, 9.0), (14.0, 7.2), 1.4)
  rope(edit bridge, (11.0, 9.4), (25.9, 12.2), 1.2)
  rope(edit bridge, (19.0, 7.7), (26.2, 9.0), 1.5)
  rope(edit bridge, (5.4, 12.0), (17.0, 11.8), 2.0)
  rope(edit bridge, (21.0, 12.4), (24.0, 14.0), 0.0)
  weave(edit bridge, :ties, [(14.0, 9.6), (18.0, 9.8)])
}

fn line(corners: [(F64, F64)]) -> Course { Course.through(corners.map(((x, y)) => Point { x, y })) }

fn cliff(edit bridge: Bridge, corners: [(F64, F64)]) { bridge.draw_cliff(line(corners)) }

// Draws an arc that sags by this much in the middle.
fn rope(edit bridge: Bridge, from: (F64, F64), to: (F64, F64), sag: F64) {
  bridge.hang(
    bridge.draft_rope(arc(Point { x: from.0, y: from.1 }, Point { x: to.0, y: to.1 }, sag), 0.9)
  )
  settle(edit bridge)
}

fn arc(from: Point, to: Point, sag: F64) -> List<Point> {
  List.filled_by(25, i => {
    share = F64(i) / 24.0
    from.toward(to, share) + Point { y: 4.0 * sag * share * (1.0 - share) }
  })
}

fn weave(edit bridge: Bridge, style: Style, corners: [(F64, F64)]) {
  bridge.weave(style, line(corners))
  settle(edit bridge)
}

fn settle(edit bridge: Bridge) {
  bridge = Bridge.at_rest(copy bridge.design) else fail Refusal.too_taut
}
