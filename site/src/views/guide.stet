// What to do next, in words and as a dotted line to trace.
import ../rules/point { Point }
import ../state/pen
import ../state/workshop
import ./caption { Caption }
import ./paths { spot }

live cable_count = workshop.design.rigging.cables().size

pub view Hint() {
  <p class="hint">
    <b>"{pen.tool.label}. "</b>
    {advice()}
    <span class="keys">" The arrow keys move the pen, and Space puts it down or lifts it."</span>
  </p>
}

fn advice() -> Str {
  match pen.tool {
    :cliff if workshop.design.cliffs().size < 2 =>
      "Draw along its top and then down its face. You need one on each side."
    :cliff => "A new cliff replaces the one on its side. Anchors that are left in the air let go."
    :rope if @cable_count == 1 =>
      "Draw another a little above or below the first, and then you can weave between them."
    :rope if @cable_count > 1 and workshop.weaves.is_empty() =>
      "Draw more, or pick Walkway or Ties and scribble between two ropes."
    :rope => "Draw a sagging line. Each end is tied to the rock or the rope that it touches."
    :ties => "Scribble between two ropes, and the lower will hang from the upper."
    :walkway => "Scribble between two ropes. The lower gets a floor, and the upper is its handrail."
    :tug => "Drag any rope, and watch the rest follow."
    :untie => "Tap a rope, or swipe across several. Whatever has no path to an anchor falls."
    :adjust =>
      "Drag a rope down to pay it out, or up to take it in. Drag an end to tie it somewhere else."
  }
}

pub view Guides() {
  if pen.is_drawing { return }

  (left, right) = (workshop.design.left?.lip(), workshop.design.right?.lip())

  if pen.tool == :cliff and left is none {
    <Guide
      line="M.8 6.6Q4 5.8 7.2 6.4Q6.2 9 7 11.4T6.6 16"
      near={Point { x: 4.0, y: 5.8 }}
      text="Draw a cliff"
    />
  }
  if pen.tool == :cliff and right is none {
    <Guide
      line="M31.2 6.2Q28 6.8 24.8 6.4Q25.8 9 25 11.4T25.4 16"
      near={Point { x: 28.0, y: 5.8 }}
      text={if left is none { "and another" } else { "Draw another" }}
    />
  }
  if pen.tool == :rope and @cable_count == 0 and left is some(from) and right is some(to) {
    middle = from.toward(to, 0.5)
    <Guide
      line="M{spot(from)}Q{spot(middle + Point { y: 5.0 })} {spot(to)}"
      near={middle + Point { y: 2.4 }}
      text="Draw a rope from cliff to cliff"
    />
  }
}

view Guide(line: Str, near: Point, text: Str) {
  <g class="guide"><path d={line}/><Caption near={near} text={text}/></g>
}
