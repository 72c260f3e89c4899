// Why a stroke made nothing, in the words that the page uses.

pub table Refusal   | message: Str {
  tiny_cliff        | "Drag a longer line to draw a cliff."
  no_gap            | "Leave a gap between the cliffs."
  too_short         | "Drag a longer line to draw a rope."
  too_long          | "No rope can be longer than 80 m."
  no_span           | "Scribble along the space between two ropes to weave them together."
  already_tied      | "That stretch is already tied. Scribble further past the row's end to add to it."
  no_room_to_grow   | "That row has a rope tied to it. Scribble further past its end to add to it."
  knotted_rows      | "Rows that each have a rope tied to them can't be woven into one."
  nothing_to_untie  | "Tap a rope, or swipe across some, to untie them."
  out_of_grass      | "The village has run out of grass. Untie something first."
  too_taut          | "That would pull the ropes too tight to hang."
  unheld            | "Neither end touched a cliff or a rope, so that one fell."
  nothing_to_adjust | "Drag a drawn rope up or down, or drag one of its ends."
  too_little_left   | "No rope can be shorter than half a meter."
  passes_knot       | "Taking in that much would pass another rope's knot."
  knotted_cord      | "Taking in that much would take away a cord that has a rope tied to it."
  uneven_row        | "Taking in that much would leave a hole in the middle of a row of cords."
  tied_back         | "An end can't go on a rope or a cord that's tied to this one, even through others."
  overstrained      | "That would pull the ropes too tight, at over 5 tonnes."
}
