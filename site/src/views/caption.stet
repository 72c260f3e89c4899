import ../rules/point { Point, scene_width }

// A few words above a point, kept inside the scene.
pub view Caption(near: Point, text: Str, ...text) {
  // In meters. The style sheet makes the letters larger on a screen that's under 34rem wide.
  var half_a_letter = if Window.size().0 < 544 { 0.245 } else { 0.14 }

  margin = 0.3 + F64(text.size) * @half_a_letter
  (x, y) = (near.x.clamp(margin, scene_width - margin), max(near.y - 0.8, 0.7))

  <text class="caption" transform="translate({x} {y}) scale(0.03)" ...>{text}</text>
}
