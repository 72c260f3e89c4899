import ../rules/point { Point }

// A few words above a point, kept inside the scene. Only the style sheet knows how wide the letters
// are on this screen, so it's that which moves them across.
pub view Caption(near: Point, text: Str, ...text) {
  <text
    class="caption"
    transform="translate(0 {max(near.y - 0.8, 0.7)}) scale(0.03)"
    style.--x="{near.x}px"
    style.--letters="{text.size}"
    ...
  >
    {text}
  </text>
}
