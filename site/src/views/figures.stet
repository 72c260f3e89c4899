// The people and the llama. Each is drawn with its feet at the origin, facing right.
import ../rules/point { Point }
import ./paths { spot }

const skin = "#b9784f"

pub type Bearing = easy | balancing | waving

// `sway` goes between -1 and 1 with each pair of steps.
pub view Person(feet: List<Point>, sway: F64, bearing: Bearing, has_pack: Bool) {
  (far_arm, near_arm) = match bearing {
    :easy => ("l{-0.2 * sway} .5", "l{0.2 * sway} .5")
    :balancing => ("l-.68 {0.16 * sway}", "l.68 {-0.16 * sway}")
    :waving => ("l-.1 .5", "l.36 -.16l.1 -.4")
  }

  <g class="limb" stroke="#2f2a3a" stroke-width="0.15">
    for i, foot in feet key i { <path d={leg(Point { y: -0.74 }, foot, 0.78)}/> }
  </g>
  <path class="limb" d="M0 -1.25{far_arm}" stroke={skin} stroke-width="0.1"/>
  if has_pack {
    <ellipse cx="-0.36" cy="-1.22" rx="0.36" ry="0.44" fill="#24707e"/>
    <path
      class="limb"
      d="M-.66 -1.38h.5M-.69 -1.2h.5M-.65 -1.02h.5"
      stroke="#f2c14e"
      stroke-width="0.06"
    />
  }
  <path class="limb" d="M0 -1.25{near_arm}" stroke={skin} stroke-width="0.1"/>
  <path d="M-.15 -1.42h.3l.27 .6l-.42 .22l-.42 -.22z" fill="#c92f3c"/>
  <path class="limb" d="M-.33 -.96l.33 .18l.33 -.18" stroke="#f6d36b" stroke-width="0.06"/>
  <path class="limb" d="M-.27 -1.1l.27 .15l.27 -.15" stroke="#1f7f86" stroke-width="0.05"/>
  <circle cx="0.02" cy="-1.57" r="0.19" fill={skin}/>
  <circle cx="0.12" cy="-1.57" r="0.025" fill="#2b1c14"/>
  <path d="M.22 -1.65q-.05 -.22 -.27 -.36q-.2 .2 -.14 .5l.1 .16l.08 -.28z" fill="#1f7f86"/>
  <path class="limb" d="M-.17 -1.7l.35 .01" stroke="#f6d36b" stroke-width="0.05"/>
  <circle cx="-0.06" cy="-2.02" r="0.065" fill="#c92f3c"/>
}

// The first two feet are the hind ones. The body tilts by `slope`, in degrees.
pub view Llama(feet: List<Point>, slope: F64) {
  rump = Point { x: -0.38 * slope.to_radians().cos(), y: -0.38 * slope.to_radians().sin() }

  <g class="limb" stroke-width="0.13">
    for i, foot in feet key i {
      hip = Point { y: -0.76 } + if i < 2 { rump } else { -rump }
      <path d={leg(hip, foot, 0.78)} stroke={if i % 2 == 0 { "#cdbb9f" } else { "#f7efe0" }}/>
    }
  </g>
  <g
    transform="translate(0 -0.92) rotate({slope})"
    fill="#f7efe0"
    stroke="#8a7658"
    stroke-width="0.025"
  >
    <path d="M.46 -.98l-.03 -.28l.13 .24M.56 -1l.05 -.27l.06 .28"/>
    <path d="M-.55 -.2q-.25 -.12 -.24 .14l.17 .02q0 .32 .3 .32h.66q.32 0 .32 -.4v-.6h.24q.14 -.1 0 -.2l-.22 -.1q-.26 -.04 -.28 .2l-.04 .56z"/>
    <g stroke="none">
      <path d="M-.34 -.29h.56v.46h-.56z" fill="#b83a78"/>
      <path d="M-.34 -.1h.56v.07h-.56zM-.34 .05h.56v.07h-.56z" fill="#f6d36b"/>
      <circle cx="0.65" cy="-0.89" r="0.028" fill="#2b1c14"/>
      <circle cx="0.44" cy="-1.25" r="0.055" fill="#c92f3c"/>
      <circle cx="0.61" cy="-1.27" r="0.055" fill="#1f7f86"/>
    </g>
  </g>
}

// The knee bends forward by as much as the leg is too long for its reach.
fn leg(hip: Point, foot: Point, length: F64) -> Text {
  reach = foot - hip
  bend = max(0.0, length * length - reach.dot(reach)).sqrt() / 2.0
  knee = hip.toward(foot, 0.5) - reach.direction().turned() * bend
  "M{spot(hip)}L{spot(knee)}L{spot(foot)}h.08"
}
