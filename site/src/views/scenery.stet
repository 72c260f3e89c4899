// The valley behind the gorge, and the river in front of it. None of this touches the ropes.
import ../rules/point { river_level, scene_height, scene_width }

pub view Backdrop() {
  <defs>
    <linearGradient id="sky" x2="0" y2="1">
      <stop offset="0" stop-color="#8fc3d6"/>
      <stop offset="0.5" stop-color="#dcebe2"/>
      <stop offset="0.8" stop-color="#f7ecd2"/>
    </linearGradient>
    <linearGradient id="mist" x2="0" y2="1">
      <stop offset="0" stop-color="#eef2e4" stop-opacity="0"/>
      <stop offset="1" stop-color="#eef2e4" stop-opacity="0.75"/>
    </linearGradient>
  </defs>
  <rect width={scene_width} height={scene_height} fill="url(#sky)"/>
  <circle cx="21.4" cy="3.3" r="2.1" fill="#fff8df" opacity="0.35"/>
  <circle cx="21.4" cy="3.3" r="1.25" fill="#fffaea"/>
  <g fill="#fff" opacity="0.65">
    <path d="M3 2.6h5.2a.55 .55 0 0 0-.9-.6a.95 .95 0 0 0-1.7-.4a.75 .75 0 0 0-1.4.35a.75 .75 0 0 0-1.2.65z"/>
    <path d="M25.2 2h4a.5 .5 0 0 0-.85-.45a.8 .8 0 0 0-1.45-.2a.65 .65 0 0 0-1 .2a.5 .5 0 0 0-.7.45z"/>
  </g>
  <Mountains/>
  <rect y="9" width={scene_width} height="9" fill="url(#mist)"/>
}

view Mountains() {
  <path
    fill="#b7cfd6"
    d="M0 8.2L2.6 5.9L4.4 7.2L7.2 5.2L9.4 6.9L12.6 3.9L14.6 5.9L15.6 5.4L18.3 8L20.6 6.4L22.2 7.4L26 4.2L29 7L30.6 6.1L32 7.2V19H0Z"
  />
  <path
    fill="#aac4ce"
    d="M12.6 3.9L14.6 5.9L15.6 5.4L18.3 8L16 12L13.4 7.4L13.5 5.8ZM26 4.2L29 7L28 11L26.3 7L26.7 5.8ZM7.2 5.2L9.4 6.9L8.6 10L7.4 7.2Z"
  />
  <path
    fill="#f6faf8"
    d="M12.6 3.9L14.1 5.4L13.4 5.2L13 5.9L12.4 5.1L11.7 5.6L11.5 5.2L10.8 5.6ZM26 4.2L27.5 5.6L26.7 5.4L26.2 6L25.6 5.3L24.9 5.7L24.8 5.4L24.2 5.7Z"
  />
  <path
    fill="#a6c2b8"
    d="M0 8.6L3.5 7.9L7 9L10 9.4L13 11.3L16.4 12.8L19 11.4L22 9.7L25.5 9.2L28.5 7.9L32 8.4V19H0Z"
  />
  <path
    fill="#8fb09a"
    d="M0 10.2L4 10.6L8 11.8L11 13.2L13.6 15.6L15.6 17.6L17.6 16.2L20 13.8L23.4 12.2L28 10.9L32 10.6V19H0Z"
  />
}

// The river is drawn last, so that whatever falls goes under it.
pub view River() {
  <g transform="translate(0 {river_level})">
    <path fill="#4f9fa6" opacity="0.8" d="M0 0q1-.22 2 0{"t2 0".repeat(15)}V2H0Z"/>
    <path fill="#357f8d" d="M-1 .5q1-.2 2 0{"t2 0".repeat(16)}V2H-1Z"/>
    <path
      class="foam"
      d="M1 1h1.6m3 .25h1m2.5-.35h2m1.8.35h1.2m1.7-.3h1.8m2 .3h.9m2-.35h1.7m2.6.3h1.5m2-.2h1"
    />
  </g>
}
