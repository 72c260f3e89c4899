// The corners of some strokes, for tests with a page or without one. They're in meters.

// Each half of this V is 8 across and 6 down, so it's 20 m long.
pub const vee = [(8.0, 6.0), (16.0, 12.0), (24.0, 6.0)]

// Two ropes, one over the other, of which the lower has steep sides.
pub const shallow = [(8.0, 6.0), (16.0, 7.0), (24.0, 6.0)]
pub const deep = [(8.0, 8.0), (16.0, 16.0), (24.0, 8.0)]

// An arc that sags by this much in the middle.
pub fn arc(from: (F64, F64), to: (F64, F64), sag: F64) -> List<(F64, F64)> {
  List.filled_by(25, i => {
    share = F64(i) / 24.0
    (
      from.0 + (to.0 - from.0) * share,
      from.1 + (to.1 - from.1) * share + 4.0 * sag * share * (1.0 - share),
    )
  })
}

// A zigzag from left to right, with a corner every half a meter.
pub fn zigzag(left: F64, right: F64, top: F64, bottom: F64) -> List<(F64, F64)> {
  corners = ((right - left) * 2.0).to_int_clamped(0, 100)
  List.filled_by(corners + 1, i => (left + F64(i) / 2.0, if i % 2 == 0 { top } else { bottom }))
}
