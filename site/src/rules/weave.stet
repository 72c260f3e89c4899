// Ties and walkways, which are rows of cords between two cables.
import ./rigging { Rigging }
import ./rope { Place, RopeId, Style }

// A stretch of the lower of two cables.
pub data Span { lower: RopeId, upper: RopeId, from: Place, to: Place }

// The cords are in order along the lower cable. `flipped` is their stretch of the other one.
pub data Weave { key id: Int, style: Style, span: Span, flipped: Span, cords: List<RopeId> }

// The rigging only has the cords, so this gathers them up.
pub fn weaves_of(rigging: Rigging) -> List<Weave> {
  claim every weave in result { are_cords(rigging, weave.cords) }

  var weaves = Map<Int, Weave>()
  for id, rope in rigging.ropes {
    invariant every _, weave in weaves { are_cords(rigging, weave.cords) }

    (some(weft), :knot(foot), :knot(head)) = (rope.weft, rope.start, rope.finish) else continue
    span = Span { lower: foot.rope, upper: head.rope, from: foot.place, to: foot.place }
    flipped = Span { lower: head.rope, upper: foot.rope, from: head.place, to: head.place }
    edit weave = weaves.get_or_insert(weft.weave, Weave {
      id: weft.weave,
      style: weft.style,
      span,
      flipped,
      cords: [],
    })

    weave.span = weave.span.joined(span)
    weave.flipped = weave.flipped.joined(flipped)
    weave.cords.push(id)
  }

  weaves.values()
    .map(weave => Weave { ..weave, cords: weave.cords.sorted_by(id => foot_of(rigging, id)) })
}

spec fn are_cords(rigging: Rigging, ropes: [RopeId]) -> Bool {
  every id in ropes { rigging.ropes.get(id)?.weft is not none }
}

fn foot_of(rigging: Rigging, cord: RopeId) -> Place {
  some(:knot(foot)) = rigging.ropes.get(cord)?.start else panic("a cord has no foot")
  foot.place
}

// Whether these cords of a row, which are in order, are all the same distance apart.
pub fn are_evenly_spaced(rigging: Rigging, cords: [RopeId]) -> Bool {
  feet = cords.map(cord => Int(foot_of(rigging, cord)))
  every i in 2..feet.size { feet[i] - feet[i - 1] == feet[1] - feet[0] }
}

// How far apart the cords are.
pub fn Weave.gap(self) -> Int { (@span.to - @span.from) / (@cords.size - 1) }

// A row's stretch of one of its cables. Ropes move, so either may come to be the lower.
pub fn Weave.span_on(self, cable: RopeId) -> Span {
  if cable == @span.lower { @span } else { @flipped }
}

pub fn Span.joined(self, other: Span) -> Span {
  Span { ..self, from: min(@from, other.from), to: max(@to, other.to) }
}

pub fn Span.holds(self, other: Span) -> Bool {
  @lower == other.lower and @upper == other.upper and @from <= other.from and other.to <= @to
}

pub fn Weave.has_floor(self, rope: RopeId, from: Place, to: Place) -> Bool {
  @style == :walkway and @span.lower == rope and @span.from <= from and to <= @span.to
}

// A weave comes away in one piece, along with any of its cords or either of its cables.
pub fn with_their_weaves(rigging: Rigging, ropes: [RopeId]) -> List<RopeId> {
  // No rope that someone drew is taken unless it was asked for.
  claim every id in ropes { result.has(id) }
  claim every id in result { ropes.has(id) or rigging.ropes.get(id)?.weft is not none }

  touched = weaves_of(rigging).filter(weave => {
    ropes.any(id => id == weave.span.lower or id == weave.span.upper or weave.cords.has(id))
  })

  ropes + touched.flat_map(weave => copy weave.cords)
}

type Spacing = Int where 50 <= it <= 120

pub table spacing_of(style: Style) -> Spacing {
  :ties    => 120
  :walkway => 50
}

// The places for a weave's cords, as near to `spacing` apart as will fill the stretch.
pub fn even_places(from: Place, to: Place, spacing: Spacing) -> List<Int> {
  require from < to

  // Every gap is the same, to the centimeter.
  claim result.size >= 2 and result[0] < result[1]
  claim every i in 1..result.size { result[i] - result[i - 1] == result[1] - result[0] }

  // They start where the stretch does, and stop short of its end by less than a centimeter a cord.
  claim result[0] == from and to - result.size < result[result.size - 1] <= to
  claim result[1] - result[0] <= spacing * 3 / 2

  gaps = max(1, (to - from + spacing / 2) / spacing)
  gap = (to - from) / gaps
  List.filled_by(gaps + 1, i => from + i * gap)
}

expect even_places(100, 610, 120) == [100, 227, 354, 481, 608]
expect even_places(0, 30, 120) == [0, 30]

// The places that carry a row on at its own gap, as far as they fit in a wider stretch.
pub fn places_beyond(row: Span, gap: Int, wider: Span) -> List<Int> {
  require gap > 0, wider.from <= row.from <= row.to <= wider.to

  // Each is one gap further out than the row's end, or than another of them.
  claim every place in result {
    if place < row.from {
      place + gap == row.from or result.has(place + gap)
    } else {
      place > row.to and (place - gap == row.to or result.has(place - gap))
    }
  }

  claim every place in result { wider.from <= place <= wider.to }

  (before, after) = ((row.from - wider.from) / gap, (wider.to - row.to) / gap)
  List.filled_by(before, i => row.from - (before - i) * gap)
    + List.filled_by(after, i => row.to + (i + 1) * gap)
}

test "a row is carried on both ways, up to the very ends of the stretch" {
  row = Span { lower: 0, upper: 1, from: 300, to: 500 }
  expect places_beyond(row, 100, Span { ..row, from: 100, to: 699 }) == [100, 200, 600]
  expect places_beyond(row, 100, Span { ..row, from: 201, to: 599 }).is_empty()
}
