import ../rules/rope { Anchor, End, Knot, Rope, Style, Weft }

fn cord(style: Style, weave: Int, length: Int) -> Rope {
  Rope {
    length,
    start: :knot(Knot { rope: 0, place: 10 }),
    finish: :knot(Knot { rope: 1, place: 10 }),
    weft: Weft { style, weave },
  }
}

test "a weave is one line, with its cords' whole length and their range of strands" {
  peg = End.anchor(Anchor { side: :left, x: 0, y: 0 })
  cable = Rope { length: 1000, start: peg, finish: :loose }
  var rigging = Rigging()
  for rope in [
    cable,
    cable,
    cord(:ties, 2, 100),
    cord(:ties, 2, 150),
    cord(:walkway, 4, 50),
    cable,
    cord(:ties, 6, 20),
  ] {
    _ = rigging.add(rope)
  }

  pulls = [110.0, 30.0, 60.5, 3.0, 26.0, 10.0, 1.0]
  ratings = Map.of(rigging.ropes.keys(), id => (id, Rating(pulls[id])))
  expect entries(rigging, ratings)
      .map(it => "{it.name}: {it.centimeters}, {it.load else 0}, {it.strands_text()}")
    == [
      "Rope 1: 1000, 110, 5",
      "Rope 2: 1000, 30, 2",
      "Rope 3: 1000, 10, 1",
      "Ties 1: 250, 61, 1–3",
      "Walkway 1: 50, 26, 2",
      "Ties 2: 20, 1, 1",
    ]
  expect grass_needed(rigging, ratings) == 5000 + 2000 + 300 + 150 + 100 + 1000 + 20
  expect grass_needed(rigging, Map()) is none
}
