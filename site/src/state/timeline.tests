import ../bridge/examples { Example }

test "a swap is a swap in both directions, and the steps on either side of it aren't" {
  [first, second, third] =
    Example.all.map(example => Frozen.of(example.design)) else panic("not three")
  blank = Frozen.of(Design {})
  steps = [Step { design: first }, Step { design: second, is_swap: true }, Step { design: third }]
  var timeline = Timeline(blank)
  for step in steps { timeline.record(step) }

  expect timeline.undo() == Step { design: second }
  expect timeline.undo() == Step { design: first, is_swap: true }
  expect timeline.undo() == Step { design: blank }
  expect timeline.undo() is none
  for step in steps { expect timeline.redo() == step }
  expect timeline.redo() is none
}
