// The steps that Undo and Redo go through.
import extra/undo { History }
import ../rules/design { Design }

const most_steps = 200

// A step to this drawing. It's a swap if it's the choice of My last drawing, or the undoing of
// that.
pub data Step { design: Frozen<Design>, is_swap: Bool = false }

// `present` is the step that led to the drawing that's on the page.
pub type Timeline { present: Step, others: History<Step> }

pub fn Timeline.new(take design: Frozen<Design>) -> Timeline {
  Timeline { present: Step { design }, others: History<Step>(max_steps: most_steps) }
}

pub fn Timeline.can_undo(self) -> Bool { @others.can_undo() }
pub fn Timeline.can_redo(self) -> Bool { @others.can_redo() }

pub fn Timeline.record(edit self, take step: Step) { @others.record(replace(edit @present, step)) }

// Returns the step back, which is a swap if the one that it undoes was.
pub fn Timeline.undo(edit self) -> Step? {
  is_swap = @present.is_swap
  if @others.undo(edit @present) { Step { ..@present, is_swap } } else { none }
}

pub fn Timeline.redo(edit self) -> Step? {
  if @others.redo(edit @present) { @present } else { none }
}
