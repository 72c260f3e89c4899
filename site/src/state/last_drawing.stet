// My last drawing, which is the last of the user's own that another was put in the place of.
import storage
import ../bridge/bridge { Bridge }
import ../bridge/examples { is_own }
import ../rules/design { Design }

live kept = storage.slot("last_drawing", Design {})

// This is none if no drawing is kept, or if the one that's kept is damaged.
pub live bridge = if not @kept.is_unreadable and is_own(@kept.value) {
  Bridge.at_rest(@kept.value)
} else {
  none
}

// Whether the browser had no room for the latest drawing that should have been kept.
pub live had_no_room = @kept.has_failed

pub fn keep_if_own(replaced: Design) {
  if is_own(replaced) { @kept.set(replaced) }
}
