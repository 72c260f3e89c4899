// The bridge that's on the page, and every change to it.
import widgets/toasts
import ../bridge/bridge { Bridge }
import ../bridge/refusal { Refusal }

pub var bridge = Bridge()
pub live design = @bridge.design

// Makes a change, or says why it was refused.
pub fn change(make: fn(edit Bridge) fails Refusal) {
  var changed = copy @bridge
  make(edit changed) catch refusal {
    toasts.show(refusal.message)
    return
  }

  @bridge = changed
}
