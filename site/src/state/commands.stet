// What the toolbar and the keyboard can do.
import widgets/shortcuts { Command }
import ../bridge/bridge { Bridge }
import ../bridge/examples { Example }
import ./last_drawing
import ./pen
import ./tool { Tool }
import ./workshop

pub type Action =
  | choose(Tool)
  | send
  | undo
  | redo
  | drop_stroke
  | clear
  | open(Example)
  | bring_back

live commands = Tool.all.map(tool => Command {
  id: Action.choose(tool),
  label: tool.label,
  keys: tool.key,
})
  + [
    Command { id: Action.send, label: workshop.send_label, keys: "s" },
    Command { id: Action.undo, label: "Undo", keys: "mod+z" },
    Command { id: Action.redo, label: "Redo", keys: "mod+shift+z" },
    Command { id: Action.drop_stroke, label: "Drop the stroke", keys: "escape" },
  ]

var listener = shortcuts.Listener()

pub fn press(event: KeyEvent) {
  if @listener.press(event, @commands) is some(chosen) { run(chosen) }
}

// A stroke that's under way is dropped, since it was aimed at the scene as it stood.
pub fn run(chosen: Action) {
  pen.cancel()
  match chosen {
    :choose(tool) => pen.choose(tool)
    :send => workshop.send()
    :undo => workshop.go_back()
    :redo => workshop.go_forward()
    :drop_stroke => {}
    :clear => {
      workshop.open(Bridge())
      pen.choose(:cliff)
    }
    :open(example) => {
      workshop.open(example.bridge())
      pen.choose(:rope)
    }
    :bring_back => if last_drawing.bridge is some(bridge) {
      workshop.open(bridge, is_swap: true)
      pen.choose(:rope)
    }
  }
}
