import icons { Icon }
import widgets/menus
import ../bridge/examples { Example }
import ../state/commands
import ../state/last_drawing
import ../state/pen
import ../state/tool { Tool }
import ../state/workshop

pub view Toolbar() {
  <div class="toolbar">
    <div class="segmented tools" role="group" aria-label="Tool">
      for tool in Tool.all {
        <button
          data-tip={tool.label}
          data-tip-keys={tool.key}
          aria-pressed={pen.tool == tool}
          on.click={pen.choose(tool)}
        >
          <Icon name={tool.icon}/>{tool.label}
        </button>
      }
    </div>
    <div class="actions">
      <button
        class="ghost icon"
        aria-label="Undo"
        data-tip="Undo"
        disabled={not workshop.can_undo}
        on.click={commands.run(:undo)}
      >
        <Icon name={icons.undo_2}/>
      </button>
      <button
        class="ghost icon"
        aria-label="Redo"
        data-tip="Redo"
        disabled={not workshop.can_redo}
        on.click={commands.run(:redo)}
      >
        <Icon name={icons.redo_2}/>
      </button>
      <menus.Menu class="ghost">
        view label() { "Examples" <Icon name={icons.chevron_down}/> }
        for example in Example.all {
          <menus.MenuItem on.click={commands.run(:open(example))}>{example.label}</menus.MenuItem>
        }
        if last_drawing.bridge is not none {
          <menus.MenuItem on.click={commands.run(:bring_back)}>"My last drawing"</menus.MenuItem>
        }
      </menus.Menu>
      <button on.click={commands.run(:clear)}><Icon name={icons.pencil}/>"Draw your own"</button>
    </div>
  </div>
}
