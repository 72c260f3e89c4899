import icons { Icon }
import ../state/pen
import ../state/tool { Tool }

pub view Toolbar() {
  <div class="toolbar">
    <div class="segmented tools" role="group" aria-label="Tool">
      for tool in Tool.all {
        <button aria-pressed={pen.tool == tool} on.click={pen.choose(tool)}>
          <Icon name={tool.icon}/>{tool.label}
        </button>
      }
    </div>
  </div>
}
