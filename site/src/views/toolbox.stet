// The editing tools, which take the replay's place under the garden.
import icons { Icon }
import ../editor
import ../rules/editing { Tool }
import ../words { describe_limit }

table about(tool: Tool) -> Str {
  :weed    => "Press the lawn to plant a weed. He tramples whatever is on the pale band."
  :tulip   => "Press the lawn to plant a tulip. Keep it off the pale band to spare it."
  :hedge   => "Drag to draw a hedge, or just press for a round bush."
  :move    => "Drag a plant or a whole hedge."
  :stretch => "Drag either end of a hedge. Bring the ends together for a bush."
  :remove  => "Press a plant or a hedge to remove it."
}

view ToolIcon(tool: Tool) {
  match tool {
    :weed => <Icon name={icons.sprout}/>
    :tulip => <Icon name={icons.flower_2}/>
    :hedge => <Icon name={icons.shrub}/>
    :move => <Icon name={icons.move}/>
    :stretch => <Icon name={icons.move_diagonal}/>
    :remove => <Icon name={icons.eraser}/>
  }
}

pub view Toolbox() {
  <section class="toolbox" aria-label="Editing tools">
    <div class="segmented" role="group" aria-label="Tool">
      for tool in Tool.all {
        <button aria-pressed={editor.tool == tool} on.click={editor.choose(tool)}>
          <ToolIcon tool={tool}/>{tool.label}
        </button>
      }
    </div>
    <p class="advice" role="status">
      if editor.refusal is some(limit) {
        <b class="danger">{describe_limit(limit)}</b>
      } else if editor.is_held_by_keys {
        "The arrows move it, Space puts it down, and Escape cancels."
      } else {
        {about(editor.tool)}
      }
    </p>
    <small id="cursor" class="muted" aria-live="polite">
      "Pointing at {editor.cursor.across} across, {editor.cursor.out} out"
      if editor.nearby is some(piece) { ", by a {piece.kind().name}" }
    </small>
  </section>
}
