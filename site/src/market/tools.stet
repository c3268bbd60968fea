// The buttons beside the wheel.
import icons { Icon }
import ../rules/clay { Tool }
import ./shaping

// A small picture of what each tool does to a wall.
table mark_of(tool: Tool) -> Str {
  :palm      => "M 8 1 C 8 6 18 7 18 12 S 8 18 8 23"
  :fingertip => "M 9 1 V 8 C 9 10.5 16 10 16 12 S 9 13.5 9 16 V 23"
  :trace     => "M 15 1 C 4 6 8 9 13 11 S 19 19 9 23"
}

pub view Tools() {
  <div class="tools" role="group" aria-label="Tool">
    for tool in Tool.all {
      <button class="plain" aria-pressed={tool == shaping.tool} on.click={shaping.choose(tool)}>
        <svg viewBox="0 0 24 24" aria-hidden="true"><path d={mark_of(tool)}/></svg>
        {tool.label}
      </button>
    }
  </div>
  <p class="hint">"{shaping.tool.hint} The knob on top sets the height."</p>
  <div class="fixes">
    <button class="ghost small" disabled={shaping.is_untouched} on.click={shaping.sponge()}>
      <Icon name={icons.droplets}/>"Smooth"
    </button>
    <button class="ghost small" disabled={not shaping.can_undo} on.click={shaping.step_back()}>
      <Icon name={icons.undo_2}/>"Undo"
    </button>
    <button class="ghost small" disabled={not shaping.can_redo} on.click={shaping.step_forward()}>
      <Icon name={icons.redo_2}/>"Redo"
    </button>
  </div>
  <p class="hint keys" id="wheel-keys">
    "Or use the keys: ↑ ↓ move your hand, ← → pull, and Shift ↑ ↓ sets the height."
  </p>
}
