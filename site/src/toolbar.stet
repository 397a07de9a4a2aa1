import browser
import icons { Icon }
import ./chimes
import ./dialogs
import ./double_presses
import ./game
import ./lamps

pub view Toolbar() {
  <div class="toolbar">
    <label>
      <span>"Lamps"</span>
      <input
        type="range"
        aria-label="Lamps"
        min="0"
        max="100"
        data-tip="Bring the lamps together, or part them"
        value={lamps.spread_percent}
        on.input={lamps.spread(value)}
        on.mount={double_presses.guard_slider(element)}
      />
    </label>
    <Tool label="Undo" id="undo" disabled={not game.can_undo} on.click={game.step_back()}>
      <Icon name={icons.undo_2}/>
    </Tool>
    <Tool label="Redo" disabled={not game.can_redo} on.click={game.step_forward()}>
      <Icon name={icons.redo_2}/>
    </Tool>
    <Tool label="Clear the stage" on.click={game.make(:clear)}><Icon name={icons.eraser}/></Tool>
    <button class="hint" on.click={game.take_hint()}>
      <Icon name={icons.lightbulb}/>
      "Hint"
    </button>
    <Tool label={if chimes.is_on { "Mute" } else { "Unmute" }} on.click={chimes.toggle()}>
      <Icon name={if chimes.is_on { icons.volume_2 } else { icons.volume_x }}/>
    </Tool>
    <Tool label="How to play" on.click={dialogs.open_help()}>
      <Icon name={icons.circle_question_mark}/>
    </Tool>
  </div>
}

view Tool(label: Str, children: view(), ...button) {
  <button class="ghost icon" aria-label={label} data-tip={label} ...>children()</button>
}
