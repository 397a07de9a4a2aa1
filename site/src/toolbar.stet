import icons { Icon }
import ./chimes
import ./commands
import ./game

pub view Toolbar() {
  live sound_label = if chimes.is_on { "Mute" } else { "Unmute" }

  <div class="toolbar">
    <label title="Bring the lamps together, or part them">
      "Lamps"
      <input
        type="range"
        min="0"
        max="100"
        value={game.spread_percent}
        on.input={game.spread_lamps(value)}
      />
    </label>
    <button
      class="ghost icon"
      aria-label="Undo"
      title="Undo"
      disabled={not game.history.can_undo()}
      on.click={game.step_back()}
    >
      <Icon name={icons.undo_2}/>
    </button>
    <button
      class="ghost icon"
      aria-label="Redo"
      title="Redo"
      disabled={not game.history.can_redo()}
      on.click={game.step_forward()}
    >
      <Icon name={icons.redo_2}/>
    </button>
    <button
      class="ghost icon"
      aria-label="Clear the stage"
      title="Clear the stage"
      on.click={game.clear()}
    >
      <Icon name={icons.eraser}/>
    </button>
    <button class="hint" on.click={game.take_hint()}>
      <Icon name={icons.lightbulb}/>
      if game.draft.next_hint(game.show) is none { "Reveal" } else { "Hint" }
    </button>
    <button
      class="ghost icon"
      aria-label={@sound_label}
      title={@sound_label}
      on.click={chimes.toggle()}
    >
      <Icon name={if chimes.is_on { icons.volume_2 } else { icons.volume_x }}/>
    </button>
    <button
      class="ghost icon"
      aria-label="How to play"
      title="How to play"
      on.click={commands.obey(:help)}
    >
      <Icon name={icons.circle_question_mark}/>
    </button>
  </div>
}
