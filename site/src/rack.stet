// The stage during a show, with the controls that lie over its painted stands: a handle on each
// glass, a bead for each lamp, and a button that takes the glass away.
import icons { Icon }
import extra/sortable
import ./focus { keep_focus }
import ./game
import ./lamps
import ./picture/motion { Cue }
import ./rules/light { Lamp, trio_of }
import ./rules/rows { Glass }
import ./rules/spelling { spell }
import ./stage { Stage }

pub view PlayableStage() {
  live lists = [game.draft.row.glasses]
  live board = sortable.board(
    @lists,
    glass => glass.id,
    glass => spell([glass.letter]),
    flow: :across,
    on.move: game.make(:carry(value.from.index, value.to.index)),
  )

  <Stage cue={cue_during(@board.planned)} stands={game.show.stands}>
    <div class="rack">
      <sortable.Column board={@board} index={0} label="the row" by_handle_only={true}>
        view row(glass) { <Controls glass={glass}/> }
      </sortable.Column>
    </div>
  </Stage>
}

// During a drag, the stage shows the row as it would be if the glass were dropped now.
fn cue_during(drag: sortable.Move<Int>?) -> Cue {
  var row = copy game.draft.row
  if drag is some(move) { row.move(move.from.index, move.to.index) }
  Cue {
    glasses: row.glasses,
    held_id: drag?.id,
    spread: F64(lamps.spread_percent) / 100.0,
    emblems: trio_of(lamp => Text(game.bill.subjects.at(lamp).emblem)),
    is_listed: game.is_listed,
    is_taking_a_bow: game.is_solved and not lamps.curtain_call.running and drag is none,
    has_earned_applause: game.stars > 0,
  }
}

view Controls(glass: Glass) {
  stand = game.draft.row.glasses.find_where(other => other.id == glass.id) else return
  name = "{Char(glass.letter)} on stand {stand + 1}"

  <div class="controls" data-glass="{glass.id}">
    for lamp in Lamp.all {
      <button
        class="plain bead lamp-{lamp.name}"
        class.stray={game.strays.at(lamp).has(Size(stand))}
        aria-label="{name} blocks {lamp.name}"
        aria-pressed={glass.tint.blocks(lamp)}
        on.click={game.make(:toggle(stand, lamp))}
      ></button>
    }
    <button class="plain remove" aria-label="Remove {name}" on.click={remove(stand, event)}>
      <Icon name={icons.x}/>
    </button>
  </div>
}

// After a tap, moving the focus could scroll the page.
fn remove(stand: Size, event: PointerEvent) {
  is_by_key = event.click_count == 0
  if is_by_key { keep_focus(() => game.make(:remove(stand))) } else { game.make(:remove(stand)) }
}
