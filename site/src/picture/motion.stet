// The game says how the stage should look, in a Cue, and the Scene drifts toward that. Every value
// arrives exactly, so a scene that has settled needs no more painting.
import ../rules/light { Lamp, Trio, trio_of }
import ../rules/rows { Glass }
import ../rules/spelling { Letter }

pub data Cue {
  glasses: List<Glass>,
  spread: F64,
  held_id: Int? = none,
  // This is where the held glass has been dragged to, which may be between two stands.
  dragged_place: F64? = none,
  emblems: Trio<Text> = Trio { red: "", green: "", blue: "" },
  is_listed: Trio<Bool> = Trio { red: false, green: false, blue: false },
  is_taking_a_bow: Bool = false,
  has_earned_applause: Bool = false,
}

// A glass as it's drawn. Apart from its place, its numbers run from 0 to 1.
pub data Sprite {
  id: Int,
  letter: Letter,
  place: F64,
  presence: F64,
  lift: F64,
  blocking: Trio<F64>,
}

pub data Scene {
  sprites: List<Sprite> = [],
  spread: F64 = 0.0,
  emblems: Trio<Text> = Trio { red: "", green: "", blue: "" },
  // A lamp burns brighter once its shadow is a listed word.
  glow: Trio<F64> = Trio { red: 0.0, green: 0.0, blue: 0.0 },
  // For the curtain call, each shadow closes up the gaps between its letters.
  closeness: F64 = 0.0,
  // How many seconds the confetti has been falling.
  applause: F64 = 0.0,
}

pub const applause_length = 4.5
const glass_speed = 13.0
const lamp_speed = 2.6

pub fn Scene.follow(edit self, cue: Cue, seconds: F64) {
  @follow_glasses(cue, glass_speed * seconds)
  step = lamp_speed * seconds
  @emblems = cue.emblems
  @spread = toward(@spread, cue.spread, step)
  @glow = trio_of(lamp => toward(@glow.at(lamp), level(cue.is_listed.at(lamp)), step))

  // The bow waits for the lamps to part.
  is_bowing = cue.is_taking_a_bow and cue.spread == 1.0 and @spread > 0.95
  @closeness = toward(@closeness, level(is_bowing), step)
  if not (cue.is_taking_a_bow and cue.has_earned_applause) {
    @applause = 0.0
  } else if is_bowing or @applause > 0.0 {
    @applause = min(@applause + seconds, applause_length)
  }
}

// The sprites end up in the row's order, followed by any that are fading away.
fn Scene.follow_glasses(edit self, cue: Cue, step: F64) {
  var sprites = List<Sprite>()
  for stand, glass in cue.glasses {
    blocking = trio_of(lamp => level(glass.tint.blocks(lamp)))
    is_held = cue.held_id == glass.id
    goal = Sprite {
      id: glass.id,
      letter: glass.letter,
      place: if is_held and cue.dragged_place is some(place) { place } else { F64(stand) },
      presence: 1.0,
      lift: level(is_held),
      blocking,
    }

    current = @sprites.first_where(sprite => sprite.shows(glass))
      else Sprite { ..goal, presence: 0.0 }
    sprites.push(current.moved_toward(goal, step))
  }

  for sprite in @sprites {
    if cue.glasses.any(glass => sprite.shows(glass)) { continue }
    presence = toward(sprite.presence, 0.0, step)
    if presence > 0.0 { sprites.push(Sprite { ..sprite, presence }) }
  }

  @sprites = sprites
}

fn Sprite.shows(self, glass: Glass) -> Bool { @id == glass.id and @letter == glass.letter }

fn Sprite.moved_toward(self, goal: Sprite, step: F64) -> Sprite {
  Sprite {
    ..goal,
    place: toward(@place, goal.place, step),
    presence: toward(@presence, goal.presence, step),
    lift: toward(@lift, goal.lift, step),
    blocking: trio_of(lamp => toward(@blocking.at(lamp), goal.blocking.at(lamp), step)),
  }
}

pub fn level(is_on: Bool) -> F64 {
  if is_on { 1.0 } else { 0.0 }
}

fn toward(value: F64, goal: F64, step: F64) -> F64 {
  next = mix(goal, value, (-step).exp())
  if (next - goal).abs() < 0.002 { goal } else { next }
}

pub fn mix(from: F64, to: F64, share: F64) -> F64 { from + (to - from) * share }
