// The first screen, where the stage performs by itself.
import ./picture/motion { Cue }
import ./rules/light { Trio }
import ./rules/merging { merge }
import ./rules/spelling { word_of }
import ./theater { Stage, prefers_stillness }

const overture =
  merge(Trio { red: word_of("THREE"), green: word_of("SHARED"), blue: word_of("SHADES") })

pub view Lobby() {
  var spread = 1.0

  task swing_the_lamps {
    while not prefers_stillness() {
      @spread = 0.0
      await sleep(2s)
      @spread = 1.0
      await sleep(7s)
    }
  }

  <main class="house">
    <div class="playhouse">
      <Stage cue={Cue { glasses: overture, spread: @spread }} stands={overture.size}/>
    </div>
  </main>
}
