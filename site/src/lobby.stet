// The first screen, where the stage performs by itself.
import router
import ./game
import ./picture/motion { Cue }
import ./progress
import ./rating { Rating }
import ./rules/light { Lamp, Trio }
import ./rules/merging { merge }
import ./rules/program { code_of, season, surprise }
import ./rules/shows { Bill }
import ./rules/spelling { word_of }
import ./rules/tallies { tally }
import ./theater { Stage, prefers_stillness }

const overture =
  merge(Trio { red: word_of("THREE"), green: word_of("SHARED"), blue: word_of("SHADES") })

pub view Lobby() {
  <main class="house">
    <Overture/>
    <div class="playbill">
      <h1>"Three Shadows, " <br/> "Three Words"</h1>
      <p class="pitch">
        "One row of glass letters stands before three lamps. Tint and order the glass so that each "
        "lamp casts a word of its own. There are too few stands, so the words will have to share."
      </p>
      <div class="doors">
        <a
          class="button primary"
          href="?show={code_of(progress.first_unsolved else season[0].bill)}"
        >
          if progress.season_stars == 0 { "Raise the curtain" } else { "Play on" }
        </a>
        <a class="button" href="?show={code_of(game.tonight)}">"Tonight’s show"</a>
        <button on.click={open_a_surprise()}>"Surprise me"</button>
      </div>
      <Season/>
    </div>
  </main>
}

pub fn open_a_surprise() {
  router.push("?show={code_of(surprise(Random.below(1_000_000)))}")
}

view Season() {
  <h2>"The season " <span>"{progress.season_stars} of {season.size * 3} stars"</span></h2>
  <ol>
    for place, entry in season {
      <li>
        <a href="?show={code_of(entry.bill)}">
          <span class="place">{place + 1}</span>
          <b>{entry.title}</b>
          <Rating stars={progress.stars(entry.bill)}/>
          <small>
            for lamp in Lamp.all {
              <span class="lamp-{lamp.name}">"{entry.bill.subjects.at(lamp).name} "</span>
            }
          </small>
          <Finds bill={entry.bill}/>
        </a>
      </li>
    }
  </ol>
}

view Finds(bill: Bill) {
  live saved = progress.finds(bill)
  live total = tally(bill, @saved)

  if @total.found > 0 {
    <small class="finds">
      "{@total.found} found"
      if @total.is_full_house { " · " <strong>"Full house"</strong> }
    </small>
  }
}

view Overture() {
  var spread = 1.0

  task swing_the_lamps {
    while not prefers_stillness() {
      @spread = 0.0
      await sleep(2s)
      @spread = 1.0
      await sleep(7s)
    }
  }

  <Stage cue={Cue { glasses: overture, spread: @spread }} stands={overture.size}/>
}
