// The first screen, where the stage performs by itself.
import extra/data_table/pagination { Pagination }
import ./double_presses
import ./links { link_to, open_a_surprise }
import ./picture/motion { Cue }
import ./progress
import ./rating { Rating }
import ./rules/light { Lamp, Trio }
import ./rules/merging { merge }
import ./rules/program { code_of, season }
import ./rules/shows { Bill, Show }
import ./rules/spelling { word_of }
import ./rules/tallies { tally }
import ./stage { Stage, prefers_stillness }
import ./tonight

const overture =
  merge(Trio { red: word_of("THREE"), green: word_of("SHARED"), blue: word_of("SHADES") })

const shows_to_a_page = 10

pub view Lobby() {
  <main class="screen">
    <Overture/>
    <div class="playbill">
      <h1>"Three Shadows, " <br/> "Three Words"</h1>
      <p class="pitch">
        "One row of glass letters stands before three lamps. Tint and order the glass so that each "
        "lamp casts a word of its own. There are too few stands, so the words will have to share."
      </p>
      <div class="doors">
        <a class="button primary" href={link_to(progress.first_unsolved else season[0].bill)}>
          if progress.season_stars == 0 { "Raise the curtain" } else { "Play on" }
        </a>
        <a class="button" href={link_to(tonight.bill)}>"Tonight’s show"</a>
        <button id="surprise" on.click={open_a_surprise()}>"Surprise me"</button>
      </div>
      <Season/>
      if not progress.other_shows.is_empty() { <OtherShows/> }
    </div>
  </main>
}

view Season() {
  <h2>"The season " <span>"{progress.season_stars} of {season.size * 3} stars"</span></h2>
  <ol>
    for place, entry in season {
      <li>
        <a href={link_to(entry.bill)}>
          <span class="place">{place + 1}</span>
          <b>{entry.title}</b>
          <Rating stars={progress.stars(entry.bill)}/>
          <small><Subjects bill={entry.bill}/></small>
          <Finds bill={entry.bill}/>
        </a>
      </li>
    }
  </ol>
}

view OtherShows() {
  var page = 1
  live page_count = progress.other_shows.size.ceil_div(shows_to_a_page)

  // The list may have shrunk, here or in another tab.
  live shown_page = min(@page, @page_count)
  live shown = progress.other_shows.chunks(shows_to_a_page).get(@shown_page - 1) else []

  // Once a page has emptied, the list doesn't go back to it when it grows again.
  task leave_an_empty_page {
    restart on @page_count

    @page = @shown_page
  }

  fn remove(bill: Bill, line: Size, press: PointerEvent) {
    double_presses.hold_focus_after(press)
    place = (@shown_page - 1) * shows_to_a_page + line
    progress.remove(Show(bill))
    left = progress.other_shows.size
    if left == 0 {
      Window.focus("surprise")
    } else {
      Window.focus_match(".others .remove", min(place, left - 1) % shows_to_a_page)
    }
  }

  <h2>"Other shows"</h2>
  <ol class="others">
    for line, bill in @shown key code_of(bill) {
      <li>
        <a href={link_to(bill)}>
          <b><Subjects bill={bill}/></b>
          <Rating stars={progress.stars(bill)}/>
          <small>{spare_stands(bill)}</small>
          <Finds bill={bill}/>
        </a>
        <button
          class="remove"
          aria-label="Remove {name_of(bill)}"
          on.click={remove(bill, line, event)}
        >
          "Remove"
        </button>
      </li>
    }
  </ol>
  if @page_count > 1 {
    <Pagination
      label="Pages of other shows"
      page={@shown_page}
      page_count={@page_count}
      on.change={@page = value}
    />
  }
}

fn spare_stands(bill: Bill) -> Text { Int(bill.spare).with_noun("spare stand", "spare stands") }

// Such as "dog, gem and city, 1 spare stand".
fn name_of(bill: Bill) -> Text {
  Trio { red, green, blue } = bill.subjects
  "{red.name}, {green.name} and {blue.name}, {spare_stands(bill)}"
}

view Subjects(bill: Bill) {
  for lamp in Lamp.all {
    <span class="lamp-{lamp.name}">"{bill.subjects.at(lamp).name} "</span>
  }
}

view Finds(bill: Bill) {
  live saved = progress.finds(bill)
  live total = tally(bill, @saved)

  if @total.found > 0 {
    <small class="finds">
      "{@total.found} found"
      if @total.is_full_house { " · " <strong>"Full house"</strong> }
    </small>
  }
}

view Overture() {
  var spread = 1.0

  task swing_the_lamps {
    while not prefers_stillness() {
      @spread = 0.0
      await sleep(2s)
      @spread = 1.0
      await sleep(7s)
    }
  }

  <Stage cue={Cue { glasses: overture, spread: @spread }} stands={overture.size}/>
}
