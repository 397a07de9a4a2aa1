// The line below the stage. It gives advice during a show, and the verdict at its end.
import browser
import icons { Icon }
import widgets/toasts
import ./game
import ./links { link_to, open_a_surprise }
import ./rating { Rating }
import ./rules/coaching { advice, news_line, explain, verdict }
import ./rules/program { next_in_season, request_of }
import ./rules/spelling { spell }

pub view Prompter() {
  <div class="prompter" class.solved={game.is_solved}>
    if game.is_solved { <Rating stars={game.stars}/> }
    <p role="status">
      match game.refusal {
        some(:no_free_stand) if not game.is_solved => {
          <strong>"{explain(:no_free_stand)} "</strong>
          {advice(game.show, game.draft)}
        }
        some(refusal) => <strong>{explain(refusal)}</strong>
        none if game.is_solved => "{verdict(game.show, game.draft, game.is_revealed)}"
        none => "{advice(game.show, game.draft)}"
      }
    </p>
    if game.is_solved { <Exits/> }
    <div class="news" role="status">
      if game.is_solved {
        "{news_line(game.show, game.draft, game.repertoire, game.news)}"
      }
    </div>
  </div>
}

view Exits() {
  <button aria-label="Share" data-tip="Copy this row as a riddle" on.click={await share()}>
    <Icon name={icons.share_2}/>
    <span class="wide-only">"Share"</span>
  </button>
  if next_in_season(game.bill) is some(next) {
    <a class="button primary" href={link_to(next)}>"Next show"</a>
  } else {
    <button class="primary" on.click={open_a_surprise()}>"Encore"</button>
  }
}

fn share() {
  letters = spell(game.draft.row.glasses.map(glass => glass.letter))
  riddle = "{letters} hides {request_of(game.bill)}. Can you find them? {window.location.href}"
  if await Clipboard.write(riddle) {
    toasts.show("Copied your row as a riddle, with a link to this show.", kind: :success)
  } else {
    toasts.show("This browser wouldn’t copy your riddle, so here it is: {riddle}", duration: 0s)
  }
}
