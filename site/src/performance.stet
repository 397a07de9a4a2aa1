// The screen on which a show is played.
import icons { Icon }
import ./cards { Card }
import ./dialogs
import ./game
import ./help { Help }
import ./prompter { Prompter }
import ./rack { PlayableStage }
import ./repertoire_list { RepertoireButton, RepertoireList }
import ./rules/light { Lamp }
import ./rules/program { request_of }
import ./toolbar { Toolbar }

pub view Performance() {
  <main class="screen">
    <header>
      <a class="button ghost icon" href="?" aria-label="All shows">
        <Icon name={icons.arrow_left}/>
      </a>
      <hgroup>
        <h1>{game.title}</h1>
        <p>"Cast {request_of(game.bill)} with " <b>"{game.show.stands} stands"</b> "."</p>
      </hgroup>
      <RepertoireButton/>
    </header>
    <Toolbar/>
    <div class="stage-and-prompter">
      <PlayableStage/>
      <Prompter/>
    </div>
    <div class="cards">
      for lamp in Lamp.all { <Card lamp={lamp}/> }
    </div>
    if dialogs.is_help_open { <Help/> }
    if dialogs.is_repertoire_open { <RepertoireList/> }
  </main>
}
