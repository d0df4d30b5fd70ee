// What takes the bench's place once no deeper chest can be filled.
import icons { Icon }
import widgets/toasts
import ./links
import ./play
import ./take_back_button { TakeBackButton }
import ./wording

pub view Finale(on.restart) {
  live is_out_of_breath = play.game.stage() == :out_of_breath

  <section class="finale">
    <h2 tabindex="-1" autofocus>{wording.headline(play.game)}</h2>
    <p class="epilogue">{wording.epilogue(play.game)}</p>
    if play.points is some(points) { <p class="score">{wording.score_line(points)}</p> }
    <dl class="tally">
      <div><dt>"Breaths"</dt><dd>{play.game.breaths.size}</dd></div>
      <div><dt>"Coughs"</dt><dd>{play.coughs}</dd></div>
      <div><dt>"Hints"</dt><dd>{play.hints}</dd></div>
      <div><dt>"Your own ribs"</dt><dd>{play.own_ribs.size}</dd></div>
    </dl>
    <div class="buttons">
      if @is_out_of_breath {
        <TakeBackButton/>
      } else {
        <button on.click={copy_story()}><Icon name={icons.share_2}/>"Copy the result"</button>
      }
      <button class.primary={not @is_out_of_breath} on.click={on.restart()}>"Wake another"</button>
    </div>
  </section>
}

fn story() -> Text {
  match play.shown {
    :free => wording.story(play.game, play.coughs, play.hints, play.own_ribs.size, play.points)
    :walk(date) => {
      card = play.scorecard else panic("Every walk has a score.")
      wording.walk_story(date, wording.headline(play.game), card, links.link_to(date))
    }
  }
}

action copy_story() {
  skip if running

  if await Clipboard.write(story()) {
    toasts.show("Copied.", kind: :success)
  } else {
    toasts.show("This browser wouldn't copy it.", kind: :error)
  }
}
