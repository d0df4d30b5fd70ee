// The workbench, where the player grows each letter into a rib.
import icons { Icon }
import ./play
import ./wording { capitals, letter_at }

fn first_unfinished() -> Int? { play.flaws.find_where(flaw => flaw is not none) }

// Enter goes on to a rib that still needs work, and breathes out once there's none. The button
// doesn't move the focus, since that would raise a phone's keyboard.
fn enter(place: Int) {
  if play.flaws[place] is not none { return play.explain(place) }
  if first_unfinished() is none { play.exhale() }
  if first_unfinished() is some(next) { Window.focus("rib-{next}") }
}

pub view Bench() {
  live chest = play.game.chest

  <form class="bench" aria-label="Ribs for {capitals(@chest.word)}" on.submit={play.exhale()}>
    <h2>"Breathe in " <b>{capitals(@chest.word)}</b></h2>
    <div class="places" key={@chest.word}>
      for place, basket in play.dealt key place {
        <Place place={place} basket={basket}/>
      }
    </div>
    <p class="message" role="status">{play.message}</p>
    <footer>
      <button type="button" on.click={play.hint()}><Icon name={icons.lightbulb}/>"Hint"</button>
      <button class="primary exhale"><Icon name={icons.wind}/>"Breathe out"</button>
    </footer>
  </form>
}

view Place(place: Int, basket: [Text]) {
  live first = letter_at(play.game.chest.word, place)
  live length = play.game.chest.shape[place]
  live rib = play.ribs[place]
  live fits = play.flaws[place] is none
  live is_hinted = play.is_hinted(place)
  live hinted_note = if @is_hinted { ". Hinted, so it scores 0" } else { "" }

  <div class="place" class.fits={@fits} class.hinted={@is_hinted}>
    <label>
      <span class="need"><b>{@first}</b> <small>"{@length} letters"</small></span>
      <input
        id="rib-{place}"
        aria-label="Rib {place + 1}"
        aria-description="{@length} letters, starting with {@first}{@hinted_note}"
        aria-invalid={play.is_mistake(play.flaws[place])}
        placeholder={@first + "·".repeat(@length - 1)}
        autocomplete="off"
        autocapitalize="none"
        spellcheck="false"
        value={@rib}
        on.input={play.set_rib(place, value)}
        on.keydown.enter.prevent={enter(place)}
      />
      if @is_hinted {
        <span class="bulb" role="img" aria-label="Hinted" data-tip="Hinted, so it scores 0">
          <Icon name={icons.lightbulb}/>
        </span>
      }
    </label>
    <div class="basket" role="group" aria-label="Basket for rib {place + 1}">
      for choice in basket {
        <button
          type="button"
          class="plain choice"
          aria-label="{choice}, for rib {place + 1}"
          aria-pressed={choice == @rib}
          on.click={play.set_rib(place, if choice == @rib { "" } else { choice })}
        >
          <span>{choice[..choice.size - 1]}</span><b>{choice[choice.size - 1..]}</b>
        </button>
      }
    </div>
    <div class="ending">
      if @fits { {letter_at(@rib, @rib.size - 1)} }
    </div>
  </div>
}
