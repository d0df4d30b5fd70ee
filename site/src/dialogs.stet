import widgets/dialog { Dialog }
import ./breeds { Breed }
import ./game { run_to_wake }
import ./own_word { Refusal }
import ./play
import ./score { Worth, cough_cost }
import ./wording

pub view Help(on.close) {
  <Dialog aria-label="How to play" on.close={on.close()}>
    <h2 tabindex="-1" autofocus>"How to play"</h2>
    <figure>
      <div class="example" role="img" aria-label="The ribs cod, also and tug">
        for rib in ["COD", "ALSO", "TUG"] {
          <div>
            for index in 0..rib.size {
              <span>{rib[index..=index]}</span>
            }
          </div>
        }
      </div>
      <figcaption>
        "She breathes in " <b>"CAT"</b> ", and breathes out " <b>"DOG"</b> "."
      </figcaption>
    </figure>
    <p>
      <b>"Breathe in. "</b>
      "Grow each letter into a rib: a word that starts with it, and is just as long as the chest asks. Pick from the baskets, which always hold an answer, or type any word in her list."
    </p>
    <p>
      <b>"Breathe out. "</b>
      "The ribs' last letters, in order, have to spell a new word. That's the next one to breathe in, with a deeper chest. No rib can be used twice."
    </p>
    <p>
      <b>"Wake her. "</b>
      "After {run_to_wake} good breaths in a row, she sets off for the sea. Until then, letters that spell no word make her cough, and start the run again."
    </p>
    <p>
      <b>"Score. "</b>
      "Each letter of a good breath is worth {Worth.gilded.points} in a gilded rib, which is one that wasn't in its basket, and {Worth.basket.points} in a basket's. A place that a hint has filled is marked with a bulb, and is worth {Worth.hinted.points} whatever ends up there. Your score is the average of all those letters, rounded down, less {cough_cost} for each cough."
    </p>
    <p>
      <b>"Daily walk. "</b>
      "Each date has one game, the same for everyone, which can't be restarted. To add it to your streak, open it on its own date, and reach the sea."
    </p>
    <footer><button class="primary" on.click={on.close()}>"Got it"</button></footer>
  </Dialog>
}

pub view NewGame(on.close) {
  <Dialog class="new-game" aria-label="New game" on.close={on.close()}>
    // The focus begins here, so that a second press of the key that opened this ends no game.
    <h2 tabindex="-1" autofocus>"Who will you wake?"</h2>
    if play.is_free_game_under_way {
      if play.shown == :free {
        <p>"This ends the game that you're playing."</p>
      } else {
        <p>"This ends the free game that you were playing."</p>
      }
    }
    <div class="breeds">
      for breed in Breed.all {
        <button
          class="plain breed"
          aria-label="{breed.title}, with {breed.first_shape.size} ribs"
          on.click={
            play.start(breed)
            on.close()
          }
        >
          <span class="sketch">
            for place, length in breed.first_shape key place {
              <i style.--length={length}></i>
            }
          </span>
          <b>{breed.title}</b>
          <small>"{breed.first_shape.size} ribs"</small>
        </button>
      }
    </div>
    <OwnWord on.start={on.close()}/>
    <footer><button on.click={on.close()}>"Cancel"</button></footer>
  </Dialog>
}

// The field has no autofocus, since that would raise a phone's keyboard.
view OwnWord(on.start) {
  var typed = ""
  var refusal: Refusal? = none

  fn start() {
    play.start_at(@typed) catch reason {
      @refusal = reason

      // A short window, such as a phone's keyboard leaves, may end just below the field.
      Window.scroll_into_view("own-word")
      return
    }

    on.start()
  }

  <form id="own-word" class="own-word" on.submit={start()}>
    <label>
      "Your own word"
      <input
        aria-describedby="own-word-refusal"
        aria-invalid={@refusal is not none}
        autocomplete="off"
        autocapitalize="none"
        spellcheck="false"
        enterkeyhint="go"
        value={edit @typed}
        on.input={@refusal = none}
      />
    </label>
    <button class="primary">"Start"</button>
    <div id="own-word-refusal" class="reason" role="alert">
      if @refusal is some(reason) { {wording.about_refusal(reason)} }
    </div>
  </form>
}
