// How near she is to waking, and how deep her chest has grown.
import ./game { run_to_wake }
import ./play
import ./shape { depth }
import ./wording { too_late }

pub view Progress() {
  live lit = play.game.wakefulness()
  live letters = depth(play.game.chest.shape)

  <div class="progress">
    <div class="run">
      <span class="lanterns" aria-hidden="true">
        for lantern in 0..run_to_wake {
          <i class.lit={lantern < @lit}></i>
        }
      </span>
      <span>
        if play.game.stage() == :out_of_breath and play.game.is_awake {
          "Awake"
        } else if play.game.is_awake {
          {play.country.caption}
        } else if play.game.is_too_late() {
          {too_late}
        } else {
          "{@lit} of {run_to_wake} in a row"
        }
      </span>
    </div>
    <label class="depth">
      <span>"Chest: {@letters} of {play.breed.deepest} letters"</span>
      <progress value={@letters} max={play.breed.deepest}></progress>
    </label>
  </div>
}
