// Every breath so far, which is also the list of ribs that can't be used again.
import ./play
import ./wording { capitals }

pub view Logbook(is_open: Bool) {
  <details class="logbook" open={is_open}>
    <summary>{wording.chain(play.game)}</summary>
    <ol>
      for i, breath in play.game.breaths key i {
        <li>
          <b class="old">{capitals(breath.old_word)}</b>
          <span class="ribs">
            for place, rib in breath.ribs key place {
              <span class="entry">
                <span class.own={play.own_ribs.has(rib)}>{rib}</span>
                if play.scorecard is some(card) {
                  worth = card.rows[i][place].worth
                  <small class="worth" class.hinted={worth == :hinted}>{worth.points}</small>
                }
              </span>
            }
          </span>
          <b>{capitals(breath.new_word)}</b>
        </li>
      }
    </ol>
    if play.scorecard is not none {
      <small>"Under each rib is what its letters were each worth. A hinted place gets 0. "</small>
    }
    if not play.own_ribs.is_empty() {
      <small>
        "The " <span class="own">"gilded"</span> " ribs are your own, and weren't in a basket."
      </small>
    }
  </details>
}
