// Every breath so far, which is also the list of ribs that can't be used again.
import ./play
import ./wording { capitals }

pub view Logbook(is_open: Bool) {
  <details class="logbook" open={is_open}>
    <summary>{wording.chain(play.game)}</summary>
    <ol>
      for i, breath in play.game.breaths key i {
        <li>
          <b class="old">{capitals(breath.old_word)}</b>
          <span class="ribs">
            for rib in breath.ribs {
              <span class.own={play.own_ribs.has(rib)}>{rib}</span>
            }
          </span>
          <b>{capitals(breath.new_word)}</b>
        </li>
      }
    </ol>
    if not play.own_ribs.is_empty() {
      <small>
        "The " <span class="own">"gilded"</span> " ribs are your own, and weren't in a basket."
      </small>
    }
  </details>
}
