// The line under the title, which says which game this is, and how it's going.
import ./play
import ./wording

pub view Playbill() {
  <div class="playbill">
    // Once the game is over, the finale has it.
    if not play.is_over and play.points is some(points) {
      <b class="score">{wording.score_line(points)}</b>
    }
    if play.shown is :walk(date) {
      <span class="date">"Walk of {date}"</span>
      <button class="plain" on.click={play.show(:free)}>"Free game"</button>
    }
  </div>
}
