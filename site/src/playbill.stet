// The line under the title, which says how the game is going.
import ./play
import ./wording

pub view Playbill() {
  <div class="playbill">
    // Once the game is over, the finale has it.
    if not play.is_over and play.points is some(points) {
      <b class="score">{wording.score_line(points)}</b>
    }
  </div>
}
