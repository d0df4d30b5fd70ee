import widgets/dialog { Dialog }
import ./breeds { Breed }
import ./play

pub view NewGame(on.close) {
  <Dialog aria-label="New game" on.close={on.close()}>
    <h2>"Who will you wake?"</h2>
    if play.is_under_way {
      <p>"This ends the game that you're playing."</p>
    }
    <div class="breeds">
      for breed in Breed.all {
        <button
          class="plain breed"
          aria-label="{breed.title}, with {breed.first_shape.size} ribs"
          on.click={
            play.start(breed)
            on.close()
          }
        >
          <span class="sketch">
            for place, length in breed.first_shape key place {
              <i style.--length={length}></i>
            }
          </span>
          <b>{breed.title}</b>
          <small>"{breed.first_shape.size} ribs"</small>
        </button>
      }
    </div>
    <footer><button on.click={on.close()}>"Cancel"</button></footer>
  </Dialog>
}
