import icons { Icon }
import ./play

pub view TakeBackButton() {
  <button class="primary" on.click={play.take_back()}>
    <Icon name={icons.undo_2}/>
    "Take that breath back"
  </button>
}
