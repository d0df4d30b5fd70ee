import icons { Icon }
import widgets/toasts
import ./bench { Bench }
import ./dialogs { NewGame }
import ./finale { Finale }
import ./logbook { Logbook }
import ./play
import ./progress { Progress }
import ./scene { Scene }

var is_choosing = false

view Page() {
  <main class="light theater">
    <Marquee/>
    <Scene/>
    <div class="desk">
      <Progress/>
      if play.is_over {
        <Finale on.restart={@is_choosing = true}/>
      } else {
        <Bench/>
      }
      if not play.game.breaths.is_empty() {
        <Logbook key={play.is_over} is_open={play.is_over}/>
      }
    </div>
    if @is_choosing {
      <NewGame on.close={@is_choosing = false}/>
    }
    <toasts.ToastList/>
  </main>
}

view Marquee() {
  <header class="marquee">
    <hgroup>
      <h1>"The Breathing Elephant"</h1>
      <p>"Grow each letter into a rib. Breathe out a new word. Wake her."</p>
    </hgroup>
    <div class="tools">
      <button aria-label="New game" on.click={@is_choosing = true}>
        <Icon name={icons.rotate_ccw}/>
        <span>"New game"</span>
      </button>
    </div>
  </header>
}
