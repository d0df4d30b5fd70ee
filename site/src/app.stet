import icons { Icon }
import widgets/toasts
import widgets/tooltips
import ./bench { Bench }
import ./dialogs { Help, NewGame }
import ./finale { Finale }
import ./links
import ./logbook { Logbook }
import ./play
import ./playbill { Playbill }
import ./progress { Progress }
import ./scene { Scene }
import ./sound
import ./take_back_button { TakeBackButton }
import ./walk_list { WalkList }
import ./wording

// No move is saved without the check that it's for the game that the player could see.
claim never uses Storage.set except [play.save, play.put_on_bench, play.show, sound.toggle]

type Popup = help | walk_list | new_game

var popup: Popup? = none

// It stays true, so that the player is told just once, even if only some saves fail.
var has_any_save_failed = false

task watch_the_saves {
  await until play.has_failed_to_save_game or sound.has_failed_to_save_setting
  @has_any_save_failed = true
}

view Page() {
  <main class="light theater">
    <Marquee/>
    <Scene/>
    <div class="notices">
      if play.has_no_way_on { <NoWayOn key={play.game.chest.word}/> }
      if @has_any_save_failed { <Notice text="This browser couldn't save your changes."/> }
      if links.refusal is some(text) { <Notice class="refusal" text={text}/> }
      if play.damage is some(damage) {
        <Notice
          class="damage"
          key={(play.shown, play.game.seed)}
          text={wording.about_damage(damage)}
        />
      }
    </div>
    <div class="desk">
      <Progress/>
      if play.is_over {
        <Finale on.restart={@popup = :new_game}/>
      } else {
        <Bench/>
      }
      if not play.game.breaths.is_empty() {
        <Logbook key={play.is_over} is_open={play.is_over}/>
      }
    </div>
    match @popup {
      some(:help) => <Help on.close={@popup = none}/>
      some(:walk_list) => <WalkList on.close={@popup = none}/>
      some(:new_game) => <NewGame on.close={@popup = none}/>
      none => {}
    }
    <toasts.ToastList/>
    <tooltips.Tooltips/>
  </main>
}

view Marquee() {
  <header class="marquee">
    <hgroup>
      <h1>"The Breathing Elephant"</h1>
      <p>"Grow each letter into a rib. Breathe out a new word. Wake her."</p>
    </hgroup>
    <div class="tools">
      <button
        aria-label="Sound"
        data-tip="Sound"
        aria-pressed={sound.is_on}
        on.click={sound.toggle()}
      >
        <Icon name={if sound.is_on { icons.volume_2 } else { icons.volume_x }}/>
      </button>
      <button aria-label="How to play" data-tip="How to play" on.click={@popup = :help}>
        <Icon name={icons.book_open}/>
        <span>"How to play"</span>
      </button>
      <button aria-label="Daily walk" data-tip="Daily walk" on.click={@popup = :walk_list}>
        <Icon name={icons.calendar_days}/>
        <span class="lasting">"Daily walk"</span>
      </button>
      <button aria-label="New game" data-tip="New game" on.click={@popup = :new_game}>
        <Icon name={icons.rotate_ccw}/>
        <span>"New game"</span>
      </button>
    </div>
    <Playbill/>
  </header>
}

// It lies over the sky, so that it takes no room from the bench.
view Notice(text: Str, ...div) {
  var is_dismissed = false

  if not @is_dismissed {
    <div class="notice" role="alert" ...>
      {text}
      <button class="plain" aria-label="Dismiss" on.click={@is_dismissed = true}>
        <Icon name={icons.x}/>
      </button>
    </div>
  }
}

// This is over the sky too, where a second click on Breathe out can't land on it.
view NoWayOn() {
  <div class="notice no-way-on" role="alert">
    "There's no way on."
    <TakeBackButton/>
  </div>
}
