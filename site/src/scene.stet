// The picture: the puppet, her chest, and the world around her.
import ./air { Cough, Flight, Snores }
import ./game { Breath }
import ./play
import ./puppet { Pose, Puppet }
import ./ribcage { Bellows, Ribs }
import ./route
import ./scenery { Crew, Scenery }

table resting_pose(wakefulness: Int) -> Pose {
  0..=1 => :slumped
  2..=3 => :sniffing
  else  => :alert
}

pub view Scene() {
  live chest = play.game.chest
  live stirring = play.game.wakefulness()
  live is_walking = play.game.stage() == :walking
  live is_exhaling = play.gesture is some(:exhale(_))
  live doing = if play.game.is_awake { "on her feet" } else { "asleep" }

  <svg
    class="scene"
    viewBox="10 -20 980 800"
    preserveAspectRatio="xMidYMax meet"
    role="img"
    aria-label="An elephant puppet, {@doing}, with {@chest.word.size} ribs"
  >
    <Scenery
      country={play.country}
      hour={route.hour(@stirring, play.country)}
      is_moving={@is_walking}
    />
    <Puppet
      breed={play.breed}
      pose={
        if @is_exhaling or play.country == :shore { :trumpeting } else { resting_pose(@stirring) }
      }
      class.lying={not play.game.is_awake}
      class.walking={@is_walking}
      class.stirring={@stirring > 0}
      class.coughing={play.gesture is some(:cough(_))}
      style.--eye={if play.game.is_awake { 1.0 } else if @stirring == 3 { 0.45 } else { 0.0 }}
      style.--fullness={F64(play.flaws.count(flaw => flaw is none)) / F64(@chest.word.size)}
    >
      <Bellows shape={@chest.shape}/>
      if play.is_over and play.game.breaths.last() is some(last) {
        <g class="current"><FilledRibs breath={last}/></g>
        <Flight breath={last} is_last={true}/>
      } else {
        <Breathing key={play.gestures_made}/>
      }
      if @stirring < 3 and play.gesture is none and not play.is_over { <Snores/> }
    </Puppet>
    <Crew is_walking={@is_walking}/>
  </svg>
}

view Breathing() {
  live chest = play.game.chest

  <g class="current" class.arriving={play.gesture is some(:exhale(_))}>
    <Ribs
      word={@chest.word}
      shape={@chest.shape}
      ribs={play.ribs}
      fits={play.flaws.map(flaw => flaw is none)}
    />
  </g>
  match play.gesture {
    some(:exhale(breath)) => {
      <g class="spent"><FilledRibs breath={breath}/></g>
      <Flight breath={breath}/>
    }
    some(:cough(letters)) => <Cough letters={letters}/>
    none => {}
  }
}

view FilledRibs(breath: Breath) {
  <Ribs
    word={breath.old_word}
    shape={breath.shape}
    ribs={breath.ribs}
    fits={breath.ribs.map(_ => true)}
  />
}
