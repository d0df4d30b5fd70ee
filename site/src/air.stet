// What comes out of her trunk.
import ./anatomy { Point }
import ./game { Breath }
import ./ribcage { Bead }
import ./wording { letter_at }

const origin = Point { x: 0.0, y: 0.0 }

// The last letters leave their ribs, go out by the trunk, hang in the air as a word, and are drawn
// back in to the spine. The game's last word stays in the air.
pub view Flight(breath: Breath, is_last: Bool = false) {
  live count = breath.ribs.size

  <g class="flight" class.lingering={is_last}>
    <path
      class="cloud"
      d="M 618 62 a 42 42 0 0 1 10 -82 a 52 52 0 0 1 88 -16 a 58 58 0 0 1 104 -2 a 50 50 0 0 1 84 18 a 43 43 0 0 1 4 84 a 60 40 0 0 1 -96 8 a 70 46 0 0 1 -104 0 a 60 40 0 0 1 -90 -10 Z"
    />
    for place, tip in anatomy.tips(breath.shape) key place {
      landing = anatomy.bead(@count, place, 0)
      <g
        class="flier"
        style.--place={place}
        style.--tip="{tip.x}px {tip.y}px"
        style.--air="{765 + (2 * place - @count + 1) * 31}px 18px"
        style.--landing="{landing.x}px {landing.y}px"
      >
        <Bead at={origin} letter={letter_at(breath.new_word, place)} class="loose"/>
      </g>
    }
  </g>
}

pub view Cough(letters: Str) {
  <g class="cough" transform="translate(850 470)">
    for place in 0..letters.size {
      <g class="splutter" style.--place={place}>
        <circle r="26"/>
        <text y="9">{letter_at(letters, place)}</text>
      </g>
    }
  </g>
}

pub view Snores() {
  <g transform="translate(800 150)">
    for place in 0..3 {
      <path class="snore" style.--place={place} d="M -10 -11 H 10 L -10 11 H 10"/>
    }
  </g>
}
