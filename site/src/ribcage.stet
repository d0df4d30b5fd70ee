// The chest, as it's seen through the puppet's side.
import ./anatomy { Point }
import ./shape { RibLength }
import ./wording { letter_at }

const folds = [1.0, 0.8, 0.6, 0.4, 0.2]

pub view Bellows(shape: [RibLength]) {
  for i, fraction in folds key i {
    <path class="fold" class.dark={i % 2 == 1} d={anatomy.fold_path(shape, fraction)}/>
  }
  <path class="hollow" d={anatomy.fold_path(shape, 0.0)}/>
}

// A rib is drawn as far as it's been spelled, and turns to bone once it `fits`.
pub view Ribs(word: Str, shape: [RibLength], ribs: [Text], fits: [Bool]) {
  live tips = anatomy.tips(shape)
  live spine = List.filled_by(shape.size, place => anatomy.bead(shape.size, place, 0))

  <g class="ribs">
    <path class="breastbone" d={anatomy.line_through(@tips)}/>
    <path class="spine" d={anatomy.line_through(@spine)}/>
    for place, length in shape key place {
      rib = if ribs[place].bytes.first() == word[place] { ribs[place] } else { word[place..=place] }
      <g class="rib" class.fits={fits[place]}>
        <path class="bone" d={anatomy.rib_path(shape.size, place, length)}/>
        for index in 0..length {
          <Bead
            at={anatomy.bead(shape.size, place, index)}
            letter={if index < rib.size { letter_at(rib, index) } else { "" }}
            class.first={index == 0}
            class.last={index == length - 1}
            style.--order={index}
          />
        }
      </g>
    }
  </g>
}

pub view Bead(at: Point, letter: Str, ...g) {
  <g class="bead" class.blank={letter.is_empty()} transform="translate({at.x} {at.y})" ...>
    <circle r="19"/>
    <text y="8.5">{letter}</text>
  </g>
}
