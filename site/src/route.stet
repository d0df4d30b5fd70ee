// Where she is on her walk to the sea, and the time of day.
import ./game { Game }
import ./shape { deeper_shapes }

pub table Country | caption: Str {
  town            | "Walking through town"
  fields          | "Crossing the fields"
  woods           | "Deep in the woods"
  dunes           | "Over the dunes"
  shore           | "At the sea"
}

pub type Hour = night | twilight | dawn | sunrise | morning | sunset

// `strides` counts her good breaths since she woke.
pub fn country(game: Game, strides: Int) -> Country {
  if game.stage() == :arrived { return :shore }
  if strides == 0 { return :town }
  if deeper_shapes(game.chest.shape).is_empty() { return :dunes }
  if strides <= 2 { :fields } else { :woods }
}

// The sun comes up as she wakes, and goes down over the sea.
pub table hour(wakefulness: Int, place: Country) -> Hour {
  0     | _      => :night
  1     | _      => :twilight
  2..=3 | _      => :dawn
  _     | :town  => :sunrise
  _     | :shore => :sunset
  _     | _      => :morning
}
