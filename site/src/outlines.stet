// The paths that the scenery is cut from. Each fills one strip, whose ends match so that it can
// repeat, and stands on y = 0.
import random

pub const strip_width = 1200

pub data Houses { walls: Text, windows: Text }

pub fn houses(seed: Int, count: Int, tallest: Int) -> Houses {
  var rng = random.new(seed), walls = "", windows = ""
  width = strip_width / count
  for left in 0..strip_width by width {
    height = rng.between(tallest / 2, tallest)
    walls += "M {left} 0 v {-height} {roof(width, rng.below(3))} h 1 V 0 Z "
    for y in 50..height - 10 by 46 {
      for x in 18..width - 24 by 30 {
        if rng.chance(0.45) {
          windows += "M {left + x} {-y} v 20 h 13 v -20 a 6 6 0 0 0 -13 0 "
        }
      }
    }
  }

  Houses { walls, windows }
}

fn roof(width: Int, style: Int) -> Text {
  match style {
    0 => "l {width / 2} -56 l {width / 2} 56"
    1 => "l 16 -34 h 12 v -20 h 14 v 20 h {width - 58} l 16 34"
    else => "h 14 v -20 h 14 v -20 a 20 20 0 0 1 {width - 56} 0 v 20 h 14 v 20 h 14"
  }
}

pub fn hills(seed: Int, count: Int, tallest: Int) -> Text {
  var rng = random.new(seed)
  (width, valley) = (strip_width / count, tallest / 2)
  var path = "M 0 0 V {-valley}"
  for _ in 0..count {
    rise = rng.between(valley / 2, valley)
    (half, ease) = (width / 2, width / 4)
    path += " c {ease} 0 {ease} {-rise} {half} {-rise} s {ease} {rise} {half} {rise}"
  }

  // The extra width hides the seam between two strips.
  path + " h 2 V 0 Z"
}

pub fn poplars(seed: Int, count: Int, tallest: Int) -> Text {
  var rng = random.new(seed), path = ""
  for left in 0..strip_width by strip_width / count {
    height = rng.between(tallest / 2, tallest)
    bulge = height / 4
    path += "M {left + rng.below(50)} 0 v -24 q {-bulge} {-bulge} 5 {-height} "
      + "q {bulge + 5} {height - bulge} 5 {height} v 24 Z "
  }

  path
}

// Each star is a dot, which the path's round ends draw.
pub fn stars(seed: Int) -> Text {
  var rng = random.new(seed), path = ""
  for _ in 0..110 {
    (x, y) = (rng.between(-700, 2000), rng.between(-400, 420))

    // Behind the page's title, they would look like punctuation.
    if x > 600 or y > -10 or y < -200 { path += "M {x} {y} h 0.1 " }
  }

  path
}
