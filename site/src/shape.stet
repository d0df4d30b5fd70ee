// The shape of a chest is the length of each of its ribs, from the tail to the head.

pub const shortest_rib = 3
pub const longest_rib = 8

// No rib grows by more than this in one breath.
const most_growth = 2

// Neighboring ribs differ by no more than this.
const steepest_step = 2

pub type RibLength = Int where shortest_rib <= it <= longest_rib
pub type Shape = List<RibLength>

// How many letters the chest holds.
pub fn depth(shape: [RibLength]) -> Int { shape.sum(length => Int(length)) }

// A deeper chest holds more letters, and none of its ribs is shorter.
pub fn is_deeper(shape: [RibLength], than: [RibLength]) -> Bool {
  claim if result {
    every i in 0..than.size { shape[i] >= than[i] } and any i in 0..than.size { shape[i] > than[i] }
  }

  shape.size == than.size
    and depth(shape) > depth(than)
    and every i in 0..shape.size { shape[i] >= than[i] }
}

// A chest swells gently toward its middle, and its end ribs are never its longest.
pub fn is_rounded(shape: [RibLength]) -> Bool {
  [first, .., last] = shape else return false
  for i in 1..shape.size {
    step = Int(shape[i]) - shape[i - 1]
    is_before_middle = 2 * i < shape.size
    is_past_middle = 2 * i > shape.size
    if step.abs() > steepest_step { return false }
    if (is_before_middle and step < 0) or (is_past_middle and step > 0) { return false }
  }

  shape.any(length => length > first and length > last)
}

// The shapes that a chest could take on its next breath, before any words are considered.
pub fn deeper_shapes(shape: [RibLength]) -> List<Shape> {
  claim every deeper in result { is_deeper(deeper, shape) and is_rounded(deeper) }

  growths(shape).filter(grown => is_deeper(grown, shape) and is_rounded(grown))
}

fn growths(shape: [RibLength]) -> List<Shape> {
  var shapes: List<Shape> = [[]]
  for length in shape {
    var longer = List<Shape>()
    for start in shapes {
      for grown in length..=min(length + most_growth, longest_rib) { longer.push(start + [grown]) }
    }

    shapes = longer
  }

  shapes
}
