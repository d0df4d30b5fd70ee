// The shape of a chest is the length of each of its ribs, from the tail to the head.

pub const shortest_rib = 3
pub const longest_rib = 8

// No rib grows by more than this in one breath.
const most_growth = 2

// Neighboring ribs differ by no more than this.
const steepest_step = 2

pub type RibLength = Int where shortest_rib <= it <= longest_rib
pub type Shape = List<RibLength>

// How many letters the chest holds.
pub fn depth(shape: [RibLength]) -> Int { shape.sum(length => Int(length)) }

// A deeper chest holds more letters, and none of its ribs is shorter.
pub fn is_deeper(shape: [RibLength], than: [RibLength]) -> Bool {
  claim result
    == (shape.size == than.size
      and every i in 0..than.size { shape[i] >= than[i] }
      and any i in 0..than.size { shape[i] > than[i] })

  shape.size == than.size
    and depth(shape) > depth(than)
    and every i in 0..shape.size { shape[i] >= than[i] }
}

// A chest swells gently toward its middle, and its end ribs are never its longest.
pub fn is_rounded(shape: [RibLength]) -> Bool {
  // The first half never narrows, the second never widens, and there's no steep step anywhere.
  claim result
    == (shape.size >= 3
      and every i in 1..(shape.size + 1) / 2 { shape[i - 1] <= shape[i] }
      and every i in shape.size / 2 + 1..shape.size { shape[i - 1] >= shape[i] }
      and every i in 1..shape.size { -2 <= shape[i] - shape[i - 1] <= 2 }
      and any length in shape { length > shape[0] and length > shape[shape.size - 1] })

  [first, .., last] = shape else return false
  for i in 1..shape.size {
    step = Int(shape[i]) - shape[i - 1]
    is_before_middle = 2 * i < shape.size
    is_past_middle = 2 * i > shape.size
    if step.abs() > steepest_step { return false }
    if (is_before_middle and step < 0) or (is_past_middle and step > 0) { return false }
  }

  shape.any(length => length > first and length > last)
}

// The rule for a chest's next shape, before any words are considered.
pub spec fn can_follow(next: [RibLength], shape: [RibLength]) -> Bool {
  is_deeper(next, shape)
    and is_rounded(next)
    and every i in 0..shape.size { next[i] <= shape[i] + 2 }
}

// Every rib is as long as it can be, which is a letter less at the ends.
pub spec fn is_deepest(shape: [RibLength]) -> Bool {
  every i, length in shape {
    length == if i == 0 or i == shape.size - 1 { 7 } else { 8 }
  }
}

// How many letters a chest has yet to gain, before it's at its deepest.
pub fn room_left(shape: [RibLength]) -> Int {
  claim if is_rounded(shape) { result >= 0 and (result == 0) == is_deepest(shape) }

  longest_rib * shape.size - 2 - depth(shape)
}

// The shapes that a chest could take on its next breath.
pub fn deeper_shapes(shape: [RibLength]) -> List<Shape> {
  claim every next in result { can_follow(next, shape) }
  claim every next: Shape {
    if can_follow(next, shape) { result.has(next) }
  }

  // Only the deepest chest has nothing after it, so only a want of words can end a game sooner.
  claim if is_rounded(shape) { result.is_empty() == is_deepest(shape) }

  proof if is_rounded(shape) and not is_deepest(shape) { swelling_can_follow(shape) }
  growths(shape).filter(grown => is_deeper(grown, shape) and is_rounded(grown))
}

// Each rib gains a letter, unless it's as long as it can be.
spec fn swollen(shape: [RibLength]) -> [RibLength] {
  range_list(0, shape.size)
    .map(i => min(shape[i] + 1, if i == 0 or i == shape.size - 1 { 7 } else { 8 }))
}

proof fn swelling_can_follow(shape: [RibLength]) {
  require is_rounded(shape) and not is_deepest(shape)
  claim can_follow(swollen(shape), shape)
}

spec fn is_growth(grown: [RibLength], shape: [RibLength]) -> Bool {
  grown.size == shape.size
    and every i in 0..shape.size { shape[i] <= grown[i] <= shape[i] + most_growth }
}

fn growths(shape: [RibLength]) -> List<Shape> {
  claim every grown in result { is_growth(grown, shape) }
  claim every grown: Shape {
    if is_growth(grown, shape) { result.has(grown) }
  }

  var shapes: List<Shape> = [[]]
  for place, length in shape {
    invariant every grown in shapes { is_growth(grown, shape[..place]) }

    var longer = List<Shape>()
    for at, start in shapes {
      invariant every grown: Shape {
        if is_growth(grown, shape) and shapes[..at].has(grown[..place]) {
          longer.has(grown[..place + 1])
        }
      }

      for grown in length..min(length + most_growth, longest_rib) + 1 {
        invariant every done: RibLength {
          if length <= done < grown { longer.has(start + [done]) }
        }

        longer.push(start + [grown])
      }
    }

    shapes = longer
  }

  shapes
}
