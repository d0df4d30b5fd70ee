test "a chest is rounded if it swells gently toward its middle" {
  rounded: List<Shape> = [[3, 4, 3], [3, 4, 4, 3], [4, 6, 5, 3], [4, 4, 5, 4, 4], [7, 8, 8, 8, 7]]
  expect rounded.all(shape => is_rounded(shape))

  misshapen: List<Shape> = [[], [4], [4, 4, 4], [4, 4, 3], [3, 6, 3], [4, 3, 4], [3, 4, 3, 4, 3]]
  expect misshapen.filter(shape => is_rounded(shape)) == []
}

test "a chest isn't deeper if it's the same, or if any rib has shrunk" {
  expect is_deeper([3, 5, 4, 3], [3, 4, 4, 3])
  expect not is_deeper([3, 4, 4, 3], [3, 4, 4, 3])
  expect not is_deeper([5, 6, 5, 3], [3, 4, 4, 4])
}

test "the next shapes are the rounded ones that are within two letters of each rib" {
  expect deeper_shapes([3, 4, 3])
    == [[3, 5, 3], [3, 5, 4], [4, 5, 3], [4, 5, 4], [4, 6, 4], [4, 6, 5], [5, 6, 4], [5, 6, 5]]
  expect deeper_shapes([7, 8, 7, 6]) == [[7, 8, 7, 7], [7, 8, 8, 6], [7, 8, 8, 7]]
}

test "the deepest chests have nothing after them" {
  expect deeper_shapes([7, 8, 7]) == []
  expect deeper_shapes([7, 8, 8, 7]) == []
  expect deeper_shapes([7, 8, 8, 8, 7]) == []
}
