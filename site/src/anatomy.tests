test "beads never overlap, and stay inside her side" {
  count = each(3..=5)
  for place in 0..count {
    for index in 0..shape.longest_rib {
      at = bead(count, place, index)
      expect (at.x - middle).abs() + 19.0 < half_width and at.y + 19.0 < floor_y
      expect bead(count, place + 1, index).x - at.x > 38.0
      expect bead(count, place, index + 1).y - at.y > 38.0
    }
  }
}

test "a longer rib hangs lower" {
  expect tips([3, 5, 4]).map(tip => tip.y) == [284.0, 364.0, 324.0]
}
