// What's in view without scrolling. These tests need layout, so they run in Chromium.
import test_tabs { BoundingBox }
import ./player { open_page }

with test_tabs

fn is_inside(inner: BoundingBox, outer: BoundingBox) -> Bool {
  inner.x >= outer.x
    and inner.y >= outer.y
    and inner.x + inner.width <= outer.x + outer.width
    and inner.y + inner.height <= outer.y + outer.height
}

test "Breathe out is on the screen of a small phone, whichever way it's held" {
  (width, height) = each((360, 640), (844, 390))
  tab = open_page()
  tab.resize(width, height)
  window = BoundingBox { x: 0.0, y: 0.0, width: F64(width), height: F64(height) }
  expect is_inside(tab.bounding_box("Breathe out"), window)
}
