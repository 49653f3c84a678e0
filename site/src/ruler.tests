// Measures what the page has laid out.
import test_tabs { BoundingBox }

pub fn is_in_window(box: BoundingBox, width: Int, height: Int) -> Bool {
  is_across = box.x >= 0.0 and box.x + box.width <= F64(width)
  is_down = box.y >= 0.0 and box.y + box.height <= F64(height)
  is_across and is_down
}
