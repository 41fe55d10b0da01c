// How the page tests ask whether one box is inside another.
import test_tabs { BoundingBox }

fn right(box: BoundingBox) -> F64 { box.x + box.width }
pub fn bottom(box: BoundingBox) -> F64 { box.y + box.height }

pub fn window_of(width: Int, height: Int) -> BoundingBox {
  BoundingBox { x: 0.0, y: 0.0, width: F64(width), height: F64(height) }
}

// Scrolling stops at a whole pixel, so after a scroll a part of one may stick out.
pub fn is_inside(inner: BoundingBox, outer: BoundingBox, is_scrolled: Bool = false) -> Bool {
  across = max(outer.x - inner.x, right(inner) - right(outer))
  down = max(outer.y - inner.y, bottom(inner) - bottom(outer))
  overhang = max(across, down)
  if is_scrolled { overhang < 1.0 } else { overhang <= 0.0 }
}
