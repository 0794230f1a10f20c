// Comparing the boxes that things take up on the page.
import test_tabs { BoundingBox }

pub fn window_of(width: Int, height: Int) -> BoundingBox {
  BoundingBox { x: 0.0, y: 0.0, width: F64(width), height: F64(height) }
}

pub fn right_of(box: BoundingBox) -> F64 { box.x + box.width }
pub fn foot_of(box: BoundingBox) -> F64 { box.y + box.height }

// How far the box sticks out on its worst side, which is zero or less if it doesn't.
fn overhang(box: BoundingBox, outer: BoundingBox) -> F64 {
  across = max(outer.x - box.x, right_of(box) - right_of(outer))
  down = max(outer.y - box.y, foot_of(box) - foot_of(outer))
  max(across, down)
}

// Boxes are measured to a fraction of a pixel, so half of one is allowed over the edge.
pub fn is_inside(box: BoundingBox, outer: BoundingBox) -> Bool { overhang(box, outer) < 0.5 }

pub fn is_wholly_inside(box: BoundingBox, outer: BoundingBox) -> Bool {
  overhang(box, outer) <= 0.0
}

pub fn overlap(one: BoundingBox, other: BoundingBox) -> BoundingBox {
  x = max(one.x, other.x)
  y = max(one.y, other.y)
  BoundingBox {
    x,
    y,
    width: min(right_of(one), right_of(other)) - x,
    height: min(foot_of(one), foot_of(other)) - y,
  }
}
