// The geometry of the boxes that page tests measure, in pixels.
import test_tabs { BoundingBox }

pub fn screen(width: Int, height: Int) -> BoundingBox {
  BoundingBox { x: 0.0, y: 0.0, width: F64(width), height: F64(height) }
}

pub fn fits_across(outer: BoundingBox, inner: BoundingBox) -> Bool {
  outer.x <= inner.x and inner.x + inner.width <= outer.x + outer.width
}

pub fn fits_down(outer: BoundingBox, inner: BoundingBox) -> Bool {
  outer.y <= inner.y and inner.y + inner.height <= outer.y + outer.height
}

pub fn holds(outer: BoundingBox, inner: BoundingBox) -> Bool {
  fits_across(outer, inner) and fits_down(outer, inner)
}

// Moves the right and bottom edges to the nearest pixel, where the browser draws them.
pub fn snapped(box: BoundingBox) -> BoundingBox {
  (right, bottom) = ((box.x + box.width).round(), (box.y + box.height).round())
  BoundingBox { ..box, width: right - box.x, height: bottom - box.y }
}

pub fn widened(box: BoundingBox, margin: F64) -> BoundingBox {
  BoundingBox { ..box, x: box.x - margin, width: box.width + 2.0 * margin }
}

pub fn middle(box: BoundingBox) -> BoundingBox {
  BoundingBox { x: box.x + box.width / 2.0, y: box.y + box.height / 2.0, width: 1.0, height: 1.0 }
}

// Points all round a box that has round corners, just inside its edge.
pub fn rim(box: BoundingBox, radius: F64) -> List<(F64, F64)> {
  var points = List<(F64, F64)>()
  for across in [-1.0, 0.0, 1.0] {
    for down in [-1.0, 0.0, 1.0] {
      if across == 0.0 and down == 0.0 { continue }
      reach = (radius - 1.5) / (across * across + down * down).sqrt()
      points.push(
        (
          box.width / 2.0 + across * (box.width / 2.0 - radius + reach),
          box.height / 2.0 + down * (box.height / 2.0 - radius + reach),
        )
      )
    }
  }

  points
}
