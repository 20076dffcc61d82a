// Which part of the family tree is in its frame.
import extra/zoomable { Zoom }
import ./pedigree { Bounds, Spot, column_margin, row_margin }

// The frame's width and height are in pixels.
pub data Framing { bounds: Bounds, width: F64, height: F64 }

// The pixels to one of the tree's units, when all of it is shown.
pub fn Framing.fit(self) -> F64 {
  min(@width / F64(@bounds.width), @height / F64(@bounds.height))
}

// However far the player zooms in, a whole dog fits in the frame.
pub fn Framing.largest_scale(self) -> F64 {
  min(@width / F64(2 * column_margin), @height / F64(2 * row_margin)) / @fit()
}

// A unit is at least a pixel, so the names are no smaller than their style says.
pub fn Framing.opened_on(self, spot: Spot) -> Zoom { @centred_on(spot, max(1.0, 1.0 / @fit())) }

// The tree only moves if the dog at this spot isn't wholly in the frame.
pub fn Framing.showing(self, spot: Spot, zoom: Zoom) -> Zoom {
  (across, down) = @sight(zoom.scale)
  x = F64(spot.x - @bounds.left) - zoom.x * F64(@bounds.width)
  y = F64(spot.y - @bounds.top) - zoom.y * F64(@bounds.height)
  is_in_frame = x.abs() + F64(column_margin) <= across and y.abs() + F64(row_margin) <= down
  if is_in_frame { zoom } else { @centred_on(spot, zoom.scale) }
}

// How many of the tree's units there are from the frame's middle to its edges.
fn Framing.sight(self, scale: F64) -> (F64, F64) {
  unit = @fit() * scale
  (@width / 2.0 / unit, @height / 2.0 / unit)
}

fn Framing.centred_on(self, spot: Spot, scale: F64) -> Zoom {
  (across, down) = @sight(scale)
  Zoom(
    scale: scale,
    x: middle_for(spot.x - @bounds.left, across, @bounds.width),
    y: middle_for(spot.y - @bounds.top, down, @bounds.height),
  )
}

// The middle of the frame as a share of the tree's length, which stops short of the tree's ends.
fn middle_for(wanted: Int, sight: F64, length: Int) -> F64 {
  edge = min(sight / F64(length), 0.5)
  (F64(wanted) / F64(length)).clamp(edge, 1.0 - edge)
}
