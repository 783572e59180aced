// Which part of the lake the window shows.
import shading { Camera2d, Vec2, vec2 }
import extra/gestures { Motion }
import extra/zoomable/zoom { Extent, Zoom, drawn_at, point_at }
import ../life/lake

const closest = 32.0

var place = Zoom()

// The window's size, in CSS pixels.
pub var width = 1.0
pub var height = 1.0

pub live can_zoom_in = @place.scale < closest
pub live can_zoom_out = @place.scale > 1.0

// How many pixels a pace takes when the whole lake just fits.
live fit = min(@width / F64(lake.size.x), @height / F64(lake.size.y))
live across = Extent(@width, F64(lake.size.x) * @fit)
live down = Extent(@height, F64(lake.size.y) * @fit)

// In an upright window the whole lake would be a thin strip, so the view starts closer in.
pub fn resize(new_width: F64, new_height: F64) {
  if (new_width, new_height) == (@width, @height) { return }
  has_turned_upright = new_height > new_width and @height <= @width
  (@width, @height) = (new_width, new_height)
  if has_turned_upright { @place = Zoom(scale: 0.85 * @down.frame / @down.picture) }
  zoom_by(1.0)
}

pub fn follow(motion: Motion) { @place.follow(motion, @across, @down, closest) }

pub fn zoom_by(scale: F64) { follow(Motion { x: @width / 2.0, y: @height / 2.0, scale }) }

// The place on the lake that's drawn at this point of the window.
pub fn place_under(x: F64, y: F64) -> Vec2 {
  share_across = point_at(x, @place.x, @place.scale, @across)
  share_down = point_at(y, @place.y, @place.scale, @down)
  vec2(F32(share_across), F32(share_down)) * lake.size
}

// The point of the window where this place is drawn.
pub fn point_of(at: Vec2) -> (F64, F64) {
  share = at / lake.size
  x = drawn_at(F64(share.x), @place.x, @place.scale, @across)
  (x, drawn_at(F64(share.y), @place.y, @place.scale, @down))
}

pub fn shown() -> Camera2d {
  top_left = place_under(0.0, 0.0)
  Camera2d { top_left, size: place_under(@across.frame, @down.frame) - top_left }
}

pub fn paces_across(pixels: F64) -> F32 { F32(pixels / (@fit * @place.scale)) }
