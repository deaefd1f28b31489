// Chooses what a frame shows of a diagram that's too large to read whole.
import extra/zoomable/zoom { Extent, Zoom, drawn_at }
import ./layout { Layout, Node, block_height }

// A small diagram grows to fill its frame, but only this far.
pub const largest_scale = 1.3

// At this scale, a block's text is 11 pixels high.
const least_readable_scale = 11.0 / 12.0

// A block's caption hangs this far below it.
const caption_height = 18

// In pixels.
pub data Frame { width: F64, height: F64 } where width >= 1.0 and height >= 1.0

// The corner that the zoom buttons cover.
const buttons = Frame { width: 116.0, height: 44.0 }

// The scale at which the whole diagram is drawn.
fn Frame.fit(self, layout: Layout) -> F64 {
  min(min(@width / F64(layout.width), @height / F64(layout.height)), largest_scale)
}

// How far to zoom in so that the text can be read.
pub fn Frame.readable_zoom(self, layout: Layout) -> F64 {
  if @fit(layout) < least_readable_scale { 1.0 / @fit(layout) } else { 1.0 }
}

// The view moves only if it has to, so that a block doesn't slip from under a click.
pub fn Frame.showing(self, layout: Layout, node: Node, zoom: Zoom) -> Zoom {
  across = Direction(@width, layout.width, @fit(layout), zoom.scale)
  down = Direction(@height, layout.height, @fit(layout), zoom.scale)
  (left, right) = (across.pixel(node.x, zoom.x), across.pixel(node.right(), zoom.x))
  top = down.pixel(node.y - block_height / 2, zoom.y)
  bottom = down.pixel(node.y + block_height / 2 + caption_height, zoom.y)
  is_inside = left >= 0.0 and top >= 0.0 and right <= @width and bottom <= @height
  is_covered = right > @width - buttons.width and bottom > @height - buttons.height
  if is_inside and not is_covered { return zoom }
  Zoom(scale: zoom.scale, x: across.middle_near(node.center()), y: down.middle_near(node.y))
}

// One direction of the frame. The diagram is centered in its picture, which may have room to spare.
type Direction { extent: Extent, length: F64, fit: F64, scale: F64 }

fn Direction.new(frame: F64, length: Int, fit: F64, scale: F64) -> Direction {
  Direction {
    extent: Extent(frame, min(frame, F64(length) * largest_scale)),
    length: F64(length),
    fit,
    scale,
  }
}

// How far along the picture a place in the diagram is, from 0 to 1.
fn Direction.share(self, place: F64) -> F64 {
  0.5 + (place - @length / 2.0) * @fit / @extent.picture
}

fn Direction.pixel(self, place: Int, middle: F64) -> F64 {
  drawn_at(@share(F64(place)), middle, @scale, @extent)
}

// As near to that place as the frame's middle can be, without showing what's beyond the diagram.
fn Direction.middle_near(self, place: Int) -> F64 {
  reach = min(@extent.frame / (@fit * @scale), @length) / 2.0
  @share(F64(place).clamp(reach, @length - reach))
}
