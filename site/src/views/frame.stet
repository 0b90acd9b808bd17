// The edges of the machine's picture, whose origin is the finger's pivot.
import page
import ../rules/vector { Vector }

const left = -440.0
const top = -434.0
const width = 880.0
const height = 620.0

pub const view_box = "{left} {top} {width} {height}"

// Where in the picture a pointer is, whichever element heard it.
pub fn point_of(event: PointerEvent) -> Vector {
  box = page.rect("#scene") else panic("the scene isn't drawn")
  scale = width / box.width
  Vector { x: left + (event.client_x - box.x) * scale, y: top + (event.client_y - box.y) * scale }
}
