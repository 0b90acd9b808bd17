// Helpers for writing SVG attributes.
import ../rules/vector { Vector }

pub fn points(line: [Vector]) -> Text {
  line.map(point => "{point.x.to_fixed(1)},{point.y.to_fixed(1)}").join(" ")
}

pub fn rotated(angle: F64) -> Text { "rotate({angle.to_degrees().to_fixed(1)})" }

pub fn moved(to: Vector) -> Text { "translate({to.x.to_fixed(1)} {to.y.to_fixed(1)})" }
