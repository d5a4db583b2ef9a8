// Text for the attributes of SVG elements.
import ./track { Point, Pose }

pub fn line_through(points: [Point], places: Int = 0) -> Text {
  "M" + points.map(it => "{it.x.to_fixed(places)} {it.y.to_fixed(places)}").join("L")
}

// A transform that puts a drawing, which faces right, at this pose.
pub fn place(pose: Pose) -> Text {
  "translate({pose.x.to_fixed(1)} {pose.y.to_fixed(1)}) rotate({pose.heading.to_degrees().to_fixed(4)})"
}

// A transform that shows the ground as it's seen from this pose.
pub fn look_from(pose: Pose) -> Text {
  "rotate({(-pose.heading).to_degrees().to_fixed(6)}) translate({(-pose.x).to_fixed(1)} {(-pose.y).to_fixed(1)})"
}
