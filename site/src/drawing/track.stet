// Lays a route out on the ground, for drawing. No verdict depends on this file. Lengths are in
// millimeters, and y points down as it does in SVG, so an angle that grows turns to the right.
import ../rules/frame { Frame }
import ../rules/route { Curve, Route, Section, Side }

pub data Point { x: F64, y: F64 }
pub data Pose { x: F64 = 0.0, y: F64 = 0.0, heading: F64 = 0.0 }

pub fn Pose.point(self, ahead: F64 = 0.0, right: F64 = 0.0) -> Point {
  (cos, sin) = (@heading.cos(), @heading.sin())
  Point { x: @x + ahead * cos - right * sin, y: @y + ahead * sin + right * cos }
}

// How far a point is ahead of this pose, and to its right.
pub fn Pose.locate(self, point: Point) -> (F64, F64) {
  (cos, sin, dx, dy) = (@heading.cos(), @heading.sin(), point.x - @x, point.y - @y)
  (dx * cos + dy * sin, dy * cos - dx * sin)
}

fn Pose.follow(self, curve: Curve, distance: F64) -> Pose {
  radius = F64(curve.radius() else return @go_straight(distance))
  turn = toward(curve, :inside) * distance / radius
  end = @point(
    radius * (distance / radius).sin(),
    toward(curve, :inside) * radius * (1.0 - turn.cos()),
  )
  Pose { x: end.x, y: end.y, heading: @heading + turn }
}

fn Pose.go_straight(self, distance: F64) -> Pose {
  end = @point(distance)
  Pose { x: end.x, y: end.y, heading: @heading }
}

// It's 1 if that side of the curve is on the driver's right, and -1 if it's on the left.
pub fn toward(curve: Curve, side: Side) -> F64 {
  if (curve is :right(_)) == (side == :inside) { 1.0 } else { -1.0 }
}

// One section on the ground. `start` is its distance along the route.
pub data Stretch { key index: Int, section: Section, start: F64, origin: Pose }

pub fn Stretch.end(self) -> F64 { @start + F64(@section.length()) }

pub fn Stretch.middle(self) -> F64 { (@start + @end()) / 2.0 }

pub fn Stretch.structure_start(self) -> F64 { @start + F64(route.approach) }

pub fn Stretch.structure_end(self) -> F64 { @end() - F64(route.approach) }

pub type Track { pub readonly stretches: List<Stretch> } where stretches.size > 0

pub fn Track.new(route: Route) -> Track {
  var stretches = List<Stretch>(), start = 0.0, origin = Pose {}
  for index, section in route.sections {
    stretches.push(Stretch { index, section, start, origin })
    start += F64(section.length())
    origin = origin.follow(section.curve, F64(section.length()))
  }

  Track { stretches }
}

pub fn Track.length(self) -> F64 { @stretches[@stretches.size - 1].end() }

pub fn Track.stretch_at(self, distance: F64) -> read Stretch {
  @stretches[@stretches.find_last_where(it => it.start <= distance) else 0]
}

// The first and the last curve go on beyond the route, so that a wagon can stand at its very end.
pub fn Track.pose_at(self, distance: F64) -> Pose {
  stretch = @stretch_at(distance)
  stretch.origin.follow(stretch.section.curve, distance - stretch.start)
}

// How far a point is to the right of the track. `near` is a rough distance along it.
pub fn Track.offset_of(self, point: Point, near: F64) -> F64 {
  var distance = near
  for _ in 0..3 { distance += @pose_at(distance).locate(point).0 }
  @pose_at(distance).locate(point).1
}

pub data Stance { body: Pose, rear_bogie: Pose, front_bogie: Pose }

fn between(rear: Point, front: Point) -> Pose {
  heading = (front.y - rear.y).atan2(front.x - rear.x)
  Pose { x: (rear.x + front.x) / 2.0, y: (rear.y + front.y) / 2.0, heading }
}

fn Track.bogie_at(self, distance: F64, frame: Frame) -> Pose {
  half = F64(frame.bogie.wheelbase) / 2.0
  between(@pose_at(distance - half).point(), @pose_at(distance + half).point())
}

// Where a wagon stands when its middle is this far along. The track between its pivots is a little
// longer than the straight line, so the bogies are moved apart until that line has the right
// length.
pub fn Track.stance(self, frame: Frame, distance: F64) -> Stance {
  var half = F64(frame.spacing) / 2.0
  for _ in 0..3 {
    (rear, front) = (@bogie_at(distance - half, frame), @bogie_at(distance + half, frame))
    half += (F64(frame.spacing) - (front.x - rear.x).hypot(front.y - rear.y)) / 2.0
  }

  (rear_bogie, front_bogie) = (@bogie_at(distance - half, frame), @bogie_at(distance + half, frame))
  Stance { body: between(rear_bogie.point(), front_bogie.point()), rear_bogie, front_bogie }
}

// Points that run beside the track, no further than `step` apart. `to` may come before `from`.
pub fn Track.points(
  self,
  from: F64,
  to: F64,
  right: F64 = 0.0,
  step: F64 = 1_000.0,
) -> List<Point> {
  count = ((to - from).abs() / step).ceil().to_int_clamped(1, 10_000)
  List.filled_by(
    count + 1,
    it => @pose_at(from + (to - from) * F64(it) / F64(count)).point(0.0, right),
  )
}
