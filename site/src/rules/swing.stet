// How far a wagon swings on a curve. The deck is a straight line through two pivots that follow the
// track, so it cuts the inside of the curve at its middle, and sticks out at its ends.
import ./container { Container }
import ./frame { Frame, deck_width }
import ./route { Curve, Radius, Side }
import ./wagon { Wagon }

// The deck or a container, as a box that's centered on the wagon's axis.
pub data Part { rear: Int, front: Int, half_width: Int, bottom: Int, top: Int }
  where -20_000 <= rear <= front <= 20_000
    and 0 <= half_width <= 2_000
    and 0 <= bottom <= top <= 5_000

// How far a part gets from the middle of the track, toward the inside and the outside of the curve.
pub data Reach { inside: Int, outside: Int }

pub fn Reach.on(self, side: Side) -> Int {
  if side == :inside { @inside } else { @outside }
}

// The deck's box goes down to the rails, to cover all that hangs under it.
pub fn deck_part(frame: Frame) -> Part {
  claim 2 * result.rear <= -frame.length and frame.length <= 2 * result.front
  claim 2 * result.half_width == deck_width and result.bottom == 0 and result.top == frame.height

  half = frame.length.ceil_div(2)
  Part { rear: -half, front: half, half_width: deck_width / 2, bottom: 0, top: frame.height }
}

pub fn container_part(frame: Frame, container: Container) -> Part {
  claim result.front - result.rear == container.kind.length
  claim result.front + result.rear == 2 * container.center()
  claim 2 * result.half_width == container.kind.width
  claim result.bottom == frame.height and result.top == frame.height + container.kind.height

  Part {
    rear: container.rear(),
    front: container.front(),
    half_width: container.kind.width / 2,
    bottom: frame.height,
    top: frame.height + container.kind.height,
  }
}

// The deck comes first, and then each container.
pub fn parts(wagon: Wagon) -> List<Part> {
  claim result.size == 1 + wagon.containers.size and result[0] == deck_part(wagon.frame)
  claim every index, container in wagon.containers {
    result[index + 1] == container_part(wagon.frame, container)
  }

  [deck_part(wagon.frame)] + wagon.containers.map(it => container_part(wagon.frame, it))
}

// The spot along a part that's nearest to the wagon's middle swings furthest in.
pub fn Part.innermost(self) -> Int { 0.clamp(@rear, @front) }

// The spot that's furthest from the wagon's middle swings furthest out.
pub fn Part.outermost(self) -> Int {
  if @front >= -@rear { @front } else { @rear }
}

pub fn Part.extreme(self, side: Side) -> Int {
  if side == :inside { @innermost() } else { @outermost() }
}

// The distance from the curve's center to the wagon's middle, rounded down. It comes from two right
// triangles: a bogie's end axles are on the track, and its pivot is on the wagon's axis.
pub fn axis_distance(frame: Frame, radius: Radius) -> Int {
  spec four_squares = 4 * radius * radius
    - frame.bogie.wheelbase * frame.bogie.wheelbase
    - frame.spacing * frame.spacing
  claim 4 * result * result <= four_squares < 4 * (result + 1) * (result + 1)
  claim radius - 2_000 <= result <= radius

  ((4 * square(radius) - square(frame.bogie.wheelbase) - square(frame.spacing)) / 4).isqrt()
}

// Every rounding goes against the wagon, so a reach may be 2 mm too long, but is never too short.
pub fn reach(frame: Frame, part: Part, curve: Curve) -> Reach {
  claim never panics
  claim if curve == :straight {
    result.inside == part.half_width and result.outside == part.half_width
  }

  // This loose bound is enough to keep a reach's square from overflowing.
  claim result.inside.abs() <= 3_000_000 and result.outside.abs() <= 3_000_000

  radius = curve.radius() else return Reach { inside: part.half_width, outside: part.half_width }
  axis = axis_distance(frame, radius)
  Reach {
    inside: radius - hypotenuse_down(part.innermost(), axis - part.half_width),
    outside: hypotenuse_up(part.outermost(), axis + 1 + part.half_width) - radius,
  }
}

fn square(n: Int) -> Int { n * n }

fn hypotenuse_down(a: Int, b: Int) -> Int {
  claim result >= 0 and result * result <= a * a + b * b < (result + 1) * (result + 1)

  (square(a) + square(b)).isqrt()
}

pub fn hypotenuse_up(a: Int, b: Int) -> Int {
  claim result >= 0 and a * a + b * b <= result * result
  claim result == 0 or (result - 1) * (result - 1) < a * a + b * b
  claim a <= result

  below = hypotenuse_down(a, b)
  if square(below) == square(a) + square(b) { below } else { below + 1 }
}

// The third side of a right triangle, rounded down. It's 0 if there's no such triangle.
pub fn leg_down(hypotenuse: Int, other: Int) -> Int {
  spec leg_squared = max(hypotenuse * hypotenuse - other * other, 0)
  claim result >= 0 and result * result <= leg_squared < (result + 1) * (result + 1)

  max(square(hypotenuse) - square(other), 0).isqrt()
}

// Looking at two spots is enough: no point of the part, anywhere along or across it, leaves the
// ring that its reach describes. The axis is tried at the whole millimeter on each side of its true
// distance.
pub proof fn reach_covers(
  frame: Frame,
  part: Part,
  curve: Curve,
  radius: Radius,
  axis: Int,
  along: Int,
  across: Int,
) {
  require curve.radius() == radius
  require axis_distance(frame, radius) <= axis <= axis_distance(frame, radius) + 1
  require part.rear <= along <= part.front and -part.half_width <= across <= part.half_width

  spec inner = radius - reach(frame, part, curve).inside
  spec outer = radius + reach(frame, part, curve).outside
  claim inner * inner <= along * along + (axis + across) * (axis + across) <= outer * outer

  spec below = axis_distance(frame, radius)
  squares_keep_order(part.innermost(), along)
  squares_keep_order(below - part.half_width, axis + across)
  squares_keep_order(along, part.outermost())
  squares_keep_order(axis + across, below + 1 + part.half_width)
}

pub proof fn squares_keep_order(small: Int, large: Int) {
  require small.abs() <= large.abs()
  claim small * small <= large * large
}
