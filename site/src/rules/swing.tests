const long = Frame { length: 24_000, height: 1_150, spacing: 16_000 }

// The engineer's rule of thumb gives (16² + 1.8²) / 8R = 216 mm inward, and
// (24² - 16² - 1.8²) / 8R = 264 mm outward. The exact figure for the corner is 4 mm less, since
// it's on a wider circle.
test "a long deck cuts in at its middle and swings out at its ends" {
  expect reach(long, deck_part(long), :left(150_000)) == Reach { inside: 1_567, outside: 1_610 }
  expect reach(long, deck_part(long), :right(150_000)) == Reach { inside: 1_567, outside: 1_610 }
}

test "nothing swings on straight track" {
  expect reach(long, deck_part(long), :straight) == Reach { inside: 1_350, outside: 1_350 }
}

test "a container swings by where it stands" {
  middle = container_part(long, Container { kind: :box_20, station: 0, weight: 9_000 })
  rear = container_part(long, Container { kind: :box_20, station: -4, weight: 9_000 })
  expect (middle.innermost(), rear.innermost(), rear.outermost()) == (0, -3_107, -9_165)
  expect reach(long, middle, :left(150_000)) == Reach { inside: 1_436, outside: 1_034 }
  expect reach(long, rear, :left(150_000)) == Reach { inside: 1_404, outside: 1_281 }
}

// This model places the bogies by angle, and measures every 10 mm along both sides of the part.
fn measured_reach(frame: Frame, part: Part, radius: F64) -> (F64, F64) {
  pivot_radius = radius * (F64(frame.bogie.wheelbase) / 2.0 / radius).asin().cos()
  axis = pivot_radius * (F64(frame.spacing) / 2.0 / pivot_radius).asin().cos()
  var inside = -1e9, outside = -1e9
  for step in 0..=(part.front - part.rear).ceil_div(10) {
    along = F64(min(part.rear + step * 10, part.front))
    inside = max(inside, radius - along.hypot(axis - F64(part.half_width)))
    outside = max(outside, along.hypot(axis + F64(part.half_width)) - radius)
  }

  (inside, outside)
}

test "a reach is at most 2 mm more than a measured one" (
  frame: Frame,
  container: Container,
  radius: Radius,
) {
  for part in [deck_part(frame), container_part(frame, container)] {
    (inside, outside) = measured_reach(frame, part, F64(radius))
    found = reach(frame, part, :left(radius))
    expect -0.001 <= F64(found.inside) - inside <= 2.001
    expect -0.001 <= F64(found.outside) - outside <= 2.001
  }
}
