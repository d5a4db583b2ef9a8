import ../lines { Line }
import ../rules/swing

test "the track has no gap or kink where two sections meet" {
  for line in Line.all {
    track = Track(line.route(lines.unedited))
    for stretch in track.stretches[1..] {
      (before, after) = (track.pose_at(stretch.start - 0.5), track.pose_at(stretch.start + 0.5))
      (ahead, right) = before.locate(after.point())
      expect ahead.is_near(1.0, 0.001) and right.abs() < 0.001
      expect (after.heading - before.heading).abs() < 0.0001
    }
  }
}

test "a right curve bends down the screen" {
  end = Pose {}.follow(:right(100_000), 157_079.63)
  expect (end.x.round(), end.y.round(), end.heading.to_degrees().round())
    == (100_000.0, 100_000.0, 90.0)
}

// The rules never move a wagon. This drives one past each structure, from the moment that its front
// arrives until its rear has left, and compares its deck with the reach that the rules found.
test "a moving wagon reaches as far as the rules say, and no further" (
  frame: Frame,
  line: Line,
  progress: u8,
) {
  track = Track(line.route(lines.unedited))
  deck = swing.deck_part(frame)
  for stretch in track.stretches {
    (first, last) =
      (stretch.structure_start() + F64(deck.rear), stretch.structure_end() + F64(deck.front))
    distance = first + (last - first) * F64(progress) / 255.0
    body = track.stance(frame, distance).body
    reach = swing.reach(frame, deck, stretch.section.curve)
    for (side, along) in [(Side.inside, 0), (Side.outside, deck.rear), (Side.outside, deck.front)] {
      sign = toward(stretch.section.curve, side)
      corner = body.point(F64(along), sign * F64(deck.half_width))
      spare = F64(reach.on(side)) - sign * track.offset_of(corner, distance + F64(along))
      expect -0.01 <= spare <= 2.01
    }
  }
}
