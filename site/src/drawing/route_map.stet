// The whole line from above, with each section in the color of its verdict.
import ../design
import ../trial
import ./map_parts { MapPicture, Stop, WagonDot, map_height, map_width }
import ./svg
import ./track { Point, Track }

const margin = 20.0

// The map is turned so that the line runs from left to right, and scaled to fill the picture.
data Projection { turned: track.Pose, center: Point, scale: F64 }

fn Projection.new(ground: Track) -> Projection {
  end = ground.pose_at(ground.length())
  turned = track.Pose { heading: end.y.atan2(end.x) }
  spots = ground.points(0.0, ground.length(), step: 10_000.0).map(it => turned.locate(it))
  (left, right) = extent(spots.map(it => it.0))
  (top, bottom) = extent(spots.map(it => it.1))
  Projection {
    turned,
    center: Point { x: (left + right) / 2.0, y: (top + bottom) / 2.0 },
    scale: min(
      (map_width - 2.0 * margin) / (right - left),
      (map_height - 2.0 * margin) / (bottom - top),
    ),
  }
}

fn extent(values: [F64]) -> (F64, F64) {
  var low = F64.infinity(), high = -F64.infinity()
  for value in values { (low, high) = (min(low, value), max(high, value)) }
  (low, high)
}

fn Projection.apply(self, point: Point) -> Point {
  (x, y) = @turned.locate(point)
  Point { x: (x - @center.x) * @scale, y: (y - @center.y) * @scale }
}

fn Projection.line(self, ground: Track, from: F64, to: F64) -> Text {
  svg.line_through(ground.points(from, to, step: 8_000.0).map(it => @apply(it)), places: 1)
}

pub view RouteMap() {
  live projection = Projection(trial.ground)

  <MapPicture label="Map of {design.route.name}">
    <path class="bed" d={@projection.line(trial.ground, 0.0, trial.ground.length())}/>
    for stretch in trial.ground.stretches {
      aside = track.toward(stretch.section.curve, :outside) * 16.0 / @projection.scale
      <Stop
        index={stretch.index}
        path={@projection.line(trial.ground, stretch.start + 4_000.0, stretch.end() - 4_000.0)}
        number_at={@projection.apply(trial.ground.pose_at(stretch.middle()).point(0.0, aside))}
      />
    }
    <WagonDot find_spot={() => @projection.apply(trial.stance.body.point())}/>
  </MapPicture>
}
