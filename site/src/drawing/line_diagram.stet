// An own line's sections in order, each in the color of its verdict and bowed the way that it
// turns. It stands in for the map, where a line that came full circle would lie on top of itself.
import ../design
import ../trial
import ./map_parts { MapPicture, Stop, WagonDot, map_width }
import ./svg
import ./track { Point, Stretch, Track }

const margin = 10.0
const width = map_width - 2.0 * margin
const row_height = 44.0
const most_in_row = 10

// `share` runs from 0 at the section's start to 1 at its end.
fn spot(ground: Track, stretch: Stretch, share: F64) -> Point {
  rows = ground.stretches.size.ceil_div(most_in_row)
  in_row = ground.stretches.size.ceil_div(rows)
  curve = stretch.section.curve
  bow = if curve == :straight {
    0.0
  } else {
    track.toward(curve, :outside) * 16.0 * share * (1.0 - share)
  }

  Point {
    x: width * ((F64(stretch.index % in_row) + share) / F64(in_row) - 0.5),
    y: row_height * (F64(stretch.index / in_row) - F64(rows - 1) / 2.0) + 10.0 + bow,
  }
}

fn wagon_spot() -> Point {
  share = (trial.distance - trial.stretch.start) / F64(trial.stretch.section.length())
  spot(trial.ground, trial.stretch, share)
}

pub view LineDiagram() {
  <MapPicture label="Diagram of {design.route.name}">
    for stretch in trial.ground.stretches {
      (x, y) = (spot(trial.ground, stretch, 0.5).x, spot(trial.ground, stretch, 0.0).y - 18.0)
      points = List.filled_by(9, it => spot(trial.ground, stretch, 0.06 + 0.11 * F64(it)))
      <Stop
        index={stretch.index}
        path={svg.line_through(points, places: 1)}
        number_at={Point { x, y }}
      />
    }
    <WagonDot find_spot={wagon_spot}/>
  </MapPicture>
}
