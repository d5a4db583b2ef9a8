// The least room on the line at the middle and at the ends, for every bogie spacing. It lines up
// with the slider above it.
import ../rules/spacing { Trial }
import ./svg
import ./track { Point }

const width = 274.0
const height = 84.0

data Scale { narrowest: Int, widest: Int, lowest: Int, highest: Int }

// The chart always includes zero, with a little room above and below the lines.
fn Scale.new(trials: [Trial]) -> Scale {
  rooms = trials.flat_map(it => [it.middle, it.ends])
  Scale {
    narrowest: trials[0].spacing,
    widest: trials[trials.size - 1].spacing,
    lowest: min(rooms.min() else 0, 0) - 40,
    highest: max(rooms.max() else 0, 0) + 40,
  }
}

fn Scale.x(self, spacing: Int) -> F64 {
  width * F64(spacing - @narrowest) / F64(@widest - @narrowest)
}

fn Scale.y(self, room: Int) -> F64 { height * F64(@highest - room) / F64(@highest - @lowest) }

fn Scale.line(self, trials: [Trial], room: fn(Trial) -> Int) -> Text {
  svg.line_through(trials.map(it => Point { x: @x(it.spacing), y: @y(room(it)) }), places: 1)
}

pub view SpacingChart(trials: List<Trial>, windows: List<(Int, Int)>, current: Int) {
  live scale = Scale(trials)

  <svg
    class="drawing spacing-chart"
    viewBox="0 0 {width} {height}"
    role="img"
    aria-label="Room left for each bogie spacing"
  >
    <rect class="short" y={@scale.y(0)} width={width} height={height - @scale.y(0)}/>
    for (from, to) in windows key from {
      <rect
        class="window"
        x={@scale.x(from) - 1.0}
        width={@scale.x(to) - @scale.x(from) + 2.0}
        height={height}
      />
    }
    <path class="zero" d="M0 {@scale.y(0)}H{width}"/>
    <text x="-6" y={@scale.y(0) + 3.5}>"0"</text>
    <path class="middle" d={@scale.line(trials, it => it.middle)}/>
    <path class="ends" d={@scale.line(trials, it => it.ends)}/>
    <path class="cursor" d="M{@scale.x(current)} -6V{height}"/>
  </svg>
}
