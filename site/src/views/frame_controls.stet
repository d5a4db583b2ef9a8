// The controls for the deck and the bogies.
import widgets/toasts
import ../design
import ../drawing/spacing_chart { SpacingChart }
import ../edits
import ../format
import ../rules/frame { Bogie, Frame, Height, Length }
import ../rules/loading
import ../rules/spacing
import ../rules/wagon { Wagon }
import ./slider { Slider }

fn with_length(length: Length) -> Wagon {
  loading.reframe(design.settled, design.settled.frame.with_length(length))
}

fn with_height(height: Height) -> Wagon {
  loading.reframe(design.settled, Frame { ..design.settled.frame, height })
}

fn set_length(length: Length) {
  next = with_length(length)
  lost = design.settled.containers.size - next.containers.size
  edits.change_wagon(next)
  if lost > 0 {
    toasts.show(
      "{lost.with_noun("container")} came off the shorter deck. Undo reverses that.",
      kind: :warning,
    )
  }
}

fn set_bogie(bogie: Bogie) {
  edits.change_wagon(loading.reframe(design.wagon, Frame { ..design.wagon.frame, bogie }))
}

pub view DeckControls() {
  live current = design.wagon.frame
  live wheels = @current.wheels()

  <section aria-labelledby="deck-title">
    <h2 id="deck-title">"Deck"</h2>
    <Slider
      label="Deck length"
      reading={format.meters(@current.length)}
      position={@current.length}
      low={frame.min_length}
      high={frame.max_length}
      step={100}
      on.move={design.preview(with_length(value))}
      on.settle={set_length(value)}
    />
    <Slider
      label="Deck height"
      reading={format.millimeters(@current.height)}
      position={@current.height}
      low={frame.min_height}
      high={frame.max_height}
      step={10}
      on.move={design.preview(with_height(value))}
      on.settle={edits.change_wagon(with_height(value))}
    />
    <p class="hint wheels">
      "Room for {@wheels.diameter} mm wheels, rated {format.limit(@wheels.axle_rating)} an axle."
    </p>
  </section>
}

pub view BogieControls() {
  live current = design.wagon.frame

  <section aria-labelledby="bogies-title">
    <header>
      <h2 id="bogies-title">"Bogies"</h2>
      <div class="segmented" role="group" aria-label="Axles in each bogie">
        for bogie in Bogie.all {
          <button class="small" aria-pressed={bogie == @current.bogie} on.click={set_bogie(bogie)}>
            {bogie.label}
          </button>
        }
      </div>
    </header>
    <Slider
      label="Bogie spacing"
      reading={format.meters(@current.spacing)}
      position={@current.spacing}
      low={frame.min_spacing(@current.length)}
      high={frame.max_spacing(@current.length)}
      step={spacing.step}
      on.move={design.preview(spacing.respace(design.settled, value))}
      on.settle={edits.change_wagon(spacing.respace(design.settled, value))}
    />
    <SpacingAdvice/>
  </section>
}

view SpacingAdvice() {
  // The survey is the same at any spacing, so it isn't made again as that slider moves.
  live narrowest = spacing.respace(design.wagon, 0)
  live trials = spacing.survey(@narrowest, design.route)
  live windows = spacing.windows(@trials, design.route.sections.size)
  live best = spacing.best(@trials, design.route.sections.size).spacing
  live current = design.wagon.frame.spacing

  <SpacingChart trials={@trials} windows={@windows} current={@current}/>
  <p class="hint legend">
    "Least room at the"
    <span class="middle">"middle"</span>
    <span class="ends">"ends"</span>
  </p>
  <div class="advice">
    <p class="hint">{describe(@windows)}</p>
    <button
      class="small"
      disabled={@best == @current}
      on.click={edits.change_wagon(spacing.respace(design.wagon, @best))}
    >
      "Use best spacing"
    </button>
  </div>
}

fn describe(windows: [(Int, Int)]) -> Text {
  if windows.is_empty() { return "No spacing clears the whole line." }
  spans = windows.map(((from, to)) => {
    if from == to {
      "at {format.meters(from)}"
    } else {
      "from {format.meters(from)} to {format.meters(to)}"
    }
  })

  "The line is clear {spans.join(" and ")}."
}

expect describe([(12_000, 12_000), (12_600, 12_800)])
  == "The line is clear at 12.0 m and from 12.6 m to 12.8 m."
