// The trial run: the wagon on the line, from above and end on, and the controls that move it.
import icons { Icon }
import ../design
import ../drawing/end_view { EndView }
import ../drawing/top_view { TopView }
import ../format
import ../rules/clearance
import ../rules/offer { Finding }
import ../trial
import ./section_card { SectionCard }

pub view TrialRun() {
  <SectionStrip/>
  <section class="panel stage" class.own={design.line == :own} aria-label="From above">
    <TopView/>
    <p class="signpost">
      <strong>{design.section_names[trial.stretch.index]}</strong>
      for fault in trial.finding.faults { <span class="fault">{fault.label}</span> }
    </p>
    <RunBar/>
  </section>
  <div class="close-ups">
    <EndView side={:inside} title="At the middle" room={trial.finding.clearance.middle}/>
    <EndView side={:outside} title="At the ends" room={trial.finding.clearance.ends}/>
    <SectionCard/>
  </div>
  <p class="hint">
    "Each figure is the room that's left after {clearance.sway_margin} mm is kept free for sway, which is the dashed line in the end views. One below zero says how much is missing."
  </p>
}

view RunBar() {
  <div class="run-bar">
    <button id="run" class="primary" on.click={trial.toggle()}>
      if trial.is_running {
        <Icon name={icons.pause}/>"Pause"
      } else {
        <Icon name={icons.play}/>"Run the line"
      }
    </button>
    <input
      type="range"
      aria-label="Meters along the line"
      min="0"
      max={(trial.ground.length() / 1_000.0).to_int_clamped()}
      value={(trial.distance / 1_000.0).round().to_int_clamped()}
      on.input={trial.stop_at(F64(value) * 1_000.0)}
    />
    <span class="milepost">"km {(trial.distance / 1_000_000.0).to_fixed(3)}"</span>
  </div>
}

view SectionStrip() {
  <ol class="section-strip" class.own={design.line == :own} aria-label="Sections">
    for index, finding in design.offer.findings key index {
      <li>
        <button
          class="plain"
          class.fails={not finding.is_cleared()}
          aria-label="Go to {design.section_names[index]}"
          aria-describedby="verdict-{index}"
          aria-current={index == trial.stretch.index}
          on.click={trial.visit(index)}
        >
          <span>
            <span class="muted">"{index + 1} "</span>
            <span class="name">{finding.section.name}</span>
          </span>
          <span class="verdict" id="verdict-{index}">
            <Icon name={if finding.is_cleared() { icons.check } else { icons.x }}/>
            <span class="sr-only">
              if finding.is_cleared() { "Cleared, " } else { "Excluded, " }
            </span>
            {deciding_figure(finding)}
          </span>
        </button>
      </li>
    }
  </ol>
}

// A section that only fails by weight says so, since its clearance would look fine.
fn deciding_figure(finding: Finding) -> Text {
  match finding.faults.first() {
    some(:axle) => "Too heavy"
    some(:lopsided) => "Lopsided"
    else => format.millimeters(finding.clearance.least())
  }
}
