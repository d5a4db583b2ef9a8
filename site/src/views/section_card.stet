// Where the wagon is now, and what that section allows.
import ../design
import ../drawing/line_diagram { LineDiagram }
import ../drawing/route_map { RouteMap }
import ../format
import ../rules/weight
import ../trial

pub view SectionCard() {
  live finding = trial.finding
  live heaviest = weight.heaviest_axle(design.wagon)

  <section class="panel section-card" aria-label="This section">
    <header class.fails={not @finding.is_cleared()}>
      <h2>"{trial.stretch.index + 1}. {@finding.section.name}"</h2>
      <strong>
        if @finding.is_cleared() { "Cleared" } else { "Excluded" }
      </strong>
    </header>
    if design.line == :own { <LineDiagram/> } else { <RouteMap/> }
    <dl class="facts">
      <div><dt>"Curve"</dt><dd>{format.curve(@finding.section.curve)}</dd></div>
      <div>
        <dt>"Headroom"</dt>
        <dd class.fails={@finding.faults.has(:roof)}>
          {@finding.clearance.roof.map(format.millimeters) else "Open sky"}
        </dd>
      </div>
      <div>
        <dt>"Heaviest axle"</dt>
        <dd class.fails={@finding.faults.has(:axle)}>
          "{format.load(@heaviest)} of {format.limit(@finding.axle_limit)}"
        </dd>
      </div>
      <div><dt>"Payload allowed here"</dt><dd>{format.limit(@finding.allowed_payload)}</dd></div>
    </dl>
  </section>
}
