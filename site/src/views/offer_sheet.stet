// The offer, laid out to be printed.
import icons { Icon }
import ../design
import ../drawing/side_view { Portrait }
import ../format
import ../lines { Line }
import ../rules/clearance
import ../rules/leeway { Spare }
import ../rules/offer { Fault, Finding, Limit }
import ../rules/route { Route }
import ../rules/wagon { Wagon }
import ../rules/weight
import ../sharing
import ../sheet_units
import ../units { Units }
import ./entered_figures { EnteredFigures }
import ./refusals { Refusals }
import ./section_table { SectionTable }
import ./summary

pub view OfferSheet() {
  live offer = design.offer
  live units = sheet_units.chosen

  <article class="panel sheet" class.own={design.line == :own} aria-labelledby="sheet-title">
    <header>
      <hgroup>
        <h2 id="sheet-title">"Lease offer for {design.route.name}"</h2>
        <p class="standing" class.fails={not @offer.is_cleared()}>{summary.headline(@offer)}</p>
      </hgroup>
      <div class="row sheet-buttons">
        <UnitsSwitch/>
        <button on.click={sharing.copy_link()}><Icon name={icons.link}/>"Copy link"</button>
        <button class="primary" on.click={Window.print()}>
          <Icon name={icons.printer}/>"Print"
        </button>
      </div>
    </header>
    if design.line == :own { <Refusals/> }
    <Portrait wagon={design.wagon} label="The wagon on offer" units={@units}/>
    <div class="sheet-columns">
      <Payload units={@units}/>
      if not design.wagon.containers.is_empty() { <WeightRanges units={@units}/> }
      <Particulars wagon={design.wagon} units={@units}/>
    </div>
    <Exclusions units={@units}/>
    <SectionTable offer={@offer} units={@units}/>
    <p class="hint">
      "Clearances are what's left after {@units.millimeters_or_inches(clearance.sway_margin)} is kept for sway, and hold for the containers shown. Payloads count the containers' own weight, and hold for a load that's spread as shown. No container may pass its own rating. {provenance(design.line, @units)}"
    </p>
    if @units == :us {
      <p class="hint">
        "Tons are short tons of 2,000 lb. Loads are rounded up and limits down, so a load that's just at its limit can read a tenth over it, and figures may not add up exactly."
      </p>
    }
    if design.line == :own { <EnteredFigures entries={design.own.entries}/> }
  </article>
}

view UnitsSwitch() {
  <div class="segmented" role="group" aria-label="Units">
    for choice in Units.all {
      <button aria-pressed={choice == sheet_units.chosen} on.click={sheet_units.choose(choice)}>
        {choice.label}
      </button>
    }
  </div>
}

fn provenance(line: Line, units: Units) -> Text {
  if line != :own { return "The lines and the wagons are made up." }
  "The line's figures were entered by the engineer, and each curve is taken to run on {units.whole_meters_or_feet(route.approach)} beyond its structure. The wagons are invented."
}

view Payload(units: Units) {
  live load = design.wagon.payload()
  live excess = @load - design.offer.quote
  live limit = offer.quote_limit(design.wagon, design.route)

  <section class="payload">
    <h3>"Allowed payload"</h3>
    <p class="figure">{units.limit(design.offer.quote)}</p>
    <p>
      "The lowest on the line, set by {describe_limit(@limit, design.route)}, and rounded down."
    </p>
    if design.wagon.containers.is_empty() {
      <p>
        "The deck is empty, so this payload is for a centered load, and only the deck has been checked for clearance."
      </p>
    } else if @excess > 0 {
      <p class="fails">"The {units.load(@load)} on board is {units.load(@excess)} too much."</p>
    } else {
      spare = leeway.spare(design.wagon, design.route)
      <p>"The {units.load(@load)} on board leaves {describe_spare(spare, units)}."</p>
    }
  </section>
}

fn describe_limit(limit: Limit, route: Route) -> Text {
  match limit {
    // Of sections that are just alike, the first is the one that sets the quote.
    :track(section) =>
      format.section_name(route, route.sections.find(section) else panic("it's on the route"))
    :wheels => "the wheels' rating"
    :balance => "the three-to-one balance of the bogies"
  }
}

fn describe_spare(spare: Spare, units: Units) -> Text {
  terms = "{units.limit(spare.weight)} to spare, if it's added in proportion"
  index = spare.stopped_by else return terms
  "{terms}, because of {format.letter(index)}'s rating"
}

view WeightRanges(units: Units) {
  <section class="ranges">
    <h3>"Each container"</h3>
    <ul>
      for index in 0..design.wagon.containers.size {
        letter = format.letter(index)
        if leeway.weight_range(design.wagon, design.route, index) is some(range) {
          if units.range(range.least, range.most) is some(span) {
            <li>"{letter} may weigh {span}."</li>
          } else {
            <li>"{letter}'s range is too narrow to give in tenths of a ton."</li>
          }
        } else {
          <li class="fails">"Changing {letter} alone won't do."</li>
        }
      }
    </ul>
    <p class="hint">
      "These hold for one container at a time, while the others stay as shown. They cover axle loads and balance, and not clearances."
    </p>
  </section>
}

view Exclusions(units: Units) {
  <section class="exclusions">
    <h3>"Excluded sections"</h3>
    if design.offer.is_cleared() { <p>"None. The wagon may run the whole line."</p> }
    <ul>
      for index, finding in design.offer.findings key index {
        if finding.is_cleared() { continue }
        <li>
          <strong>{design.section_names[index]}</strong>
          ": {finding.faults.map(it => explain(it, finding, design.wagon, units)).join("; ")}."
        </li>
      }
    </ul>
  </section>
}

fn explain(fault: Fault, finding: Finding, wagon: Wagon, units: Units) -> Text {
  room = finding.clearance
  match fault {
    :middle => "the middle needs {units.shortfall(room.middle)} more"
    :ends => "the ends need {units.shortfall(room.ends)} more"
    :roof => "it's {units.shortfall(room.roof else panic("a roof is too low"))} too tall"
    :axle =>
      "an axle is {units.load(weight.heaviest_axle(wagon) - finding.axle_limit)} over the limit"
    :lopsided => "the load is lopsided"
  }
}

view Particulars(wagon: Wagon, units: Units) {
  live frame = wagon.frame

  <section>
    <h3>"The wagon"</h3>
    <dl class="facts">
      <div><dt>"Deck length"</dt><dd>{units.meters_or_feet(@frame.length)}</dd></div>
      <div><dt>"Deck height"</dt><dd>{units.millimeters_or_inches(@frame.height)}</dd></div>
      <div>
        <dt>"Overall height"</dt><dd>{units.millimeters_or_inches(clearance.height(wagon))}</dd>
      </div>
      <div><dt>"Bogie spacing"</dt><dd>{units.meters_or_feet(@frame.spacing)}</dd></div>
      <div>
        <dt>"Empty weight"</dt>
        <dd>"{units.load(@frame.tare())} on {2 * @frame.bogie.axles} axles"</dd>
      </div>
      <div><dt>"Heaviest axle"</dt><dd>{units.load(weight.heaviest_axle(wagon))}</dd></div>
    </dl>
  </section>
}
