// Which of the wagons in stock can be leased for the chosen line.
import ../design
import ../drawing/side_view { Portrait }
import ../fleet { Model }
import ../format
import ../rules/offer { Offer }
import ./summary

pub view FleetPage(on.choose: Model) {
  live leasable = Model.all.count(it => Offer(it.wagon(), design.route).is_cleared())

  <hgroup class="fleet-title">
    <h2>"{@leasable} of {Model.all.size} wagons in stock can run all of {design.route.name}"</h2>
    <p class="hint">"{design.route.summary} Each wagon is judged with the load that's shown."</p>
  </hgroup>
  <ul class="fleet">
    for model in Model.all { <ModelCard model={model} on.choose={on.choose(model)}/> }
  </ul>
}

view ModelCard(model: Model, on.choose) {
  live wagon = model.wagon()
  live offer = Offer(@wagon, design.route)

  <li class="panel">
    <header>
      <hgroup><h3>{model.label}</h3><p class="hint">{model.purpose}</p></hgroup>
      <button aria-label="Try {model.label}" on.click={on.choose()}>"Try it"</button>
    </header>
    <Portrait wagon={@wagon} label="{model.label} from the side"/>
    <div class="ticks" aria-hidden="true">
      for index, finding in @offer.findings key index {
        <span class.fails={not finding.is_cleared()} data-tip={design.section_names[index]}></span>
      }
    </div>
    <p class="outcome">
      <strong class.fails={not @offer.is_cleared()}>{summary.headline(@offer)}</strong>
      <span>"Payload {format.limit(@offer.quote)}"</span>
    </p>
  </li>
}
