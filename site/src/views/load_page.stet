// How the wagon is loaded, and what each section lets it carry.
import icons { Icon }
import ../design
import ../edits
import ../format
import ../rules/loading
import ../rules/weight
import ./loading_plan { LoadingPlan }

pub view LoadPage() {
  live balanced = loading.balance(design.wagon, design.route)

  <section class="panel" aria-labelledby="plan-title">
    <header>
      <hgroup>
        <h2 id="plan-title">"Loading plan"</h2>
        <p class="hint">
          "Drag a container to another mount of its size, which are the circles below. The others make way if they can."
        </p>
      </hgroup>
      <button disabled={@balanced == design.wagon} on.click={edits.change_wagon(@balanced)}>
        <Icon name={icons.scale}/>"Balance the load"
      </button>
    </header>
    <LoadingPlan/>
    if not weight.is_balanced(design.wagon) {
      <p class="alert danger">
        "One bogie carries more than three times what the other does, so no section is cleared."
      </p>
    }
    if loading.has_more_even_layout(@balanced) {
      <p class="alert">
        "Balancing stops short, since a more even load wouldn't fit every section that's cleared now."
      </p>
    }
  </section>
  <PayloadBars/>
}

view PayloadBars() {
  live load = design.wagon.payload()
  live longest = max(design.offer.findings.map(it => it.allowed_payload).max() else 0, @load)

  <section class="panel" aria-labelledby="bars-title">
    <header>
      <hgroup>
        <h2 id="bars-title">"Payload allowed in each section"</h2>
        <p class="hint">
          "These are for a load that's spread as yours is. The lowest is quoted, and the upright line is the {format.load(@load)} on board."
        </p>
      </hgroup>
    </header>
    <ol class="bars">
      for index, finding in design.offer.findings key index {
        <li class.fails={@load > finding.allowed_payload}>
          <span>{design.section_names[index]}</span>
          <span class="muted">"{format.limit(finding.axle_limit)} an axle"</span>
          <span class="bar">
            <span
              class="allowed"
              style.width="{percent(finding.allowed_payload, @longest)}%"
            ></span>
            <span class="on-board" style.left="{percent(@load, @longest)}%"></span>
          </span>
          <strong>{format.limit(finding.allowed_payload)}</strong>
        </li>
      }
    </ol>
  </section>
}

fn percent(part: Int, whole: Int) -> F64 { (100.0 * F64(part) / F64(whole)).round_to(1) }
