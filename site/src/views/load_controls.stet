// The controls for the containers.
import icons { Icon }
import ../design
import ../edits
import ../format
import ../rules/container { Container, Kind }
import ../rules/loading { Direction }
import ./slider { Slider }

pub view LoadControls() {
  live containers = design.wagon.containers

  <section aria-labelledby="containers-title" tabindex="-1">
    <h2 id="containers-title">"Containers"</h2>
    if @containers.is_empty() {
      <p class="hint">
        "The deck is empty, so the quote is for a centered load, and only the deck has to fit."
      </p>
    }
    for index, container in @containers key index {
      <ContainerRow index={index} container={container}/>
    }
    <div class="palette" role="group" aria-label="Add a container">
      for kind in Kind.all { <AddButton kind={kind}/> }
    </div>
    if Kind.all.all(kind => loading.add(design.wagon, kind) is none) {
      <p class="hint">"The deck is full. Take one off to add another."</p>
    }
  </section>
}

view AddButton(kind: Kind) {
  live loaded = loading.add(design.wagon, kind)

  <button
    class="small kind-{kind.name}"
    aria-label="Add {kind.label}"
    data-tip="{format.millimeters(kind.width)} wide, {format.millimeters(kind.height)} high, up to {format.limit(kind.full)}"
    disabled={@loaded is none}
    on.click={edits.change_wagon(@loaded else return)}
  >
    <span class="swatch"><Icon name={icons.plus}/></span>
    {kind.label}
  </button>
}

view ContainerRow(index: Int, container: Container) {
  live letter = format.letter(index)

  <div class="container-row kind-{container.kind.name}">
    <span class="swatch">{@letter}</span>
    <Slider
      label="Weight of {@letter}"
      caption={container.kind.label}
      reading={format.load(container.weight)}
      position={container.weight}
      low={container.kind.empty}
      high={container.kind.full}
      step={100}
      on.move={design.preview(loading.reweigh(design.settled, index, value))}
      on.settle={edits.change_wagon(loading.reweigh(design.settled, index, value))}
    />
    for direction in Direction.all { <NudgeButton index={index} direction={direction}/> }
    <button
      class="ghost icon small"
      aria-label="Take off {@letter}"
      data-tip="Take off"
      on.click={edits.change_wagon(loading.remove(design.wagon, index))}
    >
      <Icon name={icons.x}/>
    </button>
  </div>
}

view NudgeButton(index: Int, direction: Direction) {
  live moved = loading.nudge(design.wagon, index, direction)

  <button
    class="ghost icon small"
    aria-label="Move {format.letter(index)} {direction.name}"
    data-tip="Move {direction.name}"
    disabled={@moved is none}
    on.click={edits.change_wagon(@moved else return)}
  >
    <Icon name={if direction == :forward { icons.chevron_right } else { icons.chevron_left }}/>
  </button>
}
